// Measures how fast the keyboard repeats a key that's held.

// From 200 repeats a second down to 5. Anything slower is likelier to be tapping, and would let the
// arm run on for half a second.
pub type Interval = Duration where 5ms <= it <= 200ms

pub data Rhythm { interval: Interval }

// Whether two keys that came `gap` apart could be one repeat and the next.
pub fn Rhythm.fits(self, gap: Duration) -> Bool { @interval / 2 <= gap <= @interval * 3 / 2 }

// The error that's allowed in the interval, on average over several repeats.
pub fn Rhythm.tolerance(self) -> Duration { @interval / 8 }

// The silence after which a key counts as released. It forgives one missing repeat.
pub fn Rhythm.release_gap(self) -> Duration { @interval * 2 + 50ms }

const gaps_needed = 16

// The arrival times of the latest repeats of one key.
pub type Meter { arrivals: List<Duration> = [] }

pub fn Meter.new() -> Meter { Meter {} }

pub fn Meter.restart(edit self) { @arrivals.clear() }

// Returns the rhythm once the latest repeats have all kept to one. That leaves out the long delay
// before a key's first repeat, and any hiccup.
pub fn Meter.add(edit self, arrived: Duration) -> Rhythm? {
  @arrivals.push(arrived)
  if @arrivals.size <= gaps_needed { return none }

  first = @arrivals.remove(0)
  rhythm = Rhythm { interval: try Interval.of((arrived - first) / gaps_needed) }
  var previous = first
  for arrival in @arrivals {
    if not rhythm.fits(arrival - previous) { return none }
    previous = arrival
  }

  // A link that's catching up can fit at each repeat too, but then the two halves disagree.
  half = gaps_needed / 2
  early = (@arrivals[half - 1] - first) / half
  if (early - rhythm.interval).abs() > rhythm.tolerance() / 2 { return none }
  rhythm
}

// Presses a key, and then repeats it after each of the gaps. Returns the last result.
fn measure(gaps: [Duration]) -> Duration? {
  var meter = Meter.new(), now = 0s
  var found = meter.add(now)
  for gap in gaps {
    now += gap
    found = meter.add(now)
  }

  found?.interval
}

test "any steady rhythm is measured exactly, without the first delay" (interval: Interval) {
  expect measure([660ms] + List.filled(15, interval)) is none
  expect measure([660ms] + List.filled(16, interval)) == interval
}

test "jitter is averaged out" {
  expect measure(List.filled_by(16, i => if i % 2 == 0 { 30ms } else { 50ms })) == 40ms
}

test "a hiccup, a burst and slow tapping give no rhythm" {
  expect measure(List.filled(8, 40ms) + [90ms] + List.filled(15, 40ms)) is none
  expect measure(List.filled(40, 1ms)) is none
  expect measure(List.filled(40, 250ms)) is none
}

test "repeats that change their pace give no rhythm" {
  expect measure(List.filled(4, 20ms) + List.filled(12, 40ms)) is none
  expect measure(List.filled(12, 40ms) + List.filled(4, 20ms)) is none
}
