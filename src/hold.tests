import ./rhythm { Interval }

const max_age = 200ms

fn new_hold() -> Hold { Hold.new(Rhythm { interval: 40ms }) }

fn live(at: Duration) -> Press {
  Press { key: none, arrived: at, typed_after: at, is_alone: true }
}

// Presses movement 0's key `count` times, and returns the time of the last press.
fn Hold.repeat(edit self, first: Duration, gap: Duration, count: Int) -> Duration {
  for i in 0..count { @press(0, live(first + gap * i), max_age) }
  first + gap * (count - 1)
}

fn Hold.is_firm(self, now: Duration) -> Bool { @grip(now)?.is_firm else false }

test "a tap isn't a hold" {
  var hold = new_hold()
  hold.press(0, live(1s), max_age)
  expect hold.grip(1s) is none
}

test "at any rhythm, the fourth repeat makes the grip firm, and silence ends it" (
  interval: Interval,
) {
  var hold = Hold.new(Rhythm { interval })
  hold.press(0, live(0s), max_age)
  third = hold.repeat(500ms, interval, 3)
  expect not hold.is_firm(third)

  last = hold.repeat(third + interval, interval, 1)
  expect hold.grip(last) == Grip { move: 0, seen_at: last, down_at: last, is_firm: true }
  expect hold.grip(last + interval * 2 + 50ms)
    == Grip { move: 0, seen_at: last, down_at: last, is_firm: false }
  expect hold.grip(last + interval * 2 + 51ms) is none
}

type Jitter = Int where 0 <= it <= 18

test "jitter never breaks a hold" (delays_ms: List<Jitter>) {
  var hold = new_hold()
  last = hold.repeat(0s, 40ms, 5)
  for i, delay in delays_ms {
    now = last + 40ms * (i + 1) + 1ms * delay
    expect hold.grip(now) is not none
    hold.press(0, live(now), max_age)
  }
}

test "a hold rides out two repeats that come together" {
  var hold = new_hold()
  last = hold.repeat(0s, 40ms, 10)
  for _ in 0..2 {
    hold.press(0, Press { ..live(last + 80ms), is_alone: false }, max_age)
  }

  expect hold.grip(last + 120ms)?.seen_at == last
  hold.press(0, live(last + 120ms), max_age)
  expect hold.grip(last + 200ms)?.seen_at == last + 120ms
}

test "late repeats neither start nor prolong a hold, even in perfect rhythm" {
  var hold = new_hold()
  last = hold.repeat(0s, 40ms, 10)
  for i in 1..50 {
    now = last + 40ms * i
    hold.press(0, Press { ..live(now), typed_after: now - 201ms }, max_age)
    expect not hold.is_firm(now)
    expect (hold.grip(now) is not none) == (i <= 3)
  }
}

test "a backlog that drains faster or slower than the rhythm never makes a firm grip" {
  gap = 1ms * each(0, 1, 10, 20, 30, 34, 46, 50, 60, 100, 200)
  var hold = new_hold()
  for i in 0..100 {
    hold.press(0, live(gap * i), max_age)
    expect not hold.is_firm(gap * i)
  }
}

test "a link that falls further and further behind loses the hold" {
  var hold = new_hold()
  on_time = hold.repeat(0s, 40ms, 10)
  last = hold.repeat(on_time + 58ms, 58ms, 11)
  expect hold.grip(last) is none
}

test "another key ends the hold at once" {
  var hold = new_hold()
  last = hold.repeat(0s, 40ms, 10)
  hold.press(1, live(last + 40ms), max_age)
  expect hold.grip(last + 40ms) is none
}
