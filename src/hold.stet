// Infers from a key's repeats whether it's still held.
import ./keyboard { Press }
import ./rhythm { Rhythm }

// A move's position in the profile.
pub type Move = Size

// A movement key that counts as held.
pub data Grip {
  move: Move,
  // When the last repeat that counted arrived, or earlier if the repeats are falling behind.
  seen_at: Duration,
  // That repeat wasn't typed before this, so nor was the key let go.
  down_at: Duration,
  // The key is repeating steadily right now. It takes that to start a movement, while one that's
  // under way may ride out a hiccup.
  is_firm: Bool,
}

// How many repeats in a row have to keep the rhythm before the grip is firm.
const firm_streak = 3

// The presses of one key, with no silence between them that's long enough to mean a release.
type Run {
  move: Move,
  last_arrival: Duration,
  // When the last press would have arrived if nothing had delayed it. It falls behind the arrivals
  // if they come more slowly than the keyboard makes them, which means that a backlog is growing.
  beat: Duration,
  // The beat of the last repeat that was live and kept the rhythm.
  seen_at: Duration? = none,
  down_at: Duration = 0s,
  // How many such repeats have come in a row, and the arrival that came just before them.
  streak: Size = 0,
  streak_began: Duration,
}

pub type Hold { pub readonly rhythm: Rhythm, run: Run? = none }

pub fn Hold.new(rhythm: Rhythm) -> Hold { Hold { rhythm } }

// A keyboard repeats only the last key that went down, so any other key ends the hold.
pub fn Hold.release(edit self) {
  claim every now: Duration { @grip(now) is none }

  @run = none
}

pub fn Hold.press(edit self, move: Move, press: Press, max_age: Duration) {
  // A key that's late or came in a bunch can't start a movement, or make one last any longer.
  claim if not press.is_alone or press.is_late(max_age) {
    every now: Duration {
      if @grip(now) is some(grip) {
        not grip.is_firm
          and (old self).grip(now) is some(before)
          and grip.move == before.move
          and grip.seen_at == before.seen_at
      }
    }
  }

  // Nor can one that's out of rhythm.
  claim if old @run is some(run) and not @rhythm.fits(press.arrived - run.last_arrival) {
    every now: Duration {
      if @grip(now) is some(grip) { not grip.is_firm and run.seen_at == grip.seen_at }
    }
  }

  // A key only counts for its own movement, and for no time after it arrived.
  claim every now: Duration {
    if @grip(now) is some(grip) {
      grip.move == move
        and (grip.seen_at <= press.arrived or (old self).grip(now)?.seen_at == grip.seen_at)
    }
  }

  // The time that a repeat spent in the link isn't taken for time that its key was down.
  claim every now: Duration {
    if @grip(now) is some(grip) {
      (press.typed_after is some(typed) and grip.down_at <= typed)
        or (old self).grip(now)?.down_at == grip.down_at
    }
  }

  now = press.arrived
  if edit @run is some(run)
      and run.move == move
      and now - run.last_arrival <= @rhythm.release_gap() {
    run.repeat(press, max_age, @rhythm)
  } else {
    @run = Run { move, last_arrival: now, beat: now, streak_began: now }
  }
}

fn Run.repeat(edit self, press: Press, max_age: Duration, rhythm: Rhythm) {
  now = press.arrived
  @beat = min(now, @beat + rhythm.interval + rhythm.tolerance())
  if press.is_live(max_age)
      and press.typed_after is some(typed)
      and rhythm.fits(now - @last_arrival) {
    @seen_at = @beat
    @down_at = min(@beat, typed)
    @streak += 1
  } else {
    @streak = 0
    @streak_began = now
  }

  @last_arrival = now
}

// A backlog that drains one key at a time can fit the rhythm at each key, but not on average.
fn Run.is_steady(self, rhythm: Rhythm) -> Bool {
  if @streak < firm_streak { return false }
  average = (@last_arrival - @streak_began) / @streak
  (average - rhythm.interval).abs() <= rhythm.tolerance()
}

pub fn Hold.grip(self, now: Duration) -> Grip? {
  // A key counts as held for at most two repeats and 50 ms after it was last seen down.
  claim if result is some(grip) { now - grip.seen_at <= @rhythm.interval * 2 + 50ms }

  run = try @run
  seen_at = try run.seen_at
  if now - seen_at > @rhythm.release_gap() { return none }
  is_firm = run.is_steady(@rhythm) and now - seen_at <= @rhythm.interval * 3 / 2
  Grip { move: run.move, seen_at, down_at: run.down_at, is_firm }
}
