// How one item's visibility changes with time.
//
// A motion is a plan and not a running counter, so its level at any time doesn't depend on which
// other times were asked about.

// Visibility is counted in whole millionths, so that a reversal starts at exactly the level where
// the last motion was.
pub const full = 1_000_000

pub type Level = Int where 0 <= it <= full

// A length of time that isn't negative.
pub type Span = Duration where it >= 0s

pub table Phase    | is_present: Bool {
  waiting_to_enter | true
  entering         | true
  shown            | true
  waiting_to_leave | false
  leaving          | false
}

// Stays at `from` until `start`, and then moves at a steady rate to 0 if it's an exit, or else to
// full. `span` is how long the whole way would take, so a part of the way takes less.
pub data Motion { is_exit: Bool, from: Level, start: Duration, span: Span }

pub fn entrance(from: Level, start: Duration, span: Span) -> Motion {
  Motion { is_exit: false, from, start, span }
}

pub fn exit(from: Level, start: Duration, span: Span) -> Motion {
  Motion { is_exit: true, from, start, span }
}

fn Motion.distance(self) -> Level {
  if @is_exit { @from } else { full - @from }
}

// The first time at which the motion has gone all the way.
pub fn Motion.end(self) -> Duration {
  claim never panics
  claim @start <= result <= @start + @span

  // The whole way takes the whole span, and a part of the way takes that part, rounded up.
  claim if @from == (if @is_exit { full } else { 0 }) { result == @start + @span }
  claim result
    == @start
      + (@span.micros() * (if @is_exit { @from } else { full - @from })).ceil_div(full) * 1us

  micros = (i128(@span.micros()) * @distance() + (full - 1)) / full
  @start + Int(micros) * 1us
}

pub fn Motion.level_at(self, now: Duration) -> Level {
  claim never panics
  claim if now < @end() and now <= @start { result == @from }
  claim if now >= @end() {
    result == if @is_exit { 0 } else { full }
  }

  // In between, it has moved for as long as it has run, at the rate of the whole way in `span`.
  claim if @start < now < @end() {
    (if @is_exit { @from - result } else { result - @from })
      == (now.micros() - @start.micros()) * full / @span.micros()
  }

  // An exit is invisible from its end on, and an item that was visible stays so until then.
  claim if @is_exit and @from > 0 { (result == 0) == (now >= @end()) }
  claim if not @is_exit and @from < full { (result == full) == (now >= @end()) }

  if now >= @end() {
    return if @is_exit { 0 } else { full }
  }

  if now <= @start { return @from }

  covered = Int(i128(now.micros() - @start.micros()) * full / @span.micros())
  if @is_exit { @from - covered } else { @from + covered }
}

pub fn Motion.phase_at(self, now: Duration) -> Phase {
  claim result.is_present == not @is_exit

  if @is_exit {
    if now < @start { :waiting_to_leave } else { :leaving }
  } else if now < @start {
    :waiting_to_enter
  } else if now < @end() {
    :entering
  } else {
    :shown
  }
}

pub fn Motion.has_left(self, now: Duration) -> Bool { @is_exit and now >= @end() }

// The motion of an item that's in the data at `now`. An exit turns around where it is.
pub fn Motion.toward_shown(self, now: Duration, span: Span) -> Motion {
  if @is_exit { entrance(@level_at(now), now, span) } else { self }
}

// The same motion, if the whole way takes `span` from `now` on. One that's waiting keeps its start.
pub fn Motion.at_speed(self, now: Duration, span: Span) -> Motion {
  // Starting again from a rounded level would lose a little ground each time.
  if span == @span { return self }
  Motion { ..self, from: @level_at(now), start: max(@start, now), span }
}

// A level only ever moves toward its goal. No proof calls this. It's here for its own claim, which
// rules out a flicker without relying on the formula that `level_at` claims.
pub proof fn never_turns_back(motion: Motion, earlier: Duration, later: Duration) {
  require earlier <= later

  claim if motion.is_exit {
    motion.level_at(later) <= motion.level_at(earlier)
  } else {
    motion.level_at(later) >= motion.level_at(earlier)
  }
}
