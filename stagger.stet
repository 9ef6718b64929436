part proofs/stagger_proofs

import ./motion { Span }

// Hands out the start times for the items that arrive together, or that leave together.
pub type Stagger { next: Duration, step: Span, deadline: Duration? }

pub fn Stagger.new(now: Duration, step: Span, max_delay: Span?) -> Stagger {
  Stagger { next: now, step, deadline: max_delay.map(delay => now + delay) }
}

pub fn Stagger.next_start(edit self) -> Duration {
  start = if @deadline is some(latest) { min(@next, latest) } else { @next }
  @next = start + @step
  start
}

// Holds back all the remaining items until `time`, so that they still start apart.
pub fn Stagger.wait_until(edit self, time: Duration) { @next = max(@next, time) }

// An item that's waiting for its turn, at `position` in the drawing order.
pub data Waiter { position: Size, turn: Duration, stays: Bool }

// Takes a line in drawing order, and returns those that stay in it, with its earliest turns.
internal fn closed_up(take line: List<Waiter>) -> List<Waiter> {
  spec given = old line

  proved require is_in_drawing_order(line)

  claim never panics
  claim is_closed_up(given, result)

  if line.all(waiter => waiter.stays) { return line }

  // The sort is stable, so equal turns stay in drawing order.
  line.sort_by(waiter => waiter.turn)
  var staying = line.filter(waiter => waiter.stays)
  spec unmoved = staying
  for at in 0..staying.size { staying[at].turn = line[at].turn }

  prove every at in 0..staying.size { takes_turn(given, unmoved[at], line[at].turn) } by {
    takes_turn_at(given, line, at)
  }

  staying
}

// Whether this stagger was made with these arguments, and so gives no start before `now`.
pub spec fn Stagger.is_from(self, now: Duration, step: Span, max_delay: Span?) -> Bool {
  @next >= now
    and @step == step
    and @deadline == if max_delay is some(delay) { now + delay } else { none }
}

// Whether the next start is at most this many steps after `now`.
pub spec fn Stagger.is_within(self, steps: Int, now: Duration) -> Bool {
  @next.micros() <= now.micros() + steps * @step.micros()
}

pub spec fn is_in_drawing_order(line: [Waiter]) -> Bool {
  every at in 0..line.size {
    every earlier in 0..at { line[earlier].position < line[at].position }
  }
}

// Whether `staying` has just the waiters that stay in the line, each with the turn that it takes.
pub spec fn is_closed_up(line: [Waiter], staying: [Waiter]) -> Bool {
  (every waiter in line {
    if waiter.stays {
      any moved in staying { moved.position == waiter.position }
    }
  })
    and every moved in staying {
      any waiter in line {
        waiter.stays and waiter.position == moved.position and takes_turn(line, waiter, moved.turn)
      }
    }
}

// With n of those ahead of it staying, a waiter takes the turn of whichever had n ahead of it.
spec fn takes_turn(line: [Waiter], waiter: Waiter, turn: Duration) -> Bool {
  turn <= waiter.turn and any giver in line {
    giver.turn == turn
      and line.count(other => other.is_ahead_of(giver))
        == line.count(other => other.is_ahead_of(waiter) and other.stays)
  }
}

pub spec fn Waiter.is_ahead_of(self, other: Waiter) -> Bool {
  @turn < other.turn or (@turn == other.turn and @position < other.position)
}
