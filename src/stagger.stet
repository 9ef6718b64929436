import ./motion { Span }

// Hands out the start times for the items that arrive together, or that leave together.
pub type Stagger { next: Duration, step: Span, deadline: Duration? }

pub fn Stagger.new(now: Duration, step: Span, max_delay: Span?) -> Stagger {
  Stagger { next: now, step, deadline: max_delay.map(delay => now + delay) }
}

pub fn Stagger.next_start(edit self) -> Duration {
  start = if @deadline is some(latest) { min(@next, latest) } else { @next }
  @next = start + @step
  start
}

// Holds back all the remaining items until `time`, so that they still start apart.
pub fn Stagger.wait_until(edit self, time: Duration) { @next = max(@next, time) }

// Whether every start that's still to come is at `time` or later.
pub spec fn Stagger.is_from(self, time: Duration) -> Bool {
  @next >= time and (@deadline else time) >= time
}
