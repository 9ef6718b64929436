import ./motion { Span }

// Hands out the start times for the items that arrive together, or that leave together.
pub type Stagger { now: Duration, step: Span, max_delay: Span?, delay: Span }

pub fn Stagger.new(now: Duration, step: Span, max_delay: Span?) -> Stagger {
  Stagger { now, step, max_delay, delay: 0s }
}

pub fn Stagger.next_start(edit self) -> Duration {
  start = @now + @delay
  @delay += @step
  if @max_delay is some(limit) { @delay = min(@delay, limit) }
  start
}
