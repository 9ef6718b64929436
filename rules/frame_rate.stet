// How often the caller draws makes no difference. These functions are only here for their claims.
//
// Each takes two equal Presences, draws `often` at any number of times up to `now`, and then makes
// the same call on both. They end up equal again, so the same goes for a whole history of calls.

part of presence

fn draw_then_advance<K: Key + Copy + Owned, V: Copy + Owned>(
  edit often: Presence<K, V>,
  edit seldom: Presence<K, V>,
  times: [Duration],
  now: Duration,
) -> (Frame<K, V>, Frame<K, V>) {
  proved require identical(often, seldom) and every time in times { time <= now }

  claim identical(often, seldom) and identical(result.0, result.1)

  exits = often.draw_until(times, now)
  frames = (with_earlier(exits, often.advance(now)), seldom.advance(now))

  // Equal Presences make equal frames. Without this, the proof takes a long search.
  prove identical(often, seldom)
  proof frame_is_unique(often, frames.0, frames.1)
  frames
}

fn draw_then_update<K: Key + Copy + Owned, V: Copy + Owned>(
  edit often: Presence<K, V>,
  edit seldom: Presence<K, V>,
  times: [Duration],
  now: Duration,
  values: [V],
  key_of: fn(V) -> K,
  size_of: fn(V) -> Extent,
) -> (Frame<K, V>, Frame<K, V>) {
  proved require identical(often, seldom) and every time in times { time <= now }

  claim if succeeds { identical(often, seldom) and identical(result.0, result.1) }

  exits = often.draw_until(times, now)
  spec drawn = often
  frame = often.update(values, key_of, now, size_of)
  frames = (with_earlier(exits, frame), seldom.update(values, key_of, now, size_of))
  proof slides_agree(drawn, old seldom, often, seldom)
  proof frame_is_unique(often, frames.0, frames.1)
  frames
}

fn draw_then_update_tree<K: Key + Copy + Owned, V: Copy + Owned>(
  edit often: Presence<K, V>,
  edit seldom: Presence<K, V>,
  times: [Duration],
  now: Duration,
  roots: [Node<K, V>],
) -> (Frame<K, V>, Frame<K, V>) {
  proved require identical(often, seldom) and every time in times { time <= now }

  claim if succeeds { identical(often, seldom) and identical(result.0, result.1) }

  exits = often.draw_until(times, now)
  spec drawn = often
  frames = (with_earlier(exits, often.update_tree(roots, now)), seldom.update_tree(roots, now))
  proof slides_agree(drawn, old seldom, often, seldom)
  proof frame_is_unique(often, frames.0, frames.1)
  frames
}

fn draw_then_set_timing<K: Key + Copy + Owned, V: Copy + Owned>(
  edit often: Presence<K, V>,
  edit seldom: Presence<K, V>,
  times: [Duration],
  now: Duration,
  timing: Timing,
) -> (Frame<K, V>, Frame<K, V>) {
  proved require identical(often, seldom) and every time in times { time <= now }

  claim identical(often, seldom) and identical(result.0, result.1)

  exits = often.draw_until(times, now)
  frames = (with_earlier(exits, often.set_timing(timing, now)), seldom.set_timing(timing, now))
  prove identical(often, seldom)
  proof frame_is_unique(often, frames.0, frames.1)
  frames
}

// Giving the timing that's in use is just a draw, and so makes no difference either.
fn set_same_timing<K: Key + Copy + Owned, V: Copy + Owned>(
  edit told: Presence<K, V>,
  edit drawn: Presence<K, V>,
  now: Duration,
) -> (Frame<K, V>, Frame<K, V>) {
  proved require identical(told, drawn)

  claim identical(told, drawn) and identical(result.0, result.1)

  frames = (told.set_timing(drawn.timing, now), drawn.advance(now))
  prove identical(told, drawn)
  frames
}

// The outcome of a change of timing depends on the stage before it only through `caught_up`.
spec fn Presence.depends_on_caught_up(self, before: Presence<K, V>, frame: Frame<K, V>) -> Bool {
  if needs_retiming(before.timing, @timing) {
    return before.stage.changes_to(@stage, frame.exits, :new_timing, @timing, @now)
      and @slides_from(before)
  }

  (rest, exits) = before.stage.caught_up(@now)
  identical(@stage, rest) and identical(frame.exits, exits)
}

// An update's slides depend on the stage before it only through `spots`.
spec fn Presence.slides_from(self, before: Presence<K, V>) -> Bool {
  if @timing.slide == 0s and before.slides.is_empty() { return identical(@slides, before.slides) }
  spots = layout.spots(before.stage, before.slides, @now)
  identical(@slides, layout.slides(spots, @stage, @now, @timing.slide))
}

fn with_earlier<K: Key + Copy + Owned, V: Copy + Owned>(
  exits: [Exit<K, V>],
  frame: Frame<K, V>,
) -> Frame<K, V> {
  Frame { ..frame, exits: exits + frame.exits }
}

// Draws at each of the times, and returns all the exits. Every call begins by removing what has
// finished, and after that no trace of these draws is left.
fn Presence.draw_until(edit self, times: [Duration], now: Duration) -> List<Exit<K, V>> {
  spec before = old @stage
  spec end = max(old @now, now)

  proved require every time in times { time <= now }

  claim old @now <= @now <= end and @timing == old @timing and identical(@slides, old @slides)
  claim identical(@stage.caught_up(end).0, before.caught_up(end).0)
  claim identical(result + @stage.caught_up(end).1, before.caught_up(end).1)
  claim identical(layout.spots(@stage, @slides, end), layout.spots(before, @slides, end))

  var exits = List<Exit<K, V>>()
  for time in times {
    invariant old @now <= @now <= end and @timing == old @timing and identical(@slides, old @slides)

    // The draws so far have done just what one draw at the latest of their times would have.
    invariant @stage.keeps(before, @now) and before.lists_exits(exits, @now)

    spec last = self
    frame = @advance(time)
    proof stage.removals_join(before, last.stage, @stage, exits, frame.exits, last.now, @now)
    exits += frame.exits
  }

  (rest, late) = @stage.caught_up(max(@now, now))
  proof {
    (only_rest, all_exits) = before.caught_up(end)
    stage.removals_join(before, @stage, rest, exits, late, @now, end)
    stage.exits_are_unique(before, exits + late, all_exits, end)
    stage.rest_is_unique(before, rest, only_rest, end)
    layout.spots_are_kept(before, @stage, @slides, @now, end)
  }

  exits
}
