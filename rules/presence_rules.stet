// What's true of every frame, and what a call may do to a Presence. The claims in presence.stet are
// written in these terms.

part of presence

// Whether an update at `now` may turn `before` into this, and return `frame`. Nothing jumps, and
// each removed item leaves in its own time and is then reported. rules/update_rules.stet and
// rules/layout_rules.stet spell that out.
spec fn Presence.follows(self, before: Presence<K, V>, frame: Frame<K, V>, now: Duration) -> Bool {
  @now == max(before.now, now)
    and @timing == before.timing
    and @is_drawn_as(frame)
    and before.stage.animates_to(@stage, frame.exits, @timing, @now)
    and @carries_on_from(before, frame)
}

// The same, for a change of timing that needs retiming. rules/retiming_rules.stet spells that out.
spec fn Presence.follows_retimed(self, before: Presence<K, V>, frame: Frame<K, V>) -> Bool {
  before.stage.retimes_to(@stage, frame.exits, @timing, @now) and @carries_on_from(before, frame)
}

// What holds of both: no progress jumps, children are reported first, and slides keep their rules.
spec fn Presence.carries_on_from(self, before: Presence<K, V>, frame: Frame<K, V>) -> Bool {
  before.stage.is_continued_by(frame.items, @timing, @now)
    and before.stage.reports_children_first(@stage, frame.exits, @now)
    and @slides_on_from(before, frame)
}

// Slides start and carry on by the rules. With a slide time no position jumps, and with none no
// slide starts.
spec fn Presence.slides_on_from(self, before: Presence<K, V>, frame: Frame<K, V>) -> Bool {
  before.slides.lead_to(@slides, before.stage, @stage, @now, @timing.slide)
    and if @timing.slide > 0s {
      before.slides.are_continued_by(frame, before.stage, @now)
    } else {
      @slides.is_empty() or not before.slides.is_empty()
    }
}

// The frame has the items as they are now, with every instant motion over, and only lets the caller
// stop drawing once they're at rest.
spec fn Presence.is_drawn_as(self, frame: Frame<K, V>) -> Bool {
  @stage.is_drawn_as(frame.items, @now)
    and shows_no_instant_motion(frame.items, @timing)
    and @slides.are_drawn_as(@stage, frame, @now)
    and frame.is_animating == (@stage.is_moving(@now) or @slides.are_under_way(@stage, @now))
    and (frame.is_animating or lies_end_to_end(frame))
}

// With no enter time and no enter stagger, every item in the data is shown. With no exit time and
// no exit stagger, no other item is drawn.
spec fn shows_no_instant_motion<K, V>(items: [Item<K, V>], timing: Timing) -> Bool {
  opaque

  every item in items {
    if not item.phase.is_present {
      timing.exit > 0s or timing.exit_stagger > 0s
    } else if timing.enter == 0s and timing.enter_stagger == 0s {
      item.phase == :shown and item.progress == 1.0
    }
  }
}

spec fn is_drawable<K: Key, V>(items: [Item<K, V>]) -> Bool {
  has_distinct_keys(items) and is_indented_by_parents(items)
}

// An item's parent is the nearest shallower item before it, and is one level up.
spec fn is_indented_by_parents<K: Key, V>(items: [Item<K, V>]) -> Bool {
  every at, item in items {
    if item.parent is some(parent) {
      any above in 0..at {
        items[above].key == parent
          and items[above].depth + 1 == item.depth
          and every between in above + 1..at { items[between].depth >= item.depth }
      }
    } else {
      item.depth == 0
    }
  }
}

spec fn has_distinct_keys<K: Key, V>(items: [Item<K, V>]) -> Bool {
  every i in 0..items.size {
    every j in 0..i { items[i].key != items[j].key }
  }
}

spec fn is_drawn_before<K: Key, V>(items: [Item<K, V>], first: K, second: K) -> Bool {
  any i in 0..items.size {
    items[i].key == second and any j in 0..i { items[j].key == first }
  }
}

spec fn draws_rows_in_order<K: Key + Copy + Owned, V>(
  items: [Item<K, V>],
  latest: Outline<K, V>,
) -> Bool {
  every i in 0..latest.values.size {
    every j in 0..i {
      is_drawn_before(items, latest.values.key_at(j), latest.values.key_at(i))
    }
  }
}
