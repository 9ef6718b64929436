// Why an update closes up each line as update_rules.stet says.

part of stage

// Those of the items that are in the departures' line, or else in the arrivals'.
spec fn Stage.waiters(
  self,
  items: [MapEntry<K, Entry<K, V>>],
  latest: Outline<K, V>,
  now: Duration,
  is_exit: Bool,
) -> [Waiter] {
  items
    .filter(item => @is_in_line(item.key, now) and @is_present(item.key) != is_exit)
    .map(item => @waiter(item.key, latest))
}

spec fn Stage.waiter(self, key: K, latest: Outline<K, V>) -> Waiter {
  Waiter {
    position: @entries.position(key) else 0,
    turn: @turn_of(key),
    stays: latest.values.has(key) == @is_present(key),
  }
}

// Whether the waiter is an item that stays in its line, with the turn that it's to take.
spec fn Stage.is_moved_up(self, waiter: Waiter, latest: Outline<K, V>, now: Duration) -> Bool {
  waiter.position < @entries.size
    and @takes_turn(@entries.key_at(waiter.position), waiter.turn, latest, now)
}

spec fn Stage.takes_turn(
  self,
  key: K,
  turn: Duration,
  latest: Outline<K, V>,
  now: Duration,
) -> Bool {
  @stays_in_line(key, other => latest.values.has(other), now)
    and now < turn <= @turn_of(key)
    and @is_new_turn(key, turn, other => latest.values.has(other), now)
}

proof fn takes_new_turns<K: Key + Copy + Owned, V: Copy + Owned>(
  stage: Stage<K, V>,
  latest: Outline<K, V>,
  staying: [Waiter],
  now: Duration,
  is_exit: Bool,
) {
  line = stage.waiters(stage.entries.entry_list(), latest, now, is_exit)

  require stagger.is_closed_up(line, staying)

  claim every moved in staying { stage.is_moved_up(moved, latest, now) }
  claim every at in 0..stage.entries.size {
    if stage.stays_in_line(stage.entries.key_at(at), key => latest.values.has(key), now)
        and stage.entries.value_at(at).motion.is_exit == is_exit {
      any moved in staying { moved.position == at }
    }
  }

  prove every waiter in line {
    waiter.position < stage.entries.size
      and waiter == stage.waiter(stage.entries.key_at(waiter.position), latest)
      and stage.is_in_line(stage.entries.key_at(waiter.position), now)
      and stage.is_present(stage.entries.key_at(waiter.position)) != is_exit
  }

  prove every waiter in line {
    line.count(other => other.is_ahead_of(waiter))
        == stage.count_ahead(stage.entries.key_at(waiter.position), now)
      and line.count(other => other.is_ahead_of(waiter) and other.stays)
        == stage.count_staying_ahead(
          stage.entries.key_at(waiter.position),
          key => latest.values.has(key),
          now,
        )
  } by {
    counts_agree(stage, latest, stage.entries.key_at(waiter.position), now, is_exit)
  }
}

proof fn counts_agree<K: Key + Copy + Owned, V: Copy + Owned>(
  stage: Stage<K, V>,
  latest: Outline<K, V>,
  key: K,
  now: Duration,
  is_exit: Bool,
) {
  line = stage.waiters(stage.entries.entry_list(), latest, now, is_exit)
  waiter = stage.waiter(key, latest)

  require stage.is_in_line(key, now) and stage.is_present(key) != is_exit

  claim line.count(other => other.is_ahead_of(waiter)) == stage.count_ahead(key, now)
  claim line.count(other => other.is_ahead_of(waiter) and other.stays)
    == stage.count_staying_ahead(key, other => latest.values.has(other), now)

  // Left to itself, the prover only just finds these, and for some users' types it doesn't.
  counts_in_line(
    stage,
    latest,
    now,
    is_exit,
    other => other.is_ahead_of(waiter),
    other => stage.is_ahead(other, key, now),
  )

  counts_in_line(
    stage,
    latest,
    now,
    is_exit,
    other => other.is_ahead_of(waiter) and other.stays,
    other => stage.is_ahead(other, key, now)
      and stage.stays_in_line(other, kept => latest.values.has(kept), now),
  )
}

proof fn counts_in_line<K: Key + Copy + Owned, V: Copy + Owned>(
  stage: Stage<K, V>,
  latest: Outline<K, V>,
  now: Duration,
  is_exit: Bool,
  counted: fn(Waiter) -> Bool,
  counts: fn(K) -> Bool,
) {
  items = stage.entries.entry_list()

  require every item in items {
    counts(item.key)
      == (stage.is_in_line(item.key, now)
        and stage.is_present(item.key) != is_exit
        and counted(stage.waiter(item.key, latest)))
  }

  claim stage.waiters(items, latest, now, is_exit).count(counted)
    == items.count(item => counts(item.key))
}

// Whether `closed` is this stage with its lines closed up.
spec fn Stage.hands_on(self, closed: Stage<K, V>, latest: Outline<K, V>, now: Duration) -> Bool {
  closed.differs_only_in_starts(self) and every at in 0..@entries.size {
    if @stays_in_line(@entries.key_at(at), key => latest.values.has(key), now) {
      @takes_turn(@entries.key_at(at), closed.entries.value_at(at).motion.start, latest, now)
    } else {
      closed.entries.value_at(at).motion.start == @entries.value_at(at).motion.start
    }
  }
}

proof fn closing_up_moves_nothing<K: Key + Copy + Owned, V: Copy + Owned>(
  stage: Stage<K, V>,
  closed: Stage<K, V>,
  previous: [Previous],
  latest: Outline<K, V>,
  now: Duration,
) {
  require stage.hands_on(closed, latest, now)
  require stage.is_nested() and stage.is_current(now) and stage.is_matched_as(previous, latest)

  claim every key: K { closed.entries.position(key) == stage.entries.position(key) }
  claim closed.is_nested() and closed.is_current(now) and closed.is_matched_as(previous, latest)
  claim closed.removals(key => latest.values.has(key))
    == stage.removals(key => latest.values.has(key))

  // `Stage.merged` can't find this by itself for every user's types.
  claim if stage.has_no_waiting_arrival(now) { closed.has_no_waiting_arrival(now) }
}

proof fn closing_up_keeps_time<K: Key + Copy + Owned, V: Copy + Owned>(
  stage: Stage<K, V>,
  closed: Stage<K, V>,
  next: Stage<K, V>,
  latest: Outline<K, V>,
  timing: Timing,
  now: Duration,
  removals: Int,
) {
  require stage.hands_on(closed, latest, now) and stage.is_current(now) and closed.is_current(now)
  require closed.leaves_as_it_was(next, now) and closed.times(next, timing, now, removals)
  require every key, entry in next.entries {
    closed.allows(key, entry.motion, timing, now, removals)
  }

  require every key: K { next.is_present(key) == latest.values.has(key) }
  require every key, _ in closed.entries { next.entries.has(key) }

  claim stage.leaves_as_it_was(next, now)
  claim stage.times(next, timing, now, removals)
  claim stage.closes_up(next, key => latest.values.has(key), now)

  prove every key: K { closed.entries.position(key) == stage.entries.position(key) }
  prove every key: K {
    closed.has_children(key, now) == stage.has_children(key, now)
  }

  prove every key: K {
    if stage.stays_in_line(key, other => latest.values.has(other), now) {
      next.entries.get(key)?.motion == closed.entries.get(key)?.motion
    } else {
      closed.motion_of(key, now) == stage.motion_of(key, now)
    }
  }
}

// An item that's in line hasn't left, so removing those that have changes neither line.
proof fn update_closes_up<K: Key + Copy + Owned, V: Copy + Owned>(
  before: Stage<K, V>,
  current: Stage<K, V>,
  merged: Stage<K, V>,
  after: Stage<K, V>,
  latest: Outline<K, V>,
  timing: Timing,
  now: Duration,
) {
  require before.steps_to(current, merged, after, latest, timing, now)
  require current.closes_up(merged, key => latest.values.has(key), now)

  claim before.closes_up(after, key => after.is_present(key), now)

  lines_are_kept(before, current, now)
  prove every key: K { after.is_present(key) == latest.values.has(key) }
  prove every key: K {
    before.count_ahead(key, now) == current.count_ahead(key, now)
  } by {
    count_is_kept(
      before,
      current,
      now,
      other => before.is_ahead(other, key, now),
      other => current.is_ahead(other, key, now),
    )
  }

  prove every key: K {
    before.count_staying_ahead(key, other => after.is_present(other), now)
      == current.count_staying_ahead(key, other => latest.values.has(other), now)
  } by {
    count_is_kept(
      before,
      current,
      now,
      other => before.is_ahead(other, key, now)
        and before.stays_in_line(other, kept => after.is_present(kept), now),
      other => current.is_ahead(other, key, now)
        and current.stays_in_line(other, kept => latest.values.has(kept), now),
    )
  }

  prove every key: K {
    if current.stays_in_line(key, other => latest.values.has(other), now) {
      after.turn_of(key) == merged.turn_of(key)
    }
  }

  // Without these two, the proof takes a long search, which could fail for a user's types.
  prove every key: K {
    before.stays_in_line(key, other => after.is_present(other), now)
      == current.stays_in_line(key, other => latest.values.has(other), now)
  }

  prove every key: K {
    if current.is_in_line(key, now) {
      before.turn_of(key) == current.turn_of(key)
        and before.is_present(key) == current.is_present(key)
    }
  }
}

proof fn lines_are_kept<K: Key + Copy + Owned, V: Copy + Owned>(
  before: Stage<K, V>,
  current: Stage<K, V>,
  now: Duration,
) {
  require current.keeps(before, now)

  claim every key: K {
    current.has_children(key, now) == before.has_children(key, now)
  }

  claim every key: K { current.is_in_line(key, now) == before.is_in_line(key, now) }
  claim every first: K {
    every second: K {
      current.is_ahead(first, second, now) == before.is_ahead(first, second, now)
    }
  }
}

proof fn count_is_kept<K: Key + Copy + Owned, V: Copy + Owned>(
  before: Stage<K, V>,
  current: Stage<K, V>,
  now: Duration,
  counted: fn(K) -> Bool,
  counts: fn(K) -> Bool,
) {
  require current.keeps(before, now)
  require every key, entry in before.entries {
    counted(key) == (counts(key) and not entry.motion.has_left(now))
  }

  claim before.entries.entry_list().count(item => counted(item.key))
    == current.entries.entry_list().count(item => counts(item.key))
}

proof fn none_overtakes<K: Key + Copy + Owned, V: Copy + Owned>(
  stage: Stage<K, V>,
  after: Stage<K, V>,
  now: Duration,
) {
  require stage.closes_up(after, key => after.is_present(key), now)

  claim stage.lets_none_overtake(after, now)

  prove every first: K {
    every second: K {
      if stage.is_ahead(first, second, now) {
        stage.count_ahead(first, now) <= stage.count_ahead(second, now)
          and stage.count_staying_ahead(first, key => after.is_present(key), now)
              + Int(after.is_present(first) == stage.is_present(first))
            <= stage.count_staying_ahead(second, key => after.is_present(key), now)
      }
    }
  }
}

proof fn no_start_is_put_off<K: Key + Copy + Owned, V: Copy + Owned>(
  stage: Stage<K, V>,
  after: Stage<K, V>,
  timing: Timing,
  now: Duration,
  removals: Int,
) {
  require stage.times(after, timing, now, removals)

  claim stage.puts_off_no_start(after)
}
