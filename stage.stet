// The items that are being drawn, each with its motion, and how new data and time change them.

part rules/stage_rules
part rules/timing_rules
part rules/speed_rules
part proofs/stage_proofs
part proofs/timing_proofs
part proofs/line_proofs
part proofs/speed_proofs
part proofs/prompt_proofs
part proofs/frame_rate_proofs

import ./presence { Exit, Frame, Item, Timing }
import ./axis { Extent }
import ./bounds { in_range }
import ./motion { Motion }
import ./outline { Outline, is_forest }
import ./stagger { Stagger, Waiter }
import ./weave { Previous, Source }

pub data Entry<K: Owned, V: Owned> {
  value: V,
  size: Extent,
  parent: K?,
  depth: Size,
  motion: Motion,
}

// The entries are in drawing order.
pub type Stage<K: Key + Copy + Owned, V: Copy + Owned> { pub readonly entries: Map<K, Entry<K, V>> }

pub fn Stage.new() -> Stage<K, V> { Stage { entries: Map() } }

// Makes `latest` the data, and returns the exits that have finished.
internal fn Stage.update(
  edit self,
  latest: Outline<K, V>,
  timing: Timing,
  now: Duration,
) -> List<Exit<K, V>> {
  spec before = old self

  proved require @is_nested() and @parents_wait() and @moves_at(timing) and @is_prompt(timing, now)
  proved require is_forest(latest.rows)

  claim never panics
  claim @is_nested() and @parents_wait() and @moves_at(timing) and @is_prompt(timing, now)
  claim @shows(latest)
  claim before.animates_to(self, result, timing, now)
  claim before.reports_children_first(self, result, now)
  claim before.updates_to(self, result, latest, timing, now)

  earlier = @remove_finished(now)
  spec current = self
  self = @merged(latest, timing, now)
  spec merged = self

  // An exit that takes no time is already over.
  instant = @remove_finished(now)

  proof update_keeps_time(before, current, merged, self, latest, timing, now)
  prove every exit in instant { before.is_due(exit, timing, now) } by {
    instant_exit_is_due(before, current, merged, self, latest, timing, now, exit)
  }

  proof update_closes_up(before, current, merged, self, latest, timing, now)
  proof none_overtakes(before, self, now)
  proof no_start_is_put_off(before, self, timing, now, before.removals(key => @is_present(key)))
  proof none_is_put_off(before, self, timing, now, before.removals(key => @is_present(key)))
  proof update_is_prompt(before, current, merged, self, timing, now)

  // Children come first in each list, so they still do when the two are joined.
  prove every key, child in before.entries {
    if child.parent is some(parent) and (before.has_left(key, now) or not latest.values.has(key)) {
      if before.has_left(key, now) {
        times_reported(earlier, key) == 1
      } else {
        is_reported_first(instant, key, parent)
      }
    }
  }

  earlier + instant
}

// Returns a stage that has the latest rows, with the items that are leaving woven in.
fn Stage.merged(take self, latest: Outline<K, V>, timing: Timing, now: Duration) -> Stage<K, V> {
  spec before = old self
  spec removals = before.removals(key => latest.values.has(key))

  proved require @is_nested() and @is_current(now) and is_forest(latest.rows)

  claim never panics
  claim result.is_nested() and result.parents_wait()
  claim result.shows(latest)
  claim every key: K {
    result.entries.has(key) == (before.entries.has(key) or latest.values.has(key))
  }

  claim before.leaves_as_it_was(result, now) and before.times(result, timing, now, removals)
  claim before.closes_up(result, key => latest.values.has(key), now)
  claim if before.admits_at_once(timing, now) { result.has_no_waiting_arrival(now) }

  previous = @matched(latest)
  @close_up(previous, now, proof_only(latest))
  proof hastening_moves_nothing(before, self, previous, latest, now)
  sources = weave.order(previous, latest.rows)
  var next = @arranged(latest, previous, sources, timing, now)
  proof {
    comes_out_nested(self, latest, previous, sources, next)
    comes_out_whole(self, latest, previous, sources, next)
  }

  spec unheld = next
  next.hold_parents()
  proof delays_move_nothing(unheld, next, latest)
  proof holding_keeps_time(self, unheld, next, timing, now, removals)
  proof hastening_keeps_time(before, self, next, latest, timing, now, removals)
  next
}

// Finds each item's parent on this stage, and its row in the latest data.
fn Stage.matched(self, latest: Outline<K, V>) -> List<Previous> {
  proved require @is_nested()

  claim never panics
  claim @is_matched_as(result, latest)

  var previous = List<Previous>()
  previous.reserve(@entries.size)
  for at in 0..@entries.size {
    parent = if @entries.value_at(at).parent is some(key) { @position_of(key) } else { none }
    previous.push(Previous { parent, row: latest.values.position(@entries.key_at(at)) })
  }

  previous
}

// Hands on the turns of the waiting items that are being removed, or brought back.
fn Stage.close_up(
  edit self,
  previous: [Previous],
  now: Duration,
  latest: ProofOnly<Outline<K, V>>,
) {
  spec before = old self

  proved require @is_nested() and @is_current(now) and @is_matched_as(previous, latest)

  claim never panics
  claim before.hands_on(self, latest, now)

  arrivals = stagger.closed_up(@line(previous, now, is_exit: false, latest: latest))
  departures = stagger.closed_up(@line(previous, now, is_exit: true, latest: latest))
  proof {
    takes_new_turns(self, latest, arrivals, now, false)
    takes_new_turns(self, latest, departures, now, true)
  }

  staying = arrivals + departures
  for done, waiter in staying {
    invariant @only_retimes(before)
    invariant every at in 0..@entries.size {
      if any moved in staying[..done] { moved.position == at } {
        any moved in staying[..done] {
          moved.position == at and moved.turn == @entries.value_at(at).motion.start
        }
      } else {
        @entries.value_at(at).motion.start == before.entries.value_at(at).motion.start
      }
    }

    @entries.value_at(in_range(waiter.position, @entries.size)).motion.start = waiter.turn
  }
}

// Returns the items that are waiting for a turn to leave, or else to enter, in drawing order.
fn Stage.line(
  self,
  previous: [Previous],
  now: Duration,
  is_exit: Bool,
  latest: ProofOnly<Outline<K, V>>,
) -> List<Waiter> {
  proved require @is_nested() and @is_current(now) and @is_matched_as(previous, latest)

  claim never panics
  claim stagger.is_in_drawing_order(result)
  claim result == @waiters(@entries.entry_list(), latest, now, is_exit)

  var line = List<Waiter>()
  for position, item in previous {
    invariant line == @waiters(@entries.entry_list()[..position], latest, now, is_exit)

    proof first_child_is_next(self, latest, previous, position, now)
    planned = @entries.value_at(in_range(position, @entries.size)).motion
    waits_for_children = planned.is_exit and previous.get(position + 1)?.parent == position
    if planned.is_exit == is_exit and now < planned.start and not waits_for_children {
      line.push(Waiter { position, turn: planned.start, stays: (item.row is none) == is_exit })
    }
  }

  line
}

// Returns a stage that has these sources, on which no parent waits for its children yet.
fn Stage.arranged(
  self,
  latest: Outline<K, V>,
  previous: [Previous],
  sources: [Source],
  timing: Timing,
  now: Duration,
) -> Stage<K, V> {
  spec removals = @removals(key => latest.values.has(key))

  proved require @is_woven_as(sources, previous, latest) and @is_current(now)
  proved require @is_nested() and @is_matched_as(previous, latest)

  claim never panics
  claim @is_arranged_as(result, sources, previous, latest)
  claim result.has_values_of(latest) and @leaves_as_it_was(result, now)
  claim @plans(result, timing, now, removals)
  claim if @admits_at_once(timing, now) { result.has_no_waiting_arrival(now) }

  proof turns_are_removals(self, latest, previous, sources)
  var arrivals = Stagger(now, timing.enter_stagger, timing.max_delay)
  var departures = Stagger(now, timing.exit_stagger, timing.max_delay)
  var next = Stage<K, V>.new()
  for at, source in sources {
    invariant @is_partly_merged(next, sources[..at], previous, latest, timing, now, removals)
    invariant arrivals.is_from(now, timing.enter_stagger, timing.max_delay)
    invariant departures.is_from(now, timing.exit_stagger, timing.max_delay)
    invariant departures.is_within(@turns(sources[..at]), now)
    invariant if @admits_at_once(timing, now) {
      next.has_no_waiting_arrival(now) and arrivals.is_within(0, now)
    }

    spec last = next
    proof can_come_next(self, latest, previous, sources, next, at)
    match source {
      :row(row) => {
        key = latest.key_at(row)
        parent = latest.parent_at(row)
        entrance = next.plan_entrance(@entries.get(key)?.motion, parent, edit arrivals, timing, now)
        prove @allows(key, entrance, timing, now, removals)
        next.push(key, latest.value_at(row), latest.size_at(row), parent, entrance)
      }
      :leaving(index) => {
        position = in_range(index, @entries.size)
        entry = @entries.value_at(position)
        has_children = previous.get(position + 1)?.parent == position
        proof first_child_is_next(self, latest, previous, position, now)
        prove if not entry.motion.is_exit { @turns(sources[..at]) < removals }
        exit = plan_exit(
          entry.motion,
          has_children,
          edit departures,
          timing,
          now,
          proof_only(@turns(sources[..at])),
        )
        prove @allows(@entries.key_at(position), exit, timing, now, removals)
        next.push(@entries.key_at(position), entry.value, entry.size, entry.parent, exit)
      }
    }

    proof merges_one_more(self, latest, previous, sources, last, next, at, timing, now, removals)
  }

  proof unfold @is_partly_merged(next, sources, previous, latest, timing, now, removals)
  next
}

// Returns the motion of an item that's in the data, and is about to be pushed on this stage.
fn Stage.plan_entrance(
  self,
  current: Motion?,
  parent: K?,
  edit arrivals: Stagger,
  timing: Timing,
  now: Duration,
) -> Motion {
  proved require if parent is some(key) { @is_present(key) }
  proved require arrivals.is_from(now, timing.enter_stagger, timing.max_delay)

  claim never panics
  claim arrivals.is_from(now, timing.enter_stagger, timing.max_delay)
  claim not result.is_exit and allows_entrance(current, result, timing, now)
  claim if current is none { @is_first_turn(result.start, parent, timing, now) }
  claim if @admits_at_once(timing, now) and (old arrivals).is_within(0, now) {
    arrivals.is_within(0, now) and if current is none { result.start == now }
  }

  if current is some(known) { return known.toward_shown(now, timing.enter) }
  earliest = if parent is some(key) {
    @entries.value_at(@position_of(key)).motion.start
  } else {
    now
  }

  arrivals.wait_until(earliest)

  // A parent that got its turn under an earlier timing may start after the longest delay.
  motion.entrance(0, max(arrivals.next_start(), earliest), timing.enter)
}

// Returns the motion of an item that isn't in the data, before any wait for its children.
fn plan_exit(
  current: Motion,
  has_children: Bool,
  edit departures: Stagger,
  timing: Timing,
  now: Duration,
  turns: ProofOnly<Int>,
) -> Motion {
  proved require departures.is_from(now, timing.exit_stagger, timing.max_delay)
  proved require departures.is_within(turns, now)

  claim never panics
  claim departures.is_from(now, timing.exit_stagger, timing.max_delay)
  claim departures.is_within(turns + Int(not current.is_exit), now)
  claim result.is_exit and allows_exit(current, result, has_children, timing, now, turns)
  claim if has_children { result.start == now }

  level = current.level_at(now)

  // A parent's wait is worked out afresh, since a child that it waited for may have moved away.
  if has_children { return motion.exit(level, now, timing.exit) }
  if current.is_exit { return current }

  // An item that never became visible has nothing to show, so it takes no turn.
  motion.exit(level, if level == 0 { now } else { departures.next_start() }, timing.exit)
}

// Has every item move at the speed that `timing` gives, ends the waits for a motion that's now
// instant, and returns the exits that have finished.
internal fn Stage.change_speed(edit self, timing: Timing, now: Duration) -> List<Exit<K, V>> {
  spec before = old self

  proved require @is_nested() and @parents_wait()

  claim never panics
  claim @is_nested() and @parents_wait() and @moves_at(timing) and @is_prompt(timing, now)
  claim before.changes_speed_to(self, result, timing, now)
  claim before.reports_children_first(self, result, now)
  claim before.is_sped_to(self, result, timing, now)

  earlier = @remove_finished(now)
  spec current = self
  self = @at_speed(timing, now)
  spec sped = self

  // An exit that now takes no time is already over.
  instant = @remove_finished(now)

  proof change_keeps_time(before, current, sped, self, timing, now)
  proof change_is_prompt(before, self, timing, now)
  prove every exit in instant { before.is_due(exit, timing, now) } by {
    hurried_exit_is_due(before, current, sped, timing, now, exit)
  }

  // Children come first in each list, so they still do when the two are joined.
  prove every key, child in before.entries {
    if child.parent is some(parent) {
      if before.has_left(key, now) {
        times_reported(earlier, key) == 1
      } else {
        is_reported_first(instant, key, parent)
      }
    }
  }

  earlier + instant
}

fn Stage.at_speed(take self, timing: Timing, now: Duration) -> Stage<K, V> {
  spec before = old self

  proved require @is_nested() and @parents_wait() and @is_current(now)

  claim never panics
  claim result.is_nested() and result.parents_wait()
  claim result.only_replans(before) and before.paces(result, timing, now)

  for at in 0..@entries.size {
    invariant @only_replans(before)

    // The prover finds these two for our own types, but not for those of every user's release.
    invariant every done in 0..at { before.is_replanned_at(self, done, timing, now) }

    // The items that are still to come haven't been touched.
    invariant every later in at..@entries.size {
      @entries.value_at(later).motion == before.entries.value_at(later).motion
    }

    proof next_is_deeper(before, at, now)
    has_children = @is_parent_at(at)
    edit planned = @entries.value_at(in_range(at, @entries.size)).motion
    planned = planned.at_speed(now, if planned.is_exit { timing.exit } else { timing.enter })
    if timing.is_instant(planned.is_exit) { planned.start = min(planned.start, now) }

    // A parent's wait is worked out afresh, since its children may now go sooner.
    if planned.is_exit and has_children { planned.start = now }
  }

  spec unheld = self
  proof replanning_moves_nothing(before, self)
  @hold_parents()
  proof holding_keeps_pace(before, unheld, self, timing, now)
  self
}

// A first child comes just after its parent.
fn Stage.is_parent_at(self, at: Size) -> Bool {
  at + 1 < @entries.size and @entries.value_at(at + 1).depth > @entries.value_at(at).depth
}

fn Stage.push(
  edit self,
  take key: K,
  take value: V,
  size: Extent,
  take parent: K?,
  motion: Motion,
) {
  proved require not @entries.has(key)
  proved require if parent is some(above) {
    @entries.get(above) is some(entry) and entry.depth < @entries.size
  }

  claim never panics
  claim identical(
    @entries.entry_list(),
    (old @entries).entry_list() + [
      MapEntry {
        key: old key,
        value: Entry {
          value: old value,
          size,
          parent: old parent,
          depth: if old parent is some(above) { (old @entries)[above].depth + 1 } else { 0 },
          motion,
        },
      },
    ],
  )

  depth = if parent is some(above) {
    in_range(@entries.value_at(@position_of(above)).depth, @entries.size) + 1
  } else {
    0
  }

  @entries.put(key, Entry { value, size, parent, depth, motion })
}

fn Stage.position_of(self, key: K) -> Size {
  proved require @entries.has(key)

  claim result < @entries.size
  claim @entries.position(key) == result

  in_range(@entries.position(key), @entries.size)
}

// Delays each leaving parent until its children's exits have finished. Going backward settles a
// child's own delay before its parent's.
fn Stage.hold_parents(edit self) {
  proved require @is_nested()

  claim never panics
  claim @is_nested() and @parents_wait()
  claim @only_delays(old self) and @is_held_by_children(old self)

  for position in reverse 0..@entries.size {
    invariant every at in position..@entries.size { @is_awaited(@entries.value_at(at)) }
    invariant @only_delays(old self)
    invariant every at in 0..@entries.size {
      @entries.value_at(at).motion == (old @entries).value_at(at).motion
        or any below in position..@entries.size {
          @entries.value_at(below).parent == @entries.key_at(at)
            and @entries.value_at(below).motion.end() == @entries.value_at(at).motion.start
        }
    }

    child = @entries.value_at(position)
    key = child.parent else continue
    end = child.motion.end()
    edit parent = @entries.value_at(@position_of(key)).motion
    if parent.is_exit { parent.start = max(parent.start, end) }
  }
}

// Removes the items whose exits have finished, and returns them.
internal fn Stage.remove_finished(edit self, now: Duration) -> List<Exit<K, V>> {
  proved require @is_nested() and @parents_wait()

  // Each item is either reported once and removed, or left as it was.
  claim every key: K {
    times_reported(result, key) == if (old self).has_left(key, now) { 1 } else { 0 }
  }

  claim @keeps(old self, now) and (old self).lists_exits(result, now)

  claim @is_nested() and @parents_wait()
  claim every key, child in old @entries {
    if child.parent is some(parent) { is_reported_first(result, key, parent) }
  }

  var exits = List<Exit<K, V>>()
  for key, entry in @entries {
    invariant every other: K {
      times_reported(exits, other)
        == if @has_left(other, now) and not _rest.has(other) { 1 } else { 0 }
    }

    invariant every exit in exits { @has_left(exit.key, now) and @reports(exit) }
    invariant every at in 0..exits.size {
      (every other, _ in _rest { @place_of(exits[at].key) < @place_of(other) })
        and every earlier in 0..at { @place_of(exits[earlier].key) < @place_of(exits[at].key) }
    }

    if entry.motion.has_left(now) {
      exits.push(Exit { key, value: entry.value, depth: entry.depth, at: entry.motion.end() })
    }
  }

  if not exits.is_empty() {
    @entries.retain((_, entry) => not entry.motion.has_left(now))
  }

  proof stays_nested(old self, self, now)

  // A parent whose own exit takes no time finishes together with its last child.
  exits.sort_by(exit => (exit.at, -exit.depth))
  prove every key, child in old @entries {
    if child.parent is some(parent) { is_reported_first(exits, key, parent) }
  } by {
    if child.parent is some(parent) { children_sort_first(old self, exits, key, parent, now) }
  }

  exits
}
