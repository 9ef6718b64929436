// How new data is merged with the items that are being drawn, and which motion each is given.

part of stage

// Returns a stage that has the latest rows, with the items that are leaving woven in.
fn Stage.merged(take self, latest: Outline<K, V>, timing: Timing, now: Duration) -> Stage<K, V> {
  spec before = old self
  spec removals = before.removals(key => latest.values.has(key))

  proved require @is_nested() and @is_current(now) and is_forest(latest.rows)

  claim never panics
  claim result.is_nested() and result.parents_wait()
  claim result.shows(latest)
  claim every key: K {
    result.entries.has(key) == (before.entries.has(key) or latest.values.has(key))
  }

  claim before.leaves_as_it_was(result, now) and before.times(result, timing, now, removals)
  claim before.closes_up(result, key => latest.values.has(key), now)
  claim if before.admits_instantly(timing, now) { result.has_no_waiting_arrival(now) }

  previous = @matched(latest)
  @close_up(previous, now, proof_only(latest))
  proof closing_up_moves_nothing(before, self, previous, latest, now)
  sources = weave.order(previous, latest.rows)
  var next = @arranged(latest, previous, sources, timing, now)
  proof {
    comes_out_nested(self, latest, previous, sources, next)
    comes_out_whole(self, latest, previous, sources, next)
  }

  spec unheld = next
  next.hold_parents()
  proof holding_moves_nothing(unheld, next, latest)
  proof holding_keeps_time(self, unheld, next, timing, now, removals)
  proof closing_up_keeps_time(before, self, next, latest, timing, now, removals)
  next
}

// Finds each item's parent on this stage, and its row in the latest data.
fn Stage.matched(self, latest: Outline<K, V>) -> List<Previous> {
  proved require @is_nested()

  claim never panics
  claim @is_matched_as(result, latest)

  var previous = List<Previous>()
  previous.reserve(@entries.size)
  for at in 0..@entries.size {
    parent = if @entries.value_at(at).parent is some(key) { @position_of(key) } else { none }
    previous.push(Previous { parent, row: latest.values.position(@entries.key_at(at)) })
  }

  previous
}

// Returns a stage that has these sources, on which no parent waits for its children yet.
fn Stage.arranged(
  self,
  latest: Outline<K, V>,
  previous: [Previous],
  sources: [Source],
  timing: Timing,
  now: Duration,
) -> Stage<K, V> {
  spec removals = @removals(key => latest.values.has(key))

  proved require @is_woven_as(sources, previous, latest) and @is_current(now)
  proved require @is_nested() and @is_matched_as(previous, latest)

  claim never panics
  claim @is_arranged_as(result, sources, previous, latest)
  claim result.has_values_of(latest) and @leaves_as_it_was(result, now)
  claim @plans(result, timing, now, removals)
  claim if @admits_instantly(timing, now) { result.has_no_waiting_arrival(now) }

  proof turns_are_removals(self, latest, previous, sources)

  var arrivals = Stagger(now, timing.enter_stagger, timing.max_delay)
  var departures = Stagger(now, timing.exit_stagger, timing.max_delay)
  var next = Stage<K, V>.new()
  for at, source in sources {
    invariant @is_partly_merged(next, sources[..at], previous, latest, timing, now, removals)
    invariant @are_staggers_after(sources[..at], next, arrivals, departures, timing, now)

    spec last = next
    spec turns = @turns(sources[..at])
    proof can_come_next(self, latest, previous, sources, next, at)
    proof can_leave_next(self, sources, at, now, removals)

    match source {
      :row(row) => next.push_row(latest, row, self, edit arrivals, timing, now)
      :leaving(index) =>
        next.push_leaving(self, index, edit departures, timing, now, proof_only(turns))
    }

    proof merges_one_more(self, latest, previous, sources, last, next, at, timing, now, removals)
  }

  proof unfold @is_partly_merged(next, sources, previous, latest, timing, now, removals)
  next
}

// Pushes a row of the latest data, which may have been drawn `before`. This and `push_leaving` are
// inline so that what they need is proved in `arranged`, which knows it.
inline fn Stage.push_row(
  edit self,
  latest: Outline<K, V>,
  row: Size,
  before: Stage<K, V>,
  edit arrivals: Stagger,
  timing: Timing,
  now: Duration,
) {
  key = latest.key_at(row)
  parent = latest.parent_at(row)
  entrance = @plan_entrance(before.entries.get(key)?.motion, parent, edit arrivals, timing, now)
  @push(key, latest.value_at(row), latest.size_at(row), parent, entrance)
}

// Pushes an item that was drawn `before`, and isn't in the latest data.
inline fn Stage.push_leaving(
  edit self,
  before: Stage<K, V>,
  index: Size,
  edit departures: Stagger,
  timing: Timing,
  now: Duration,
  turns: ProofOnly<Int>,
) {
  position = in_range(index, before.entries.size)
  entry = before.entries.value_at(position)
  exit = plan_exit(entry.motion, before.is_parent_at(position), edit departures, timing, now, turns)
  @push(before.entries.key_at(position), entry.value, entry.size, entry.parent, exit)
}

// Returns the motion of an item that's in the data, and is about to be pushed on this stage.
fn Stage.plan_entrance(
  self,
  current: Motion?,
  parent: K?,
  edit arrivals: Stagger,
  timing: Timing,
  now: Duration,
) -> Motion {
  proved require if parent is some(key) { @is_present(key) }
  proved require arrivals.is_from(now, timing.enter_stagger, timing.max_delay)

  claim never panics
  claim arrivals.is_from(now, timing.enter_stagger, timing.max_delay)
  claim not result.is_exit and allows_entrance(current, result, timing, now)
  claim if current is none { @is_first_turn(result.start, parent, timing, now) }
  claim if @admits_instantly(timing, now) and (old arrivals).is_within(0, now) {
    arrivals.is_within(0, now) and if current is none { result.start == now }
  }

  if current is some(known) { return known.toward_shown(now, timing.enter) }
  earliest = if parent is some(key) {
    @entries.value_at(@position_of(key)).motion.start
  } else {
    now
  }

  arrivals.wait_until(earliest)

  // A parent that got its turn under an earlier timing may start after the longest delay.
  motion.entrance(0, max(arrivals.next_start(), earliest), timing.enter)
}

// Returns the motion of an item that isn't in the data, before any wait for its children.
fn plan_exit(
  current: Motion,
  has_children: Bool,
  edit departures: Stagger,
  timing: Timing,
  now: Duration,
  turns: ProofOnly<Int>,
) -> Motion {
  proved require departures.is_from(now, timing.exit_stagger, timing.max_delay)
  proved require departures.is_within(turns, now)

  claim never panics
  claim departures.is_from(now, timing.exit_stagger, timing.max_delay)
  claim departures.is_within(turns + Int(not current.is_exit), now)
  claim result.is_exit and allows_exit(current, result, has_children, timing, now, turns)
  claim if has_children { result.start == now }

  level = current.level_at(now)

  // A parent's wait is worked out afresh, since a child that it waited for may have moved away.
  if has_children { return motion.exit(level, now, timing.exit) }
  if current.is_exit { return current }

  // An item that never became visible has nothing to show, so it takes no turn.
  motion.exit(level, if level == 0 { now } else { departures.next_start() }, timing.exit)
}

fn Stage.push(
  edit self,
  take key: K,
  take value: V,
  size: Extent,
  take parent: K?,
  motion: Motion,
) {
  proved require not @entries.has(key)
  proved require if parent is some(above) {
    @entries.get(above) is some(entry) and entry.depth < @entries.size
  }

  claim never panics
  claim identical(
    @entries.entry_list(),
    (old @entries).entry_list() + [
      MapEntry {
        key: old key,
        value: Entry {
          value: old value,
          size,
          parent: old parent,
          depth: if old parent is some(above) { (old @entries)[above].depth + 1 } else { 0 },
          motion,
        },
      },
    ],
  )

  depth = if parent is some(above) {
    in_range(@entries.value_at(@position_of(above)).depth, @entries.size) + 1
  } else {
    0
  }

  @entries.put(key, Entry { value, size, parent, depth, motion })
}
