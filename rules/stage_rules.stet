// What's true of every stage, how it's drawn, and how its exits are reported. The claims on Stage
// and Presence are written in these terms.

part of stage

// Whether the items are the entries, in order, as they are at `now`.
pub spec fn Stage.is_drawn_as(self, items: [Item<K, V>], now: Duration) -> Bool {
  items.size == @entries.size and every at, item in items { @is_drawn_at(item, at, now) }
}

pub spec fn Stage.is_drawn_at(self, item: Item<K, V>, at: Int, now: Duration) -> Bool {
  require 0 <= at < @entries.size

  item.key == @entries.key_at(at)
    and identical(item.value, @entries.value_at(at).value)
    and item.size == @entries.value_at(at).size
    and item.parent == @entries.value_at(at).parent
    and item.depth == @entries.value_at(at).depth
    and item.phase == @entries.value_at(at).motion.phase_at(now)
    and item.phase.is_present == not @entries.value_at(at).motion.is_exit
    and identical(item.progress, F64(@entries.value_at(at).motion.level_at(now)) / 1e6)
}

// Whether some item has yet to finish entering or leaving.
pub spec fn Stage.is_moving(self, now: Duration) -> Bool {
  any _, entry in @entries { entry.motion.is_exit or now < entry.motion.end() }
}

// The items that aren't leaving are just those of `latest`, in its order, with its values and
// sizes, and under its parents.
pub spec fn Stage.shows(self, latest: Outline<K, V>) -> Bool {
  (every key, entry in @entries { entry.motion.is_exit == not latest.values.has(key) })
    and every row in 0..latest.values.size {
      @entries.position(latest.values.key_at(row)) is some(at)
        and identical(@entries.value_at(at).value, latest.values.value_at(row).value)
        and @entries.value_at(at).size == latest.values.value_at(row).size
        and is_placed_as(@entries.value_at(at), latest, row)
        and every earlier in 0..row {
          (@entries.position(latest.values.key_at(earlier)) else at) < at
        }
    }
}

spec fn is_placed_as<K: Key + Copy + Owned, V: Owned>(
  entry: Entry<K, V>,
  latest: Outline<K, V>,
  at: Int,
) -> Bool {
  latest.rows.get(at) is some(row) and entry.depth == row.depth and match row.parent {
    some(above) => above < latest.values.size and entry.parent == latest.values.key_at(above)
    none => entry.parent is none
  }
}

// Whether this is the earlier stage, in the same order, without the items that have left by `now`.
pub spec fn Stage.keeps(self, before: Stage<K, V>, now: Duration) -> Bool {
  identical(
    @entries.entry_list(),
    before.entries.entry_list().filter(item => not item.value.motion.has_left(now)),
  )
    and (every key: K {
      if before.has_left(key, now) {
        not @entries.has(key)
      } else {
        identical(@entries.get(key), before.entries.get(key))
      }
    })
    and every at in 0..@entries.size {
      every earlier in 0..at {
        (before.entries.position(@entries.key_at(earlier)) else 0)
          < (before.entries.position(@entries.key_at(at)) else 0)
      }
    }
}

// Whether the item is on the stage, and its exit is over by `now`.
pub spec fn Stage.has_left(self, key: K, now: Duration) -> Bool {
  @entries.get(key) is some(entry) and entry.motion.is_exit and entry.motion.end() <= now
}

// Whether an exit says just what the stage knows of its item.
pub spec fn Stage.reports(self, exit: Exit<K, V>) -> Bool {
  @entries.get(exit.key) is some(entry)
    and identical(exit.value, entry.value)
    and exit.depth == entry.depth
    and exit.at == entry.motion.end()
}

// Whether these are just the exits that are over by `now`, in the order that they're reported.
pub spec fn Stage.lists_exits(self, exits: [Exit<K, V>], now: Duration) -> Bool {
  (every exit in exits { @has_left(exit.key, now) and @reports(exit) })
    and (every key: K {
      if @has_left(key, now) {
        any exit in exits { exit.key == key }
      }
    })
    and every at in 0..exits.size {
      every earlier in 0..at { @sorts_before(exits[earlier], exits[at]) }
    }
}

spec fn Stage.sorts_before(self, first: Exit<K, V>, second: Exit<K, V>) -> Bool {
  if first.at != second.at { return first.at < second.at }
  if first.depth != second.depth { return first.depth > second.depth }
  @place_of(first.key) < @place_of(second.key)
}

spec fn Stage.place_of(self, key: K) -> Int { @entries.position(key) else 0 }

pub spec fn times_reported<K: Key, V>(exits: [Exit<K, V>], key: K) -> Int {
  exits.count(exit => exit.key == key)
}

// A child is reported before its parent, unless it hasn't left and is in the data, and so has moved
// away.
pub spec fn Stage.reports_children_first(
  self,
  after: Stage<K, V>,
  exits: [Exit<K, V>],
  now: Duration,
) -> Bool {
  every key, child in @entries {
    if child.parent is some(parent) and (@has_left(key, now) or not after.is_present(key)) {
      is_reported_first(exits, key, parent)
    }
  }
}

// If the parent's exit is in the list, then the child's is before it.
pub spec fn is_reported_first<K: Key, V>(exits: [Exit<K, V>], child: K, parent: K) -> Bool {
  every at, exit in exits {
    if exit.key == parent {
      any earlier in 0..at { exits[earlier].key == child }
    }
  }
}

// Every child's parent is on the stage, and doesn't start to leave until the child has left.
pub spec fn Stage.parents_wait(self) -> Bool {
  every _, child in @entries { @is_awaited(child) }
}

spec fn Stage.is_awaited(self, child: Entry<K, V>) -> Bool {
  key = child.parent else return true
  parent = @entries.get(key) else return false
  can_contain(parent, child)
    and (not parent.motion.is_exit or child.motion.end() <= parent.motion.start)
}

spec fn can_contain<K: Owned, V: Owned>(parent: Entry<K, V>, child: Entry<K, V>) -> Bool {
  child.depth == parent.depth + 1 and (child.motion.is_exit or not parent.motion.is_exit)
}

// Each parent comes just before its descendants, and if it's leaving, then so are they.
pub spec fn Stage.is_nested(self) -> Bool {
  every at in 0..@entries.size { @is_nested_at(at) }
}

spec fn Stage.is_nested_at(self, at: Int) -> Bool {
  require 0 <= at < @entries.size

  entry = @entries.value_at(at)
  key = entry.parent else return entry.depth == 0
  @entries.position(key) is some(above)
    and above < at
    and can_contain(@entries.value_at(above), entry)
    and every between in above + 1..at { @entries.value_at(between).depth >= entry.depth }
}
