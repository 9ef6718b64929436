// How the items whose exits have finished are removed and reported.

part of stage

// Removes the items whose exits have finished, and returns them.
internal fn Stage.remove_finished(edit self, now: Duration) -> List<Exit<K, V>> {
  proved require @is_nested() and @parents_wait()

  // Each item is either reported once and removed, or left as it was.
  claim every key: K {
    times_reported(result, key) == if (old self).has_left(key, now) { 1 } else { 0 }
  }

  claim @keeps(old self, now) and (old self).lists_exits(result, now)

  claim @is_nested() and @parents_wait()
  claim every key, child in old @entries {
    if child.parent is some(parent) { is_reported_first(result, key, parent) }
  }

  var exits = List<Exit<K, V>>()
  for key, entry in @entries {
    invariant every other: K {
      times_reported(exits, other)
        == if @has_left(other, now) and not _rest.has(other) { 1 } else { 0 }
    }

    invariant every exit in exits { @has_left(exit.key, now) and @reports(exit) }
    invariant every at in 0..exits.size {
      (every other, _ in _rest { @place_of(exits[at].key) < @place_of(other) })
        and every earlier in 0..at { @place_of(exits[earlier].key) < @place_of(exits[at].key) }
    }

    if entry.motion.has_left(now) {
      exits.push(Exit { key, value: entry.value, depth: entry.depth, at: entry.motion.end() })
    }
  }

  if not exits.is_empty() {
    @entries.retain((_, entry) => not entry.motion.has_left(now))
  }

  proof stays_nested(old self, self, now)

  // A parent whose own exit takes no time finishes together with its last child.
  exits.sort_by(exit => (exit.at, -exit.depth))
  prove every key, child in old @entries {
    if child.parent is some(parent) { is_reported_first(exits, key, parent) }
  } by {
    if child.parent is some(parent) { children_sort_first(old self, exits, key, parent, now) }
  }

  exits
}
