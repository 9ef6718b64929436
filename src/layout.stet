// Where each item on a stage is drawn.

import ../presence { Exit, Frame, Item }
import ./axis { Point, in_units, max_room, room }
import ./motion { full }
import ./stage { Stage }

pub fn frame<K: Key + Copy + Owned, V: Copy + Owned>(
  stage: Stage<K, V>,
  take exits: List<Exit<K, V>>,
  now: Duration,
) -> Frame<K, V> {
  claim stage.is_drawn_as(result.items, now)

  var items = List<Item<K, V>>(), place: Point = 0, is_animating = false
  items.reserve(stage.entries.size)
  for at in 0..stage.entries.size {
    invariant place <= at * max_room

    entry = stage.entries.value_at(at)
    phase = entry.motion.phase_at(now)
    level = entry.motion.level_at(now)
    items.push(Item {
      key: stage.entries.key_at(at),
      value: entry.value,
      parent: entry.parent,
      depth: entry.depth,
      phase,
      progress: F64(level) / F64(full),
      size: entry.size,
      position: in_units(place),
    })

    if phase != :shown { is_animating = true }
    place += room(entry.size, level)
  }

  Frame { items, exits, is_animating, length: in_units(place) }
}
