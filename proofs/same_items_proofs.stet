// How much a step that keeps every item in its place may change. Each of these three terms allows
// less than the one before it.

part of stage

// Any motion may differ, though none has turned around. A change of timing does this.
spec fn Stage.differs_only_in_motions(self, before: Stage<K, V>) -> Bool {
  @entries.size == before.entries.size and every at in 0..@entries.size {
    @entries.key_at(at) == before.entries.key_at(at)
      and @motion_at(at).is_exit == before.motion_at(at).is_exit
      and identical(@entries.value_at(at), Entry {
        ..before.entries.value_at(at),
        motion: @motion_at(at),
      })
  }
}

// Any motion may start at another time. Closing up does this.
spec fn Stage.differs_only_in_starts(self, before: Stage<K, V>) -> Bool {
  @differs_only_in_motions(before) and every at in 0..@entries.size {
    @motion_at(at) == Motion { ..before.motion_at(at), start: @motion_at(at).start }
  }
}

// An exit may start later. Holding parents for their children does this.
spec fn Stage.differs_only_in_later_exits(self, before: Stage<K, V>) -> Bool {
  @differs_only_in_starts(before) and every at in 0..@entries.size {
    @motion_at(at).start == before.motion_at(at).start
      or (before.motion_at(at).is_exit and @motion_at(at).start > before.motion_at(at).start)
  }
}

spec fn Stage.motion_at(self, at: Int) -> Motion {
  require 0 <= at < @entries.size

  @entries.value_at(at).motion
}

proof fn new_motions_move_nothing<K: Key + Copy + Owned, V: Copy + Owned>(
  before: Stage<K, V>,
  after: Stage<K, V>,
) {
  require after.differs_only_in_motions(before) and before.is_nested()

  claim every key: K { after.entries.position(key) == before.entries.position(key) }
  claim after.is_nested()
}
