// The items that are being drawn, each with its motion, and how new data and time change them.
//
// `Stage.apply` has the steps of every change, and the parts in stage/ carry them out. Those in
// rules/ define the terms that the claims use, and those in proofs/ only help the prover.

part stage/merging
part stage/closing_up
part stage/retiming
part stage/removing
part rules/stage_rules
part rules/update_rules
part rules/retiming_rules
part proofs/stage_proofs
part proofs/same_items_proofs
part proofs/update_proofs
part proofs/closing_up_proofs
part proofs/retiming_proofs
part proofs/instant_proofs
part proofs/frame_rate_proofs

import ./presence { Exit, Frame, Item, Timing }
import ./axis { Extent }
import ./bounds { in_range }
import ./motion { Motion }
import ./outline { Outline, is_forest }
import ./stagger { Stagger, Waiter }
import ./weave { Previous, Source }

pub data Entry<K: Owned, V: Owned> {
  value: V,
  size: Extent,
  parent: K?,
  depth: Size,
  motion: Motion,
}

// The entries are in drawing order.
pub type Stage<K: Key + Copy + Owned, V: Copy + Owned> { pub readonly entries: Map<K, Entry<K, V>> }

pub fn Stage.new() -> Stage<K, V> { Stage { entries: Map() } }

// What a call brings. New data comes under the timing that's already in use.
pub type Change<K: Key + Copy + Owned, V> = new_data(Outline<K, V>) | new_timing

// Makes the change at `now`, and returns the exits that have finished: first those that were due,
// and then those that it causes at once.
internal fn Stage.apply(
  edit self,
  change: Change<K, V>,
  timing: Timing,
  now: Duration,
) -> List<Exit<K, V>> {
  spec before = old self

  proved require @is_nested() and @parents_wait()
  proved require if change is :new_data(latest) {
    is_forest(latest.rows) and @moves_at(timing) and @has_no_instant_wait(timing, now)
  }

  claim never panics
  claim @is_nested() and @parents_wait() and @moves_at(timing) and @has_no_instant_wait(timing, now)
  claim if change is :new_data(latest) { @shows(latest) }
  claim if change is :new_data(_) { before.animates_to(self, result, timing, now) }
  claim if change is :new_timing { before.retimes_to(self, result, timing, now) }
  claim before.reports_children_first(self, result, now)
  claim before.changes_to(self, result, change, timing, now)

  earlier = @remove_finished(now)
  spec current = self
  self = @changed(change, timing, now)
  spec changed = self
  caused = @remove_finished(now)

  proof {
    if change is :new_data(latest) {
      removal_keeps_rows(changed, self, latest, now)
      update_keeps_rules(before, current, changed, self, caused, latest, timing, now)
    } else {
      retiming_keeps_rules(before, current, changed, self, caused, timing, now)
    }
  }

  // Children come first in each list, so they still do when the two are joined.
  prove every key, child in before.entries {
    if child.parent is some(parent) and (before.has_left(key, now) or not @is_present(key)) {
      if before.has_left(key, now) {
        times_reported(earlier, key) == 1
      } else {
        is_reported_first(caused, key, parent)
      }
    }
  }

  earlier + caused
}

// Returns the stage that the change makes, which still has the items whose exits take no time.
fn Stage.changed(take self, change: Change<K, V>, timing: Timing, now: Duration) -> Stage<K, V> {
  proved require @is_nested() and @parents_wait() and @is_current(now)
  proved require if change is :new_data(latest) { is_forest(latest.rows) }

  match change {
    :new_data(latest) => @merged(latest, timing, now)
    :new_timing => @retimed(timing, now)
  }
}

// A first child comes just after its parent.
fn Stage.is_parent_at(self, at: Size) -> Bool {
  at + 1 < @entries.size and @entries.value_at(at + 1).depth > @entries.value_at(at).depth
}

fn Stage.position_of(self, key: K) -> Size {
  proved require @entries.has(key)

  claim result < @entries.size
  claim @entries.position(key) == result

  in_range(@entries.position(key), @entries.size)
}

// Delays each leaving parent until its children's exits have finished. Going backward settles a
// child's own delay before its parent's.
fn Stage.hold_parents(edit self) {
  proved require @is_nested()

  claim never panics
  claim @is_nested() and @parents_wait()
  claim @differs_only_in_later_exits(old self) and @is_held_by_children(old self)

  for position in reverse 0..@entries.size {
    invariant every at in position..@entries.size { @is_awaited(@entries.value_at(at)) }
    invariant @differs_only_in_later_exits(old self)
    invariant every at in 0..@entries.size {
      @entries.value_at(at).motion == (old @entries).value_at(at).motion
        or any below in position..@entries.size {
          @entries.value_at(below).parent == @entries.key_at(at)
            and @entries.value_at(below).motion.end() == @entries.value_at(at).motion.start
        }
    }

    child = @entries.value_at(position)
    key = child.parent else continue
    end = child.motion.end()
    edit parent = @entries.value_at(@position_of(key)).motion
    if parent.is_exit { parent.start = max(parent.start, end) }
  }
}
