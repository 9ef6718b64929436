// How a line of waiting items closes up when some of them drop out of it.

part of stage

// Hands on the turns of the waiting items that are being removed, or brought back.
fn Stage.close_up(
  edit self,
  previous: [Previous],
  now: Duration,
  latest: ProofOnly<Outline<K, V>>,
) {
  spec before = old self

  proved require @is_nested() and @is_current(now) and @is_matched_as(previous, latest)

  claim never panics
  claim before.hands_on(self, latest, now)

  arrivals = stagger.closed_up(@line(previous, now, is_exit: false, latest: latest))
  departures = stagger.closed_up(@line(previous, now, is_exit: true, latest: latest))
  proof {
    takes_new_turns(self, latest, arrivals, now, false)
    takes_new_turns(self, latest, departures, now, true)
  }

  staying = arrivals + departures
  for done, waiter in staying {
    invariant @differs_only_in_starts(before)
    invariant every at in 0..@entries.size {
      if any moved in staying[..done] { moved.position == at } {
        any moved in staying[..done] {
          moved.position == at and moved.turn == @entries.value_at(at).motion.start
        }
      } else {
        @entries.value_at(at).motion.start == before.entries.value_at(at).motion.start
      }
    }

    @entries.value_at(in_range(waiter.position, @entries.size)).motion.start = waiter.turn
  }
}

// Returns the items that are waiting for a turn to leave, or else to enter, in drawing order.
fn Stage.line(
  self,
  previous: [Previous],
  now: Duration,
  is_exit: Bool,
  latest: ProofOnly<Outline<K, V>>,
) -> List<Waiter> {
  proved require @is_nested() and @is_current(now) and @is_matched_as(previous, latest)

  claim never panics
  claim stagger.is_in_drawing_order(result)
  claim result == @waiters(@entries.entry_list(), latest, now, is_exit)

  var line = List<Waiter>()
  for position, item in previous {
    invariant line == @waiters(@entries.entry_list()[..position], latest, now, is_exit)

    proof first_child_is_next(self, position, now)
    planned = @entries.value_at(in_range(position, @entries.size)).motion
    waits_for_children = planned.is_exit and @is_parent_at(position)
    if planned.is_exit == is_exit and now < planned.start and not waits_for_children {
      line.push(Waiter { position, turn: planned.start, stays: (item.row is none) == is_exit })
    }
  }

  line
}
