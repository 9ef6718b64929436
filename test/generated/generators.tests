// What the tests of generated histories share: random timings, and a way to see a tree's future.

import presence { Frame, Presence, Timing }
import random

pub type Tree = Presence<Int, Int>

// A motion of more than a second moves less than a millionth in each microsecond.
pub type Micros = Int where 0 <= it <= 7_000_000

// A Timing whose times are short enough for the model, so that a test can take it as a parameter.
pub data Pace {
  enter: Micros,
  exit: Micros,
  enter_stagger: Micros,
  exit_stagger: Micros,
  max_delay: Micros?,
  slide: Micros,
}

pub fn Pace.timing(self) -> Timing {
  Timing {
    enter: @enter * 1us,
    exit: @exit * 1us,
    enter_stagger: @enter_stagger * 1us,
    exit_stagger: @exit_stagger * 1us,
    max_delay: if @max_delay is some(micros) { micros * 1us } else { none },
    slide: @slide * 1us,
  }
}

// The microseconds that a random time may have.
pub type Times = below(Micros) | one_of(List<Micros>)

fn Times.pick(self, edit rng: random.Rng) -> Micros {
  match self {
    :below(limit) => rng.below(limit)
    :one_of(choices) => choices[rng.below(choices.size)]
  }
}

// If there are `max_delays`, half of the paces have one.
pub fn any_pace(
  edit rng: random.Rng,
  motions: Times,
  staggers: Times,
  max_delays: Times? = none,
  slides: Times? = none,
) -> Pace {
  Pace {
    enter: motions.pick(edit rng),
    exit: motions.pick(edit rng),
    enter_stagger: staggers.pick(edit rng),
    exit_stagger: staggers.pick(edit rng),
    max_delay: if max_delays is some(times) and rng.below(2) == 0 {
      times.pick(edit rng)
    } else {
      none
    },
    slide: if slides is some(times) { times.pick(edit rng) } else { 0 },
  }
}

// Every frame from `now` until nothing is animating, a microsecond apart.
pub fn future(take tree: Tree, now: Int) -> List<Frame<Int, Int>> {
  var frames = List<Frame<Int, Int>>()
  while frames.last()?.is_animating != false {
    expect frames.size < 1000
    frames.push(tree.advance((now + frames.size) * 1us))
  }

  frames
}
