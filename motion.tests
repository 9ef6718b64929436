test "an entrance waits, rises steadily and then stays" {
  rise = entrance(0, 100ms, 200ms)
  times = [0ms, 100ms, 150ms, 300ms, 24h]
  expect times.map(now => Int(rise.level_at(now))) == [0, 0, 250_000, full, full]
  expect times.map(now => rise.phase_at(now))
    == [:waiting_to_enter, :entering, :entering, :shown, :shown]
}

test "an exit from halfway takes half the time" {
  fall = exit(full / 2, 100ms, 200ms)
  expect fall.end() == 200ms
  expect [0ms, 150ms, 200ms].map(now => Int(fall.level_at(now))) == [500_000, 250_000, 0]
  expect fall.phase_at(99ms) == :waiting_to_leave and fall.phase_at(100ms) == :leaving
}

test "a motion that takes no time is over as soon as it starts" {
  expect exit(full, 1s, 0s).level_at(999ms) == full
  expect exit(full, 1s, 0s).level_at(1s) == 0
  expect entrance(0, 1s, 0s).phase_at(1s) == :shown
}

test "an end that falls between two microseconds is at the later one" {
  fall = exit(full / 2, 0s, 3us)
  expect fall.end() == 2us and fall.level_at(1us) == 166_667
}

test "a motion that lasts for centuries doesn't overflow" {
  century = 24h * 36_525
  expect entrance(0, century * -100, century * 200).level_at(0s) == full / 2
}

test "a level only moves toward its goal" (motion: Motion, a: Duration, b: Duration) {
  earlier = motion.level_at(min(a, b))
  later = motion.level_at(max(a, b))
  expect if motion.is_exit { later <= earlier } else { later >= earlier }
}
