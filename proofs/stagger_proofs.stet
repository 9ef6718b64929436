// Why sorting a line gives each waiter the right turn.

part of stagger

spec fn is_in_line_order(line: [Waiter]) -> Bool {
  every at in 0..line.size {
    every earlier in 0..at { line[earlier].is_ahead_of(line[at]) }
  }
}

proof fn takes_turn_at(given: [Waiter], line: [Waiter], at: Int) {
  staying = line.filter(waiter => waiter.stays)

  require is_permutation(line, given) and is_in_line_order(line) and 0 <= at < staying.size

  claim takes_turn(given, staying[at], line[at].turn)

  has_as_many_ahead(line, at)
  has_as_many_ahead(staying, at)
  prove given.count(other => other.is_ahead_of(line[at])) == at
  prove given.count(other => other.is_ahead_of(staying[at]) and other.stays) == at
  is_no_later(line, at, staying[at])
  prove given.has(line[at])
}

proof fn has_as_many_ahead(line: [Waiter], at: Int) {
  require is_in_line_order(line) and 0 <= at < line.size

  claim line.count(other => other.is_ahead_of(line[at])) == at
}

proof fn is_no_later(line: [Waiter], at: Int, waiter: Waiter) {
  require is_in_line_order(line) and 0 <= at < line.size and line.has(waiter)
  require line.count(other => other.is_ahead_of(waiter)) >= at

  claim line[at].turn <= waiter.turn
}
