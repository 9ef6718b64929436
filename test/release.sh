#!/bin/sh
# A program with no claim of its own mustn't have to prove any of ours. It would prove them for its
# own types, and whether that search succeeds depends on a type's shape, and even on its name.
set -eu

. "$(dirname "$0")/support/new_user.sh"

# This makes every call.
cat >src/main.stet <<END
import ui/presence { Node, Presence, Timing }

pub data Task { id: Int }

fn main() {
  var rows = Presence<Int, Task>.new()
  _ = rows.update([Task { id: 1 }], task => task.id, 0s)
  _ = rows.update_tree([Node { key: 1, value: Task { id: 1 } }], 0s)
  _ = rows.set_timing(Timing { enter: 50ms }, 0s)
  Console.print("{rows.advance(1s).items.size}")
}
END

stet release
test "$(out/main)" = 1

if ! grep -q '^claims: .*not proved here, because they all belong to packages' out/main.report; then
  echo "The release had to prove some of our claims. Has a pub function got a proved require?"
  exit 1
fi
