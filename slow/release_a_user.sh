#!/bin/sh
# Adds the package to a new program that has types of its own, and releases that program.
# Its release proves some of our claims again for those types, which our own gate doesn't show.
set -eu

package=$(cd "$(dirname "$0")/.." && pwd)
user=$(mktemp -d)
trap 'rm -rf "$user"' EXIT
cd "$user"

stet new . tool empty >/dev/null
rm -rf src/*.tests test
cat >src/main.stet <<'END'
import ui/presence { Node, Presence }

data Task { id: Int, title: Text, weight: F64 = 0.5, tags: Map<Text, Int> = Map() }

type Id = heading(Text) | cell(Int, List<u8>)

fn main() {
  wash = Task { id: 1, title: "wash" }
  var list = Presence<Int, Task>.new()
  _ = list.update([wash], task => task.id, 0s)

  var tree = Presence<Id, Frozen<Task>>.new()
  _ = tree.update_tree([Node { key: :heading("chores"), value: Frozen.of(wash) }], 0s)

  var keys = Presence<Int, ()>.new()
  _ = keys.update_tree([Node { key: 1, value: () }], 0s)

  sizes = [list.advance(1s).items.size, tree.advance(1s).items.size, keys.advance(1s).items.size]
  Console.print("{sizes}")
}
END

stet add "$package" ui/presence >added.txt 2>&1 || { cat added.txt; exit 1; }

# Whoever adds the package should be told of no panic, guard or endless loop.
if grep -E 'panic|guard|terminate' added.txt; then exit 1; fi

stet release
test "$(out/main)" = "[1, 1, 1]"
