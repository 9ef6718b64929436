#!/bin/sh
# Adds the package to a new program, and releases that program with many types of its own. If the
# program has any claim, its release proves some of ours again for those types, which our own gate
# doesn't show.
set -eu

package=$(cd "$(dirname "$0")/.." && pwd)
user=$(mktemp -d)
trap 'rm -rf "$user"' EXIT
cd "$user"

stet new . tool empty >/dev/null
rm -rf src/*.tests test

stet add "$package" ui/presence >added.txt 2>&1 || { cat added.txt; exit 1; }

# Whoever adds the package should be told of no panic, guard or endless loop.
if grep -E 'panic|guard|terminate' added.txt; then exit 1; fi

# Releases src/main.stet with `$extra` at its end, and expects it to print this.
release() {
  echo "$extra" >>src/main.stet

  # A user's machine has none of our proofs in its cache.
  stet release --fresh
  test "$(out/main)" = "$1"
}

# Takes a key type, a key, a value type and a value, and releases a program that makes every call.
release_with() {
  cat >src/main.stet <<END
import ui/presence { Node, Presence, Timing }

pub data Task { id: Int, title: Text, weight: F64 = 0.5, tags: Map<Text, Int> = Map() }
pub data Folder { inside: List<Folder> = [] }

pub type Id = heading(Text) | cell(Int, List<u8>)

fn main() {
  var shown = Presence<$1, $3>.new(Timing { slide: 1s })
  _ = shown.update([$4], _ => $2, 0s)

  // This size is an Int that the compiler can't prove to be an Extent.
  height = 20 + Env.args().size
  _ = shown.update([$4], _ => $2, 0s, _ => height)
  _ = shown.update_tree([Node { key: $2, value: $4 }], 0s)
  _ = shown.set_timing(Timing { enter: 50ms }, 0s)
  Console.print("{shown.advance(1s).items.size}")
}
END

  release 1
}

# Takes a declaration, a key type, a value type, a list, its key function and its size, and releases
# a program that hands over just that list.
release_list() {
  cat >src/main.stet <<END
import ui/presence { Presence }

$1

fn main() {
  values: List<$3> = $4
  var rows = Presence<$2, $3>.new()
  Console.print("{rows.update(values, $5, 0s).items.size}")
}
END

  release "$6"
}

claim='pub fn natural(n: Int) -> Int {
  claim result >= 0

  max(n, 0)
}'

for extra in '' "$claim"; do
  # There's a line for each shape of value: empty, a record, shared and recursive.
  release_with Int 1 '()' '()'
  release_with Int 1 Task 'Task { id: 1, title: "wash" }'
  release_with Id 'Id.heading("chores")' 'Frozen<Task>' 'Frozen.of(Task { id: 1, title: "wash" })'
  release_with Bool true Folder 'Folder {}'

  release_list 'pub type Usd = Decimal(2)' Usd Usd '[1.50, 2.25]' 'price => price' 2
  release_list 'pub type Usd = Decimal(3)' Usd Usd '[1.50, 2.25]' 'price => price' 2
  release_list 'pub type Kg = Decimal(3)' Kg Kg '[1.50, 2.25]' 'weight => weight' 2
done

# The prover can't reason about these keys, so only a program with no claim can have them.
extra=''
release_with '()' '()' Int 1
release_list 'pub type Id = task(Int)' Id Int '[1, 2]' 'n => Id.task(n)' 2
release_list 'pub type Id = only' Id Int '[1]' '_ => Id.only' 1

# A program that has one can take README.md's way round.
extra=$claim
release_list 'pub type Id = task(Int)' Text Id '[Id.task(1), Id.task(2)]' 'id => "{id}"' 2
release_list 'pub type Id = only' Text Id '[Id.only]' 'id => "{id}"' 1
