#!/bin/sh
# Adds the package to a new program, and releases that program with many types of its own. If the
# program has any claim, its release proves some of ours again for those types, which our own gate
# doesn't show.
set -eu

. "$(dirname "$0")/../test/support/new_user.sh"

# Whoever adds the package should be told of no panic, guard or endless loop.
if grep -E 'panic|guard|terminate' added.txt; then exit 1; fi

# Takes `no_claim` or `a_claim`, and what src/main.stet should print. Releases that program, with a
# claim added to it if one was asked for.
release() {
  if [ "$1" = a_claim ]; then
    cat >>src/main.stet <<END

pub fn natural(n: Int) -> Int {
  claim result >= 0

  max(n, 0)
}
END
  fi

  # A user's machine has none of our proofs in its cache.
  stet release --fresh
  test "$(out/main)" = "$2"
}

# Releases a program that makes every call.
release_with() {
  claims=$1 key_type=$2 key=$3 value_type=$4 value=$5
  cat >src/main.stet <<END
import ui/presence { Node, Presence, Timing }

pub data Task { id: Int, title: Text, weight: F64 = 0.5, tags: Map<Text, Int> = Map() }
pub data Folder { inside: List<Folder> = [] }

pub type Id = heading(Text) | cell(Int, List<u8>)

fn main() {
  var shown = Presence<$key_type, $value_type>.new(Timing { slide: 1s })
  _ = shown.update([$value], _ => $key, 0s)

  // This size is an Int that the compiler can't prove to be an Extent.
  height = 20 + Env.args().size
  _ = shown.update([$value], _ => $key, 0s, _ => height)
  _ = shown.update_tree([Node { key: $key, value: $value }], 0s)
  _ = shown.set_timing(Timing { enter: 50ms }, 0s)
  Console.print("{shown.advance(1s).items.size}")
}
END

  release "$claims" 1
}

# Releases a program that hands over just one list, of `count` values.
release_list() {
  claims=$1 declaration=$2 key_type=$3 value_type=$4 values=$5 key_of=$6 count=$7
  cat >src/main.stet <<END
import ui/presence { Presence }

$declaration

fn main() {
  values: List<$value_type> = $values
  var rows = Presence<$key_type, $value_type>.new()
  Console.print("{rows.update(values, $key_of, 0s).items.size}")
}
END

  release "$claims" "$count"
}

for kind in no_claim a_claim; do
  # There's a line for each shape of value: empty, a record, shared and recursive.
  release_with $kind Int 1 '()' '()'
  release_with $kind Int 1 Task 'Task { id: 1, title: "wash" }'
  release_with $kind Id 'Id.heading("chores")' 'Frozen<Task>' \
    'Frozen.of(Task { id: 1, title: "wash" })'
  release_with $kind Bool true Folder 'Folder {}'

  release_list $kind 'pub type Usd = Decimal(2)' Usd Usd '[1.50, 2.25]' 'price => price' 2
  release_list $kind 'pub type Usd = Decimal(3)' Usd Usd '[1.50, 2.25]' 'price => price' 2
  release_list $kind 'pub type Kg = Decimal(3)' Kg Kg '[1.50, 2.25]' 'weight => weight' 2
done

# A proof that was too near its limit has had each of these refused.
release_with a_claim '(Int, Text)' '(1, "a")' Bool true
release_list a_claim '' Bool '()' '[()]' '_ => true' 1
release_list a_claim 'pub type Id = task(Int)' Int Id '[Id.task(1)]' '_ => 0' 1

# The prover can't reason about these keys, so only a program with no claim can have them.
release_with no_claim '()' '()' Int 1
release_list no_claim 'pub type Id = task(Int)' Id Int '[1, 2]' 'n => Id.task(n)' 2
release_list no_claim 'pub type Id = only' Id Int '[1]' '_ => Id.only' 1

# A program that has one can take README.md's way round.
release_list a_claim 'pub type Id = task(Int)' Text Id '[Id.task(1), Id.task(2)]' \
  'id => "{id}"' 2
release_list a_claim 'pub type Id = only' Text Id '[Id.only]' 'id => "{id}"' 1
