#!/bin/sh
# Adds the package to a new program, as a user would, and releases README.md's examples with it.
# It isn't given proofs/, so with an empty cache this also fails if a proof needs a saved search.
set -eu
package=$PWD
program=$(mktemp -d)
trap 'rm -rf "$program"' EXIT
cd "$program"

stet new . tool empty > /dev/null
stet add "$package" toys/cuckoo > added.txt 2>&1 || { cat added.txt; exit 1; }
if grep -E 'unproved|may not terminate' added.txt; then exit 1; fi

example() {
  awk -v wanted="$1" '/^```/ { inside = /stet/ && ++count == wanted; next } inside' \
    "$package/README.md"
}

# The second example carries on inside the first one's main, and then the third drives its watch.
{
  example 1 | sed '$d'
  example 2
  cat <<'END'
  wear(edit watch)
}

// The wrist comes up later in a tick for which the alarm has already gone off.
fn wear(edit watch: cuckoo.Watch) {
  tick = watch.next_wake
  on_alarm(edit watch, tick)
  on_wrist_raised(edit watch, tick)
}

END
  example 3
} > src/main.stet
stet release > released.txt 2>&1 || { cat released.txt; exit 1; }
out/main > printed.txt
grep -q 'transfers' printed.txt
grep -q 'play 659 Hz' printed.txt
