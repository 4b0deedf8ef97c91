#!/bin/sh
# Adds the package to a new program, as a user would, and releases README.md's examples with it.
# It isn't given proofs/, so with an empty cache this also fails if a proof needs a saved search.
set -eu
package=$PWD
program=$(mktemp -d)
trap 'rm -rf "$program"' EXIT
cd "$program"

stet new . tool empty > /dev/null
stet add "$package" toys/cuckoo > added.txt 2>&1 || { cat added.txt; exit 1; }
if grep -E 'unproved|may not terminate' added.txt; then exit 1; fi

example() {
  awk -v wanted="$1" '/^```/ { inside = /stet/ && ++count == wanted; next } inside' \
    "$package/README.md"
}

# The first example runs as it's shown, and prints what README.md says.
example 1 > src/main.stet
stet run src/main.stet > first.txt
awk '/^```/ { inside = /text/; next } inside' "$package/README.md" | diff - first.txt

# The second and fifth examples carry on inside the first one's main, and the others drive its watch.
{
  example 1 | sed '$d'
  example 2
  example 5
  cat <<'END'
  wear(edit watch)
  press(edit watch)

  before = watch.account()
  set_time(edit watch, face, power, time(14, 0))
  if watch.now != time(14, 0) or watch.account() != before { panic("it lost the account") }
}

// At each tick of ten seconds, a copy has its wrist raised before any alarm, after it, or both.
// Once the example's own glance is over, a new one has to wake it by the next tick.
fn wear(edit watch: cuckoo.Watch) {
  start = watch.now
  for tick in start..start + 160 {
    for (is_before, is_after) in [(true, false), (false, true), (true, true)] {
      var raised = copy watch
      if is_before { on_wrist_raised(edit raised, tick) }
      if raised.next_wake == tick { on_alarm(edit raised, tick) }
      if is_after { on_wrist_raised(edit raised, tick) }
      if tick > start + 80 and not is_before and raised.next_wake > tick + 1 { panic("it slept") }
    }

    if watch.next_wake == tick { on_alarm(edit watch, tick) }
  }
}

// The button is pressed just after the alarm for 15:01, so the hour is struck from the next tick.
fn press(edit watch: cuckoo.Watch) {
  on_alarm(edit watch, time(15, 1))
  on_button(edit watch, time(15, 1))
  on_alarm(edit watch, watch.next_wake)
}

END
  example 3
  echo
  example 4
  echo
  example 6
} > src/main.stet
stet release > released.txt 2>&1 || { cat released.txt; exit 1; }
out/main > printed.txt
grep -q 'transfers' printed.txt
grep -q 'play 659 Hz' printed.txt
grep -q '^play 659 Hz at tick 864961$' printed.txt
grep -q '^0 shows are cut on 1089315120$' printed.txt
