#!/bin/sh
# Adds the package to a new program, as a user would, and releases README.md's examples with it.
# It isn't given proofs/, so with an empty cache this also fails if a proof needs a saved search.
set -eu
package=$PWD
program=$(mktemp -d)
trap 'rm -rf "$program"' EXIT
cd "$program"

stet new . tool empty > /dev/null
stet add "$package" toys/cuckoo > added.txt 2>&1 || { cat added.txt; exit 1; }
if grep -E 'unproved|may not terminate' added.txt; then exit 1; fi

# The second example carries on inside the first one's main.
awk '/^```/ { inside = /stet/; next } inside && !/^}$/ { print } END { print "}" }' \
  "$package/README.md" > src/main.stet
stet release > released.txt 2>&1 || { cat released.txt; exit 1; }
out/main > printed.txt
grep -q 'transfers' printed.txt
grep -q 'play 659 Hz' printed.txt
