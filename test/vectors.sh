#!/bin/sh
# Ordinary tests run vector code a lane at a time, and the proofs trust the compiler. This runs the
# real instructions: the tests on this processor's widest vectors, and a frame on each width.
set -eu
built=$(mktemp -d)
trap 'rm -rf "$built"' EXIT

stet test --optimized

# A --dev build has no vectors. bench/frames.tests compares that code with a plain division.
stet build bench/frames.stet --dev -o "$built/scalar"
stet build bench/frames.stet -o "$built/widest"
stet build bench/frames.stet --no-avx512 -o "$built/narrower"

"$built/scalar" 2 >"$built/sum"
for program in widest narrower; do
  "$built/$program" 2 >"$built/printed"
  diff "$built/sum" "$built/printed"
done
