#!/bin/sh
# A program that imports the package, as README.md's examples do, isn't warned of anything: no
# guard in the calls that it inlines, and no loop that may not end.
set -eu
package=$PWD
app=$(mktemp -d)
trap 'rm -rf "$app"' EXIT
cd "$app"

stet new . tool empty >/dev/null
stet add "$package" graphics/perspective >/dev/null
rm -f src/*.tests

# Builds README.md's nth example, and compares what it prints with standard input.
try_example() {
  awk -v n="$1" '/^```/ { inside = /stet$/ && ++count == n; next } inside' \
    "$package/README.md" >src/main.stet
  cat >expected

  stet check -v >report 2>&1 || { cat report; exit 1; }
  if grep 'warning' report; then exit 1; fi
  grep -q '^Guards .* 0 remain' report || { cat report; exit 1; }
  if grep 'left to the prover' report; then exit 1; fi

  stet run src/main.stet >printed
  diff expected printed
}

try_example 1 <<'END'
from column 1: hhhhggffedca
END

try_example 2 <<'END'
[0, 0, 0, 0, 1, 1, 2, 2, 4]
[1, 2, 2, 4]
texel 0 covers 0..4
texel 1 covers 4..6
texel 2 covers 6..8
texel 4 covers 8..9
[-2, -1, 0]
END

try_example 3 <<'END'
from column 0
[-26, -12, 20, 180]
[3, 4, 8, 24]
END

try_example 4 <<'END'
[0, 2, 6, 10, 16, 22, 32, 44, 63]
64
texel 10 covers 0..4
texel 16 covers 4..5
texel 22 covers 5..9
END

try_example 5 <<'END'
[1, 5, 13, 21, 33, 45, 65, 89, 127]
END
