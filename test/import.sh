#!/bin/sh
# A program that imports the package, as README.md's example does, isn't warned of anything: no
# guard in the calls that it inlines, and no loop that may not end.
set -eu
package=$PWD
app=$(mktemp -d)
trap 'rm -rf "$app"' EXIT
cd "$app"

stet new . tool empty >/dev/null
stet add "$package" graphics/perspective >/dev/null
rm -f src/*.tests
sed -n '/^```stet$/,/^```$/p' "$package/README.md" | grep -v '^```' >src/main.stet

stet check -v >report 2>&1 || { cat report; exit 1; }
if grep 'warning' report; then exit 1; fi
grep -q '^Guards .* 0 remain' report || { cat report; exit 1; }

stet run src/main.stet >printed
diff - printed <<'END'
[0, 0, 0, 0, 1, 1, 2, 2, 4]
[1, 2, 2, 4]
texel 0 covers 0..4
texel 1 covers 4..6
texel 2 covers 6..8
texel 4 covers 8..9
[-2, -1, 0]
END
