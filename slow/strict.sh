#!/bin/sh
# A program that imports the package under either `must` line on panics can index a texture by a
# clamped coordinate, with no test, claim or proof of its own. Run this from the project's top. It
# takes a few minutes the first time, since an importer proves the package's claims again.
set -eu
package=$PWD
app=$(mktemp -d)
trap 'rm -rf "$app"' EXIT
cd "$app"

stet new . tool empty >/dev/null
stet add "$package" graphics/perspective >/dev/null 2>&1
rm -f src/*.tests

begin_program() {
  : >calls
  : >expected
  cat >src/main.stet <<'END'
must only panic explicitly

import graphics/perspective { Corner, Span, View, WallCorner }

data Scene { span: Span, view: View, first: WallCorner, last: WallCorner }

pub fn fitted(span: Span) -> Span { span.clamp(0, 63) }
END
}

end_program() {
  cat >>src/main.stet <<END

fn main() {
  scene = Scene {
    span: Span.between(Corner { coordinate: 0, depth: 1 }, Corner { coordinate: 64, depth: 3 }, 9),
    view: View { width: 8, focal_length: 4, near: 1 },
    first: WallCorner { x: -5, depth: 8, coordinate: 64 },
    last: WallCorner { x: 1, depth: 8, coordinate: 0 },
  }

  var texture: [u8; 64] = [0; 64]
  for k in 0..64 { texture[k] = u8(2 * k + 1) }
$(cat calls)
}
END
}

accept() {
  stet prove -v >report 2>&1 || { grep -v ': proved\|: counted' report; exit 1; }
  if grep 'warning' report; then exit 1; fi
  stet run src/main.stet >printed
  diff expected printed
}

# Adds a function that makes its texels by $clamping, and reads them by the code that's given. It
# should return $totals from the pixels $starts.
way() {
  cat >>src/main.stet <<END

fn ${name}_$1(scene: Scene, texture: [u8; 64], from: Size) -> i128 {
  $clamping
  if from > texels.size { return 0 }
  var total: i128 = 0
  $2
  total
}
END

  call="[$starts].map(from => ${name}_$1(scene, texture, from))"
  echo "  Console.print(\"${name}_$1 {$call}\")" >>calls
  echo "${name}_$1 [$totals]" >>expected
}

five_ways() {
  way pixels 'for pixel in from..texels.size { total += texture[texels.at(pixel)] }'
  way list 'for pixel, k in texels.coordinates() { if pixel >= from { total += texture[k] } }'
  way runs 'for run in texels.runs(from) { total += u64(texture[run.coordinate]) * u64(run.size) }'
  way cursor 'for k in texels.cursor(from) { total += texture[k] }'
  way buffer 'var out = List.filled(texels.size - from, 0)
  texels.fill(edit out, from)
  for k in out { total += texture[k] }'
}

# The same readers, as other callers would write them.
every_way() {
  five_ways
  way list_by_index 'list = texels.coordinates()
  for pixel in from..list.size { total += texture[list[pixel]] }'
  way list_sliced 'for k in texels.coordinates()[from..] { total += texture[k] }'
  way runs_by_pixel 'for run in texels.runs(from) {
    for _ in 0..run.size { total += texture[run.coordinate] }
  }'
  way runs_by_hand 'var runs = texels.runs(from)
  while runs.next() is some(run) { total += u64(texture[run.coordinate]) * u64(run.size) }'
  way runs_listed 'for run in texels.runs(from).list() {
    total += u64(texture[run.coordinate]) * u64(run.size)
  }'
  way cursor_by_hand 'var cursor = texels.cursor(from)
  while cursor.next() is some(k) { total += texture[k] }'
  way cursor_listed 'for k in texels.cursor(from).list() { total += texture[k] }'
  way cursor_mapped 'for texel in texels.cursor(from).map(k => texture[k]) { total += texel }'
  way part_of_a_buffer 'var out = [0; 16]
  count = min(out.size, texels.size - from)
  texels.fill(edit out[..count], from)
  for at in 0..count { total += texture[out[at]] }'
}

begin_program

name=wall clamping='texels = scene.span.clamp(0, 63)'
starts='0, 8' totals='1, 127'
way one_pixel 'if from < texels.size { total = texture[texels.at(from)] }'
starts='0, 5' totals='399, 326'
every_way

name=twice clamping='texels = scene.span.clamp(-100, 100).clamp(10, 22)'
starts='0, 5' totals='297, 180'
every_way

name=apart clamping='texels = scene.span.clamp(100, 200).clamp(0, 63)'
starts='0, 5, 9' totals='1143, 508, 0'
every_way

name=by_a_helper clamping='texels = fitted(scene.span)'
starts='0, 5' totals='399, 326'
five_ways

name=by_size clamping='texels = scene.span.clamp(0, texture.size - 1)'
five_ways

# Its texels are 127, 85 and 43.
name=projected clamping='seen = scene.view.project(scene.first, scene.last) else return 0
  texels = seen.coordinates.clamp(0, 63)'
starts='0, 1, 2' totals='255, 128, 43'
every_way

# A texture may be a slice of any size.
cat >>src/main.stet <<'END'

fn look_up(span: Span, texels: [Int]) -> List<Int> {
  if texels.is_empty() { return [] }
  span.clamp(0, texels.size - 1).coordinates().map(coordinate => texels[coordinate])
}
END
cat >>calls <<'END'
  var twenty = [0; 20]
  for k in 0..20 { twenty[k] = 2 * k + 1 }
  Console.print("{look_up(scene.span, twenty)}")
END
echo '[1, 5, 13, 21, 33, 39, 39, 39, 39]' >>expected

end_program
accept

# The stricter line also rejects a sum that may overflow, so the totals wrap.
sed 's/must only panic explicitly/must not panic/; s/total += /total = total +% /' \
  src/main.stet >stricter
mv stricter src/main.stet
accept

# Bounds that don't fit the texture are rejected, at each index and nowhere else.
begin_program
name=too_high clamping='texels = scene.span.clamp(0, 64)'
five_ways
name=too_low clamping='texels = scene.span.clamp(-1, 63)'
five_ways
name=unclamped clamping='texels = scene.span'
five_ways
end_program

if stet prove -v >report 2>&1; then echo 'bounds that do not fit were accepted'; exit 1; fi
grep -n 'total += .*texture\[' src/main.stet | cut -d: -f1 >expected
grep "warning: unproved: Can't prove .* for \`texture\[" report | cut -d: -f2 | sort -n >rejected
diff expected rejected
grep -q '^prove: NOT READY: .* rejects 15 unproved guards' report || { cat report; exit 1; }
