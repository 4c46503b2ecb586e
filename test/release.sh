#!/bin/sh
# Releases programs that use the package, each in a new project. The package's own `stet prove`
# doesn't show whether they can say `must not panic` or `must terminate`.
set -eu
package=$PWD
scratch=$(mktemp -d)
trap 'rm -rf "$scratch"' EXIT
cd "$scratch"
stet new user tool empty > /dev/null
cd user
stet add "$package" my/framing > /dev/null

# Releases src/main.stet, and compares what it prints with $1.
expect_release() {
  stet release > log 2>&1 || { cat log; exit 1; }
  printed=$(out/main)
  [ "$printed" = "$1" ] || { echo "The release printed: $printed"; exit 1; }
}

# Prints README.md's first example, with $1 after its import.
first_example() {
  awk -v lines="$1" '
    /^```/ { if (is_inside) exit; is_inside = 1; next }
    is_inside { print }
    is_inside && /^import/ { print "\n" lines }
  ' "$package/README.md"
}

for lines in 'must not panic' 'must terminate' 'must not panic\nmust terminate'; do
  first_example "$lines" > src/main.stet
  expect_release "$(printf 'hello\nworld')"
done

# A release judges each call whatever it's passed, so making them all covers every user's program.
every_call=$package/tests/user/every_call.stet
for name in $(sed -n 's/^pub \(inline \)\?fn \([A-Za-z]*\.\)\?\([a-z_0-9]*\).*/\3/p' \
  $(grep -l '^part of framing\|^pub module' "$package"/*.stet)); do
  [ "$name" = new ] || grep -q "$name(" "$every_call" || { echo "Nothing calls $name."; exit 1; }
done

sed 's|^import framing|import my/framing|' "$every_call" > src/main.stet
expect_release 'true false 2 0
5 4 2147483647
true false 2 0
5 2 268435455
true false 2 0
5 2 4294967295'
