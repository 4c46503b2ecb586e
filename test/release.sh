#!/bin/sh
# Releases programs that use the package, each in a new project. The package's own `stet prove`
# doesn't show whether they can say `must not panic` or `must terminate`.
set -eu
package=$PWD
scratch=$(mktemp -d)
trap 'rm -rf "$scratch"' EXIT
cd "$scratch"
stet new user tool empty > /dev/null
cd user
stet add "$package" my/framing > /dev/null

# Releases src/main.stet, and compares what it prints with $1.
expect_release() {
  stet release > log 2>&1 || { cat log; exit 1; }
  printed=$(out/main)
  [ "$printed" = "$1" ] || { echo "The release printed: $printed"; exit 1; }
}

# Prints the example in README.md that has this number.
example() {
  awk -v number="$1" '
    /^```/ { fences += 1; next }
    fences == 2 * number - 1 { print }
  ' "$package/README.md"
}

for lines in 'must not panic' 'must terminate' 'must not panic\nmust terminate'; do
  example 1 | awk -v lines="$lines" '{ print } /^import/ { print "\n" lines }' > src/main.stet
  expect_release "$(printf 'hello\nworld')"
done

# Releases example $1 with the code in $3, after checking that it's what tests/$2.tests tests.
expect_tested_release() {
  case $(cat "$package/tests/$2.tests") in
    *"$(example "$1")"*) ;;
    *) echo "README.md's example $1 isn't in tests/$2.tests."; exit 1 ;;
  esac

  printf '%s\n\n' 'import my/framing { Decoder, Event, Format, Layout }' \
    'must not panic' 'must terminate' "$(example "$1")" "$3" > src/main.stet
  expect_release 1
}

expect_tested_release 2 sign_in 'fn is_valid_sign_in(_message: framing.Message) -> Bool { true }

fn main() {
  var decoder = Decoder(Format(Layout { length_size: 1 }), 0)
  Console.print("{read_chunk(edit decoder, [0]).size}")
}'

expect_tested_release 3 sign_out 'fn main() {
  var decoder = Decoder(Format(Layout { length_size: 1 }), 5), next_limit: Size? = 2
  Console.print("{read_chunk(edit decoder, edit next_limit, [0]).size}")
}'

# A release judges each call whatever it's passed, so making them all covers every user's program.
every_call=$package/tests/user/every_call.stet
for name in $(sed -n 's/^pub \(inline \)\?fn \([A-Za-z]*\.\)\?\([a-z_0-9]*\).*/\3/p' \
  $(grep -l '^part of framing\|^pub module' "$package"/*.stet)); do
  [ "$name" = new ] || grep -q "$name(" "$every_call" || { echo "Nothing calls $name."; exit 1; }
done

sed 's|^import framing|import my/framing|' "$every_call" > src/main.stet
expect_release 'true false 2 0
5 4 2147483647
true false 2 0
5 2 268435455
true false 2 0
5 2 4294967295'
