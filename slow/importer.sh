#!/bin/sh
# A program that adds this package proves some of its claims again, and may need steps that the
# package's own proof doesn't. This runs README.md's examples in such a program, and proves them.
set -e
package=$(cd "$(dirname "$0")/.." && pwd)
work=$(mktemp -d)
trap 'rm -rf "$work"' EXIT

cd "$work"
stet new app tool empty > /dev/null
cd app
stet add "$package" fares/typeprint > /dev/null
rm -f src/main.tests

# Takes an example's number, and what it should print.
try_example() {
  awk -v wanted="$1" '
    /^```/ { inside = /stet/ && ++seen == wanted; next }
    inside
  ' "$package/README.md" > src/main.stet
  test "$(stet run src/main.stet)" = "$2"
  stet prove
  stet prove deps
}

try_example 1 "4caa9182382a6e62
rules[].carrier: chars(2) versus chars(3)"
try_example 2 "4caa9182382a6e62"
try_example 3 "4caa9182382a6e62
82eb578267adb432
rules[].carrier: chars(2) versus chars(3)"
try_example 4 "kept our [\"Cents\"]
4caa9182382a6e62
29366ff75142cdef"
