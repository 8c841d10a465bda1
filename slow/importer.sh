#!/bin/sh
# A program that adds this package proves some of its claims again, and may need steps that the
# package's own proof doesn't. This runs README.md's example in such a program, and proves it.
set -e
package=$(cd "$(dirname "$0")/.." && pwd)
work=$(mktemp -d)
trap 'rm -rf "$work"' EXIT

cd "$work"
stet new app tool empty > /dev/null
cd app
stet add "$package" fares/typeprint > /dev/null
sed -n '/^```stet/,/^```$/p' "$package/README.md" | grep -v '```' > src/main.stet
rm -f src/main.tests

test "$(stet run src/main.stet)" = "4caa9182382a6e62
rules[].carrier: chars(2) versus chars(3)"
stet prove
stet prove deps
