#!/bin/sh
# Follows README.md's first steps in a separate program, and checks what the example prints. Code
# can compile here and not there, as it does if it imports by a path from the project's top.

set -eu
package=$PWD
work=$(mktemp -d)
trap 'rm -rf "$work"' EXIT

first_block() { awk -v fence='```'"$1" 'on && /^```$/ { exit } on; $0 == fence { on = 1 }' README.md; }
first_block stet > "$work/example.stet"
first_block text > "$work/expected.txt"

cd "$work"
stet new app tool empty
cd app
stet add "$package" net/backup_routes
cp ../example.stet src/main.stet
stet run src/main.stet > ../printed.txt
diff ../expected.txt ../printed.txt
