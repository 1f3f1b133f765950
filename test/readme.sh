#!/usr/bin/env bash
# Runs the commands under "Drill a first hole" in README.md, and expects the replies that it shows.
# PROGRAM stands for the build, and PORT for its port.
set -eu
readme="$(dirname "$0")/../README.md"

# Prints the section's nth indented block.
block() {
  sed -n '/^## Drill a first hole/,/^## More/p' "$readme" |
    awk -v n="$1" 'BEGIN { RS = "" } /^    / && ++seen == n' |
    sed "s/^    //; s/9000/$PORT/"
}

mkdir tmp
ln -s "$PROGRAM" tmp/main
test "$(block 1 | head -n 1)" = "stet build"

exec 4< <(exec bash -c "exec $(block 1 | tail -n +2)")
server=$!
trap 'kill "$server"' EXIT
read -r -t 30 greeting <&4
test "$greeting" = "listening on 127.0.0.1:$PORT"

bash -c "$(block 2)" > replies
test -s replies
block 3 | diff - replies
