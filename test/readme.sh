#!/bin/sh
# Runs README.md's example as it's written, and expects just what README.md shows.
set -eu
top=$(dirname "$0")/..
cp -R "$top/demo" .
plays() { "$PROGRAM" "$@"; }

# Prints the README's block of code in that language.
block() { sed -n "/^\`\`\`$1\$/,/^\`\`\`\$/p" "$top/README.md" | sed '1d;$d'; }

# A command that goes by the clock has to be told the time, or the example would go out of date.
if block sh | grep -E 'load log|load schedule|check' | grep -v -e --now; then exit 1; fi

eval "$(block sh | sed '$d')"
code=0
eval "$(block sh | tail -n 1)" > out 2>&1 || code=$?
[ "$code" = 1 ]
block text | diff - out
