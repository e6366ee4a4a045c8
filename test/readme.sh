#!/bin/sh
# Runs the commands in README.md's sh blocks, in order. They have to succeed, and print every line of
# its text blocks.
set -eu

project=$(dirname "$0")/..

blocks() {
  sed -n "/^\`\`\`$1\$/,/^\`\`\`\$/p" "$project/README.md" | grep -v '^```'
}

# The program has been built already.
cp -R "$project/example" .
mkdir tmp
ln -s "$PROGRAM" tmp/main
blocks sh | grep -vx 'stet build' > examples.sh
sh -e examples.sh > printed 2>&1 || { cat printed; exit 1; }

blocks text > shown
if grep -vxFf printed shown; then
  echo "README.md shows those lines, but its examples don't print them"
  exit 1
fi
