#!/bin/sh
# Builds and runs the programs in README.md.
set -e
mkdir -p tmp/readme
rm -f tmp/readme/*

# Each block of Stet goes in a file of its own. Inside this package, its name has no scope.
awk '
  /^```stet$/ { file = "tmp/readme/example" ++count ".stet"; next }
  /^```$/ { file = "" }
  file { sub(/^import vm\/fusevm/, "import fusevm"); print > file }
' README.md

# The first example's loop never ends if its step is 0. A host that copied it mustn't hang.
sed 's/:push(1), :add, :store(i)/:push(0), :add, :store(i)/' tmp/readme/example1.stet \
  > tmp/readme/endless.stet
stet build tmp/readme/endless.stet -o tmp/readme/endless
if ! timeout 10 tmp/readme/endless 2>&1 | grep -q "used up its max_jumps"; then
  echo "README.md's first example doesn't stop an endless script"
  exit 1
fi
