#!/bin/sh
# Builds and runs the programs in README.md. Hosts copy them, so they have to be safe as they are.
set -e
mkdir -p tmp/readme
rm -f tmp/readme/*

# Each block of Stet goes in a file of its own. Inside this package, its name has no scope.
awk '
  /^```stet$/ { file = "tmp/readme/example" ++count ".stet"; next }
  /^```$/ { file = "" }
  file { sub(/^import vm\/fusevm/, "import fusevm"); print > file }
' README.md

if grep -n '\.run(' tmp/readme/*.stet demo/main.stet | grep -v 'max_jumps: '; then
  echo "Those runs have no max_jumps"
  exit 1
fi

if ! grep -q 'tasks.isolated' tmp/readme/*.stet; then
  echo "No example limits a run's time"
  exit 1
fi

# Each program prints just what the comments on its prints say. None should take a second.
for source in $(grep -l '^fn main' tmp/readme/*.stet); do
  program=${source%.stet}
  stet build "$source" -o "$program"
  timeout 4 "$program" > "$program.out"
  sed -n 's|.*Console.print(.*)  // ||p' "$source" | diff - "$program.out"
done

# The first example's loop never ends if its step is 0. A host that copied it mustn't hang.
sed 's/:push(1), :add, :store(i)/:push(0), :add, :store(i)/' tmp/readme/example1.stet \
  > tmp/readme/endless.stet
stet build tmp/readme/endless.stet -o tmp/readme/endless
if ! timeout 10 tmp/readme/endless 2>&1 | grep -q "used up its max_jumps"; then
  echo "README.md's first example doesn't stop an endless script"
  exit 1
fi
