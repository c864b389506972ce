#!/bin/sh
# Builds the library for C, and runs its C callers. It runs in the package's folder.
set -eu

stet build --lib c momentum.stet -o tmp/hosts/c
for caller in tests demo fling; do
  cc -O2 -Wall -Wextra -Werror -Itmp/hosts/c "hosts/c/$caller.c" tmp/hosts/c/libmomentum.a -lm -o "tmp/hosts/$caller"
done

tmp/hosts/tests
tmp/hosts/demo > tmp/hosts/demo.txt
grep -q "With three new rows above it, it's at pixel 0\.$" tmp/hosts/demo.txt
grep -q "Its last line ends at pixel 400 of 400\.$" tmp/hosts/demo.txt

# README.md shows fling.c, and what it prints.
readme_block() { sed -n "/^\`\`\`$1\$/,/^\`\`\`\$/p" README.md | sed '1d;$d'; }
readme_block c | diff - hosts/c/fling.c
tmp/hosts/fling > tmp/hosts/fling.txt
readme_block text | diff - tmp/hosts/fling.txt
