#!/bin/sh
# Builds the library for C, and runs its C callers. It runs in the package's folder.
set -eu

stet build --lib c momentum.stet -o dist/c
for caller in tests demo; do
  cc -O2 -Wall -Wextra -Werror -Idist/c "hosts/c/$caller.c" dist/c/libmomentum.a -lm -o "dist/$caller"
done

dist/tests
dist/demo > dist/demo.txt
grep -q "With three new rows above it, it's at pixel 0\.$" dist/demo.txt
