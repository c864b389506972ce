#!/bin/sh
# Builds the library for C, and runs its C callers. It runs in the package's folder.
set -eu

stet build --lib c momentum.stet -o dist/c
cc -O2 -Wall -Wextra -Werror -Idist/c hosts/c/tests.c dist/c/libmomentum.a -lm -o dist/tests
dist/tests
