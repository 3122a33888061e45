#!/bin/sh
# Builds the library for C, and runs its callers. It runs in the package's folder.
set -eu

stet build --lib c firing.stet -o dist/c

# The sanitizers catch a result that's leaked, freed twice or read after it was freed.
compile() {
  cc -Wall -Wextra -Werror -fsanitize=address,undefined -iquote dist/c "hosts/c/$1.c" \
    dist/c/firing_rt.c dist/c/libfiring.a -pthread -o "dist/$1"
}

compile tests
dist/tests
