#!/bin/sh
# Builds the library as firmware would, with no heap or C library, and runs its C callers.
set -eu

stet build --lib c --freestanding buoy.stet -o dist/c
compile() {
  cc -O2 -Wall -Wextra -Werror -Idist/c "hosts/c/$1.c" dist/c/buoy_rt.c dist/c/libbuoy.a -o "dist/$1"
}

compile voyage
for seed in $(seq 20); do dist/voyage "$seed" >/dev/null; done

compile resends
for seed in $(seq 20); do dist/resends "$seed" >/dev/null; done

compile checks
dist/checks

compile battery
dist/battery
