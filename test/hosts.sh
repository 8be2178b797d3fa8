#!/bin/sh
# Builds the library as firmware would, with no heap or C library, and runs its C callers.
set -eu

stet build --lib c --freestanding buoy.stet -o dist/c

# Builds the program $1, whose source is in hosts/c unless $2 names another folder.
compile() {
  cc -O2 -Wall -Wextra -Werror -Idist/c "${2:-hosts/c}/$1.c" dist/c/buoy_rt.c dist/c/libbuoy.a -o "dist/$1"
}

compile voyage
for seed in $(seq 20); do dist/voyage "$seed" >/dev/null; done

compile resends
for seed in $(seq 20); do dist/resends "$seed" >/dev/null; done

compile checks
dist/checks

compile battery
dist/battery

# Each of README.md's two programs has to print what it shows there.
block() { awk -v fence="\`\`\`$1" -v wanted="$2" '/^```/ { is_in = $0 == fence && ++seen == wanted; next } is_in' README.md; }
for number in 1 2; do
  block c "$number" >dist/example.c
  compile example dist
  dist/example >dist/printed.txt
  block text "$number" | diff - dist/printed.txt
done
