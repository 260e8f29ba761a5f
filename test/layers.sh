#!/bin/sh
# Edits one of 100 small moving layers. Each update has to be quicker than a full render, and leave
# the same frames.
set -eu

printf 'P5 320 180 255\n' > plate.pgm
yes 'a plate' | head -c 57600 >> plate.pgm
printf 'P5 6 6 255\n' > dog.pgm
yes 'DOG' | head -c 36 >> dog.pgm

# Writes a script with this layer nudged, and that one left out.
script() {
  awk -v nudged="$1" -v skipped="$2" 'BEGIN {
    print "size 320x180\nframes 1-100\ns0 = source plate.pgm"
    for (i = 1; i <= 100; i++) {
      if (i == skipped) continue
      n++
      print "dog" n " = source dog.pgm"
      printf "run%d = shift dog%d by %d,%d", n, n, i * 37 % 300 + 2 * (i == nudged), i * 23 % 170
      printf " moving %d,%d\n", i % 2 * 2 - 1, i % 3 - 1
      print "s" n " = layer run" n " over s" n - 1
    }
  }' > shot.comp
}

script 0 0
"$PROGRAM" render shot.comp --out frames

for edit in '1 0' '1 50' '1 0'; do
  script $edit
  start=$(date +%s%N)
  "$PROGRAM" update shot.comp --out frames > listing
  middle=$(date +%s%N)
  "$PROGRAM" render shot.comp --out fresh
  end=$(date +%s%N)
  echo "the update took $(((middle - start) / 1000000)) ms, and a render $(((end - middle) / 1000000))"
  test $((middle - start)) -lt $((end - middle))
  grep -q 'full render computes (0\.[01]%)' listing
  diff -r frames fresh
done
