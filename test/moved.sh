#!/bin/sh
# Moves or deletes the output folder during a slow render, and updates a mended script into a new
# folder of the same name. That has to end up with just the update's frames.
set -eu

echo 'P2 2 1 255 255 255' > a.pgm
printf 'size 640x360\nframes 1-100\na = source a.pgm\nb = shift a by 9,9 moving 1,0\n' > mended.comp
"$PROGRAM" render mended.comp --out fresh

for clear in 'mv out old' 'rm -r out'; do
  rm -rf out
  { cat mended.comp; echo 'c = blur b by 1000'; } > s.comp
  "$PROGRAM" render s.comp --out out 2> err &
  slow=$!
  until [ -e out/0001.ppm ]; do kill -0 $slow; sleep 0.01; done

  # The render is paused, so that it can't add a frame while rm is emptying the folder.
  kill -STOP $slow
  sleep 0.2
  cp mended.comp s.comp
  $clear
  "$PROGRAM" update s.comp --out out > listing
  kill -CONT $slow

  code=0
  wait $slow || code=$?
  diff -rq out fresh
  test $code = 1
  test "$(cat err)" = 'pixels: the output folder "out" was moved, deleted or replaced during this run'
done
