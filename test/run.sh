#!/bin/sh
# Tests the output and exit codes of the built program, $PROGRAM. It runs in an empty folder.
set -eu

# Runs a command, saves what it prints in the files out and err, and checks its exit code.
expect_exit() {
  expected_code=$1
  shift
  code=0
  "$@" > out 2> err || code=$?
  if [ "$code" != "$expected_code" ]; then
    echo "$*: expected exit code $expected_code, but got $code: $(cat err)"
    exit 1
  fi
}

expect_text() {
  grep -qF -- "$2" "$1" || { echo "expected '$2' in $1, but got: $(cat "$1")"; exit 1; }
}

# The examples in README.md. The late change is made to a copy, as it is there.
cp -R "$(dirname "$0")/../demo" demo
cp -R demo copy
expect_exit 0 "$PROGRAM" render copy/shot.comp --out frames
cp demo/retake.pgm copy/bird/5.pgm
expect_exit 0 "$PROGRAM" update copy/shot.comp --out frames
expect_text out 'This takes 399 of the 80,544 pixels'
expect_exit 0 "$PROGRAM" render copy/shot.comp --out fresh
diff -r frames fresh

expect_exit 0 "$PROGRAM" render demo/shot.comp --frames 9 --region 4x2+26+12
expect_text out '156 74 107  255 255 255  255 255 255  156 74 107'

expect_exit 0 "$PROGRAM" plan demo/shot.comp --frames 9 --region 8x4+24+10
expect_text out 'drawing      5       8x4-1+0'

expect_exit 0 "$PROGRAM" affected demo/shot.comp drawing --frames 3 --patch 2x1+0+2
expect_text out 'final     4       2x1+10+12'

expect_exit 0 "$PROGRAM" render demo/shot.comp --step soft_cloud --frames 1 --out look
sed '/^soft_cloud =/q' demo/shot.comp > demo/cut.comp
expect_exit 0 "$PROGRAM" render demo/cut.comp --frames 1 --out cut
diff -r look cut

# A link can't take a source out of the script's folder, or lead a frame onto a source.
cp demo/dusk.ppm dusk.ppm
ln -sf ../demo/dusk.ppm frames/0001.ppm
expect_exit 1 "$PROGRAM" render demo/shot.comp --out frames
cmp demo/dusk.ppm dusk.ppm
ln -s demo alias
expect_exit 1 "$PROGRAM" update demo/shot.comp --out alias
expect_text err "mustn't hold a source"
mkdir demo/final
mv demo/dusk.ppm demo/final/0001.ppm
ln -s final/0001.ppm demo/dusk.ppm
expect_exit 1 "$PROGRAM" render demo/shot.comp --out demo/final
cmp demo/final/0001.ppm dusk.ppm
ln -sf ../dusk.ppm demo/dusk.ppm
expect_exit 1 "$PROGRAM" render demo/shot.comp

# Nor can a link whose target is still missing, even if it's absolute or by way of a linked folder.
mkdir -p late/c
printf 'size 1x1\nframes 1-2\na = source c/#.pgm\n' > late/s.comp
echo 'P2 1 1 255 9' > late/c/1.pgm
ln -s late linked
for target in ../out/0001.ppm "$(pwd -P)/late/out/0001.ppm"; do
  ln -sf "$target" late/c/2.pgm
  expect_exit 1 "$PROGRAM" render linked/s.comp --frames 1 --out late/out
  expect_text err "mustn't hold a source"
  test ! -e late/out
done

expect_exit 1 "$PROGRAM" plan missing
expect_text err 'no such file or folder'

expect_exit 0 "$PROGRAM" --help
expect_text out usage
