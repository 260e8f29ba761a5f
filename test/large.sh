#!/bin/sh
# Renders and updates an HD shot, and then a very long one and a very deep one.
set -eu

# Writes a PPM of this width and height, filled with a repeated line of text.
picture() {
  printf 'P6\n%s %s\n255\n' "$1" "$2"
  yes "$3" | head -c $(($1 * $2 * 3))
}

mkdir shot
picture 2000 1200 'a background to pan across' > shot/plate.ppm
for frame in 1 3 5 7 9 11; do picture 400 400 "drawing $frame" > "shot/hero$frame.ppm"; done
cat > shot/hd.comp <<END
size 1920x1080
frames 1-12
plate = source plate.ppm
soft = blur plate by 40
pan = shift soft by 0,0 moving -3,-2
hero = source hero#.ppm
twos = hold hero frames 1-12 every 2
glow = blur twos by 8
cut = mask twos by glow
run = shift cut by 10,300 moving 20,1
final = layer run over pan
END

"$PROGRAM" render shot/hd.comp --out frames
cp frames/0012.ppm before.ppm
head -c 300 /dev/zero | dd of=shot/plate.ppm bs=1 seek=1000000 conv=notrunc 2> /dev/null
"$PROGRAM" update shot/hd.comp --out frames > listing
grep -q 'full render computes (0\.[1-9]%)' listing
if cmp -s frames/0012.ppm before.ppm; then echo "the edit didn't show"; exit 1; fi
"$PROGRAM" render shot/hd.comp --out fresh
diff -r frames fresh

cat > shot/long.comp <<END
size 1x1
frames 0-999999
hero = source hero1.ppm
pan = shift hero by 0,0 moving -1,0
END
test "$("$PROGRAM" render shot/long.comp | grep -c '^P3')" = 1000000

awk 'BEGIN {
  print "size 1x1\nframes 1\ns0 = source hero1.ppm"
  for (i = 1; i <= 100000; i++) print "s" i " = layer s" i - 1 " over s" i - 1
}' > shot/deep.comp
test "$("$PROGRAM" render shot/deep.comp | tail -n 1)" = '100 114 97'
"$PROGRAM" plan shot/deep.comp --step s99999 > listing
grep -q '100,000 of the 100,000 pixels' listing
test "$("$PROGRAM" render shot/deep.comp --step s99999 | tail -n 1)" = '100 114 97'

# An edit at the very bottom is followed all the way up.
"$PROGRAM" render shot/deep.comp --out deep
sed -i 's/hero1.ppm/plate.ppm/' shot/deep.comp
"$PROGRAM" update shot/deep.comp --out deep > listing
test "$(head -n 1 listing)" = 'The script has changed: s0'
test "$(tail -c 3 deep/0001.ppm)" = 'a b'
