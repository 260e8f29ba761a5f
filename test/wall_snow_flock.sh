#!/bin/sh
# Runs small jobs whose pixels are scattered over a tiled wall, falling snow and a flock of birds.
set -eu

# Runs the program within 10 s of processor time, which a busy machine doesn't use up.
quickly() {
  (ulimit -t 10; "$PROGRAM" "$@" > listing 2>&1) || { echo "$* failed or took over 10 s"; exit 1; }
}

expect_count() {
  grep -q " $1 of the .* pixels" listing || { echo "expected a count of $1 pixels"; exit 1; }
}

# Updates this shot, which has to take this many pixels and leave fresh frames.
check_update() {
  quickly update "$1.comp" --out "$1" --dry-run
  mv listing dry
  quickly update "$1.comp" --out "$1"
  cmp listing dry
  expect_count "$2"
  "$PROGRAM" render "$1.comp" --out fresh
  for file in fresh/*; do cmp "$file" "$1/${file#fresh/}"; done
  rm -r fresh "$1"
}

# Prints steps that layer t0 over itself at each of these offsets in turn.
doubled() {
  i=0
  for by in "$@"; do
    printf 's%s = shift t%s by %s\nt%s = layer s%s over t%s\n' $i $i "$by" $((i + 1)) $i $i
    i=$((i + 1))
  done
}

# Writes a gray tile with this level along its diagonal.
tile() {
  awk -v level="$1" 'BEGIN {
    print "P2 64 64 255"
    for (i = 0; i < 4096; i++) print i % 65 ? 128 : level
  }' > tile.pgm
}

cat > wall.comp <<END
size 1920x1080
frames 1-24
t0 = source tile.pgm
$(doubled 64,0 128,0 256,0 512,0 1024,0 0,64 0,128 0,256 0,512 0,1024)
pan = shift t10 by 0,0 moving -1,0
END
tile 20
"$PROGRAM" render wall.comp --out wall
tile 128
check_update wall 6,410,260
quickly affected wall.comp t0 --patch 1x1+3+3

echo 'P2 2 2 255 255 255 255 255' > flake.pgm
cat > snow.comp <<END
size 1280x720
frames 1-48
t0 = source flake.pgm
$(doubled 37,11 -23,59 101,-31 67,83 149,17 -53,127 211,43 19,-97 307,71 -79,181 401,-13 131,263)
fall = shift t12 by 0,0 moving 1,3
END
for command in plan render; do
  quickly $command snow.comp --region 1x1+600+300
  expect_count 518,526
done
"$PROGRAM" render snow.comp --frames 25-48 --region 1x1+600+300 > pixels
test "$(awk '$2 == "frame" { frame = $3 } $0 == "255 255 255" { printf "%s", frame }' pixels)" = 40,44,
quickly affected snow.comp t0 --patch 1x1+0+0
"$PROGRAM" render snow.comp --out snow
sed -i 's/moving 1,3/moving 1,4/' snow.comp
check_update snow 47,747,075

echo 'P2 4 4 255 9 9 9 9 9 9 9 9 9 9 9 9 9 9 9 9' > plate.pgm
awk 'BEGIN { print "P2 8 8 255"; for (i = 0; i < 64; i++) print 100 + int(i / 8) * 10 + i % 8 }' > bird.pgm
awk 'BEGIN {
  print "size 320x180\nframes 1-100\ns0 = source plate.pgm\nbird = source bird.pgm"
  for (i = 1; i <= 100; i++) {
    printf "b%d = shift bird by %d,%d", i, i * 37 % 300, i * 23 % 170
    printf " moving %d,%d\n", i % 2 * 2 - 1, i % 3 - 1
    print "s" i " = layer b" i " over s" i - 1
  }
}' > flock.comp
quickly affected flock.comp bird --patch 2x2+0+0
"$PROGRAM" render flock.comp --out flock
sed -i 's/frames 1-100/frames 2-100/' flock.comp
check_update flock 106,822,794
