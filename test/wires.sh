#!/bin/sh
# Paints thin wires out of an HD plate. Each update has to follow them, and leave fresh frames.
set -eu

# Writes a gray plate that's dark wherever this condition on x and y holds.
plate() {
  awk "function near(a, b) { return a - b >= -1 && a - b < 1 }
    BEGIN {
      print \"P5 1920 1080 255\"
      for (y = 0; y < 1080; y++) for (x = 0; x < 1920; x++) printf \"%s\", ($1) ? \"!\" : \"x\"
    }" > plate.pgm
}

cat > shot.comp <<END
size 1920x1080
frames 1-24
p = source plate.pgm
m = shift p by 0,0 moving -1,0
b = blur m by 2
END

plate 0
cp plate.pgm clean.pgm
"$PROGRAM" render shot.comp --out fresh

falling='near(y, x * 9 / 16)'
rising='near(1079 - y, x * 9 / 16)'
ring='near(sqrt((x - 960) ^ 2 + (y - 540) ^ 2), 499)'
for wire in "$falling" "$rising" "$falling || $rising" "$ring"; do
  plate "$wire"
  "$PROGRAM" render shot.comp --out frames
  cp clean.pgm plate.pgm
  "$PROGRAM" update shot.comp --out frames > listing
  percent=$(sed -n 's/^This takes .*(\([0-9]*\)\..*/\1/p' listing)
  patches=$(awk '$1 == "plate.pgm" { print NF - 1 }' listing)
  if ! { [ "$percent" -lt 15 ] && [ "$patches" -le 64 ]; }; then
    echo "painting out $wire took $percent% of a full render, in $patches patches"
    exit 1
  fi

  diff -r frames fresh
done
