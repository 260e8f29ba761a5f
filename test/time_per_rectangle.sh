#!/bin/sh
# Draws fields of 16,384 specks, and sends them through every kind of step and edit. A run gets 2 s
# of processor time, and 1 s more for each 200,000 rectangles that it lists. Any pass that compares
# each rectangle with all the others takes many times that.
set -eu

in_proportion() {
  (ulimit -t 30; "$PROGRAM" "$@" > listing && times > used) ||
    { echo "$1 failed or took over 30 s, with $ending"; exit 1; }
  awk -F '[ms ]' -v listed="$(wc -w < listing)" -v run="$1, with $ending," 'NR == 2 {
    seconds = 60 * ($1 + $4) + $2 + $5
    print run " took " seconds " s for " listed " rectangles"
    exit seconds > 2 + listed / 200000
  }' used
}

check_update() {
  in_proportion update s.comp --out frames
  "$PROGRAM" render s.comp --out fresh 2> /dev/null
  diff -r frames fresh
}

# Writes a speck of this width and height, whose level is this letter's.
speck() {
  printf 'P5 %s %s 255\n' "$1" "$2" > speck.pgm
  head -c $(($1 * $2)) /dev/zero | tr '\0' "$3" >> speck.pgm
}

# Takes a seed, the specks' width and height, and the steps that end the script.
check_field() {
  ending=$4
  awk -v seed="$1" 'function below(n) { seed = seed * 16807 % 2147483647; return seed % n }
    BEGIN {
      print "size 1000x1000\nframes 1-3\nt0 = source speck.pgm"
      for (i = 0; i < 14; i++) {
        print "s" i " = shift t" i " by " below(370) - 115 "," below(370) - 115
        print "t" i + 1 " = layer s" i " over t" i
      }
      print "field = shift t14 by 0,0 moving 1,3"
    }' > s.comp
  echo "$ending" | tr ';' '\n' >> s.comp
  speck "$2" "$3" a
  "$PROGRAM" render s.comp --out frames 2> /dev/null

  in_proportion plan s.comp --region "$2x$3+500+500"
  in_proportion affected s.comp t0 --patch "$2x$3+0+0"
  speck "$2" "$3" z
  check_update
  sed -i 's/moving 1,3/moving 2,-1/' s.comp
  check_update
}

check_field 1 1 1 'soft = blur field by 1'
check_field 2 1 9 'held = hold field frames 2-3'
check_field 3 9 1 'cut = mask t14 by field'
check_field 4 1 1 'haze = blur t14 by 200;out = layer field over haze'
