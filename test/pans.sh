#!/bin/sh
# Plans long HD shots in which one plate is panned several ways at once. Each pan leaves a thin strip
# of the plate for every frame, and the time mustn't blow up where those strips cross.
set -eu

# Plans a shot with this many frames and these three pans, within this many seconds.
plan_pans() {
  cat > pans.comp <<END
size 1920x1080
frames 1-$1
plate = source plate.ppm
soft = blur plate by 20
far = shift soft by 0,0 moving $2
middle = shift soft by 0,0 moving $3
near = shift plate by 0,0 moving $4
back = layer middle over far
final = layer near over back
END
  timeout "$5" "$PROGRAM" plan pans.comp --frames 1 > listing ||
    { echo "planning $1 frames of the pans $2 $3 $4 failed or took over $5 s"; exit 1; }
  grep -q '^This takes 14,636,800 of' listing
}

plan_pans 2000 -1,-1 2,-3 -3,1 30

for middle in -2,-1 2,-3 1,1 -1,2 0,1; do
  for near in -3,1 -1,-2 1,0 3,2; do plan_pans 1500 -1,-1 "$middle" "$near" 10; done
done
