#!/bin/sh
# Runs the built program, $PROGRAM, on the wide searches in bench/. The checksums are of what the
# first version printed, which took every count through every row with every choice of lengths.
# The rectangle's yarn is what it takes with a knit stitch in place of each slipped one.
set -eu

bench=$(dirname "$0")/../bench
sizes='-n 10 -s 50x150 -s 70x200 -s 180x90 -s 300x120 -s 2500x400 -s 120'
for name in crescent rectangle triangle; do
  "$PROGRAM" "$bench/$name.lace" $sizes > "$name.sizes"
  "$PROGRAM" "$bench/$name.lace" > "$name.counts"
  cksum "$name.sizes" "$name.counts" >> sums
done

diff - sums <<END
1259457086 4791 crescent.sizes
1938947999 908919 crescent.counts
2629036001 5187 rectangle.sizes
3944399027 969030 rectangle.counts
1099055393 5042 triangle.sizes
1644730505 1042873 triangle.counts
END
