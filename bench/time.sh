#!/bin/bash
# Times a built program on each shawl here: once for six sizes, and once for every count.
# Usage: bench/time.sh PROGRAM [FOLDER]. What it prints is kept in FOLDER, to compare two builds.
set -eu
program=$1
folder=${2:-tmp}
sizes='-n 10 -s 50x150 -s 70x200 -s 180x90 -s 300x120 -s 2500x400 -s 120'

mkdir -p "$folder"
for pattern in "$(dirname "$0")"/*.lace; do
  name=$(basename "$pattern" .lace)
  TIMEFORMAT="$name sizes: %3R s"
  time "$program" "$pattern" $sizes > "$folder/$name.sizes"
  TIMEFORMAT="$name counts: %3R s"
  time "$program" "$pattern" > "$folder/$name.counts"
done
