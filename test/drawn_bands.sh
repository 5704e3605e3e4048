#!/bin/sh
# Draws shawls with long bands, and sizes and gauges for them. The built program, $PROGRAM, has to
# answer within 10 s, and just as it does when the search is narrowed to what it found. Each answer
# takes a second or so at most.
set -eu

# Writes shawl.lace, and prints options for it. An odd seed has three bands that shape one side
# before a motif, and an even one has five that shape both sides or neither.
draw() {
  awk -v seed="$1" '
    function below(n) { seed = seed * 16807 % 2147483647; return int(seed / 64) % n }
    function pick(choices, all) { return all[1 + below(split(choices, all, "|"))] }
    function line(text) { print text > "shawl.lace" }
    BEGIN {
      lopsided[1] = "co3, *k1*|co2, *k1*|*k1*, co4"
      lopsided[2] = "yo, *k1*, k2tog|ssk, *k1*, yo"
      lopsided[3] = "bo2, *k1*|bo3, *k1*|*k1*, k2tog"
      even[1] = even[4] = "ssk, *k1*, k2tog"
      even[2] = even[5] = "yo, *k1*, yo|yo, *k1*, yo|co2, *k1*, co2"
      even[3] = "*k1*|*yo, k2tog*"
      is_lopsided = seed % 2
      seed = seed * 104729 + 12345
      bands = is_lopsided ? 3 : 5
      line("swatch 19 stitches x 26 rows = 10 x 10 cm, 6.4 m")
      line("cast on " 20 + below(40) ".." 400 + below(2000))
      line("section edge 2..5")
      for (i = 1; i <= bands; i++) line("section band" i " " below(3) ".." 110 + below(60))
      line("border k edge")
      first = below(bands)
      for (i = 1; i <= bands; i++) {
        line("repeat band" i " times")
        line("row " pick(is_lopsided ? lopsided[1 + (first + i) % 3] : even[1 + (first + i) % 5]))
        line(below(6) ? "row *p1*" : "row *p1*\nrow *k1*\nrow *p1*")
        line("end")
      }
      line(is_lopsided ? "row *k1*, center [yo, cdd, yo], *k1*" : "row " pick("*k1*|*k6*"))
      line("border none\nrow *bo1*")
      print "--size " 40 + below(140) "x" 140 + below(100) "." below(10),
        "--gauge " 14 + below(12) "x" 20 + below(20)
    }'
}

run() {
  timeout 10 "$PROGRAM" shawl.lace "$@" || { echo "seed $seed: $* ended with $?" >&2; exit 1; }
}

for seed in $(seq 1 20); do
  options=$(draw "$seed")

  run > report
  run --count 97 --count 240 > alone
  grep -E '^(97|240) ' report | diff - alone

  # The first size is still the first if two of its bands are held where they are.
  run $options --write > sheet
  held=$(head -n 1 sheet | grep -oE 'band[12]=[0-9]+' | sed 's/^/--with /')
  run $options $held --write | cmp - sheet

  run $options > table
  run $options --nearest 8 | head -n 5 | diff -b - table
done
