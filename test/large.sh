#!/bin/sh
# Runs the built program, $PROGRAM, on the largest counts and the most rows that it allows, and
# compares its answers with ones that are worked out here by arithmetic.
set -eu

cat > wide.lace <<END
swatch 20 stitches x 25 rows = 10 x 10 cm, 5 m
cast on 0..1000000
row k3, *yo, k2tog, k5*, k3
repeat 50 times
  row yo, *k1*, center [k1], *k1*, yo
  row *p1*
end
row *k11*
END

# Each of the 50 passes adds two stitches, and the one that passes a million fails.
awk 'BEGIN {
  for (n = 0; n <= 1000000; n++) {
    if (n < 6 || (n - 6) % 7 != 0) print n ": fails at row 1"
    else if (n % 2 == 0) print n ": fails at row 2"
    else if (n + 100 > 1000000) print n ": fails at row " 2 * (int((1000000 - n) / 2) + 1)
    else if ((n + 100) % 11 != 0) print n ": fails at row 102"
    else print n ": works, symmetrical"
  }
}' > expected
"$PROGRAM" wide.lace > out
sed 's/ (line.*//' out | cmp - expected

cat > long.lace <<END
swatch 20 stitches x 25 rows = 10 x 10 cm, 5 m
cast on 1..1000
repeat 500000 times
  row kfb, *k1*
  row *p1*
end
END

# Row pair i makes 2 * (1 + i) loops, and a loop takes 1 cm.
"$PROGRAM" long.lace --size 1 --nearest 1 > out
diff - out <<END
Near 1 cm
      Width       Length  Cast on     Rows          Yarn
250000.5 cm  400000.0 cm        1  1000000  2500015001 m
END

# At the loosest gauge a stitch is 200 times as wide as the swatch's, and 250 times as tall. So a
# loop takes 2.5 m.
"$PROGRAM" long.lace --size 1 --nearest 1 --gauge 0.1x0.1 > out
diff - out <<END
Near 1 cm
        Width          Length  Cast on     Rows            Yarn
50000100.0 cm  100000000.0 cm        1  1000000  625003750003 m
END

# At the tightest, counts 1 to 4 all round to the same width.
"$PROGRAM" long.lace --size 1 --nearest 1 --gauge 1000x1000 > out
diff - out <<END
Near 1 cm
    Width      Length  Cast on     Rows          Yarn
5000.0 cm  10000.0 cm        1  1000000  2500015001 m
END
