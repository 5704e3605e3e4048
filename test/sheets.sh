#!/bin/sh
# Has the built program, $PROGRAM, write sheets of a million rows, and compares them with ones that
# are worked out here. Each takes well under a second, and is stopped after 30.
set -eu

cat > growing.lace <<END
swatch 20 stitches x 25 rows = 10 x 10 cm, 5 m
cast on 5
border sl, k1
repeat 500000 times
  row kfb, *k1*
  row *p1*
end
END

awk 'BEGIN {
  print "Cast on 5"
  print "250002.5 x 400000.0 cm, 1000000 rows, 2500055001 m"
  for (i = 1; i <= 500000; i++) {
    print "Row " 2 * i - 1 ": sl1, k1, kfb, k" i + 1 " (" i + 5 " sts)"
    print "Row " 2 * i ": sl1, k1, p" i + 1 ", k2 (" i + 5 " sts)"
  }
}' > expected
timeout 30 "$PROGRAM" growing.lace --size 1 --write > out
cmp out expected

# Each row has half a million increases or decreases, all within one repeat.
cat > steady.lace <<END
cast on 1
repeat 500000 times
  row *[kfb] 500000 times*
  row *[k2tog] 500000 times*
end
END

timeout 30 "$PROGRAM" steady.lace --count 500000 --write > out
diff - out <<END
Cast on 500000
1000000 rows, symmetrical
Row 1: [kfb] 500000 times (1000000 sts)
Row 2: [k2tog] 500000 times (500000 sts)
Rows 3-1000000: repeat rows 1-2, 499999 more times
END
