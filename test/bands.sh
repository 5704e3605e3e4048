#!/bin/sh
# Runs the built program, $PROGRAM, on two shawls with long bands. Each answer takes a second or
# so, and is stopped after 10. The checksum is of what a search that took a minute printed.
set -eu

cat > bias.lace <<END
swatch 19 stitches x 26 rows = 10 x 10 cm, 6.4 m
cast on 41..2000
section edge 2..6
section a 1..150
section b 1..150
section c 1..150
border k edge
repeat a times
  row co3, *k1*
  row *p1*
end
repeat b times
  row yo, *k1*, k2tog
  row *p1*
end
repeat c times
  row bo2, *k1*
  row *p1*
end
row *k1*, center [yo, cdd, yo], *k1*
border none
row *bo1*
END

timeout 10 "$PROGRAM" bias.lace > out
test "$(cksum < out)" = "1590637233 171399"

code=0
timeout 10 "$PROGRAM" bias.lace --size 60x180 --symmetrical > out 2> err || code=$?
test "$code" = 1
test ! -s out
grep -q 'no symmetrical size works' err

sed 's/41\.\.2000/41..401/' bias.lace > narrow.lace
timeout 10 "$PROGRAM" narrow.lace --size 50x150 --size 60x180 --size 70x200 > out
diff - out <<END
Near 50x150 cm
   Width    Length  Cast on  edge  a   b   c  Rows   Yarn
106.3 cm  150.0 cm      199     2  1  96  97   390  775 m
105.8 cm  149.2 cm      195     2  2  94  97   388  764 m
106.8 cm  150.0 cm      191     2  4  92  98   390  774 m

Near 60x180 cm
   Width    Length  Cast on  edge  a    b    c  Rows    Yarn
126.8 cm  180.0 cm      235     2  2  114  117   468  1104 m
126.3 cm  179.2 cm      237     2  1  115  116   466  1098 m
125.8 cm  178.5 cm      233     2  2  113  116   464  1085 m

Near 70x200 cm
   Width    Length  Cast on  edge  a    b    c  Rows    Yarn
140.5 cm  200.0 cm      261     2  2  127  130   520  1358 m
140.0 cm  199.2 cm      263     2  1  128  129   518  1351 m
139.5 cm  198.5 cm      259     2  2  126  129   516  1337 m
END

# Longer bands give no nearer sizes, and the report on them would take minutes.
sed 's/1\.\.150/1..1000/' bias.lace > long.lace
timeout 10 "$PROGRAM" long.lace --size 50x150 --size 60x180 --size 70x200 | cmp - out

# No shawl is nearly this long, so the nearest has the most length for its width.
timeout 10 "$PROGRAM" bias.lace --size 0.1x1000000 --write > out
head -n 1 out | grep -qx 'Cast on 305 with edge=2 a=1 b=149 c=150'

# No count gets through both of these rows, which a quick look at the counts can't tell.
{ grep -v bo1 bias.lace; printf 'row *k2*\nrow k1, *k2*\n'; } > misfit.lace
code=0
timeout 10 "$PROGRAM" misfit.lace --size 60x180 > out 2> err || code=$?
test "$code" = 1
grep -q 'no size works' err

cat > bands.lace <<END
swatch 19 stitches x 26 rows = 10 x 10 cm, 6.4 m
cast on 41..401
section edge 2..6
section eyelets 1..6
section a 1..120
section b 1..120
section c 1..120
section d 1..120
section e 1..120
border k edge
repeat a times
  row ssk, *k1*, k2tog
  row *p1*
end
repeat b times
  row yo, *k1*, yo
  row *p1*
end
repeat c times
  row [yo, k2tog] eyelets times, *k1*, [ssk, yo] eyelets times
  row *p1*
end
repeat d times
  row ssk, *k1*, k2tog
  row *p1*
end
repeat e times
  row yo, *k1*, yo
  row *p1*
end
border none
row *bo1*
END

timeout 10 "$PROGRAM" bands.lace --size 120x160 --size 150x180 --size 180x200 > out
diff - out <<END
Near 120x160 cm
   Width    Length  Cast on  edge  eyelets  a  b   c   d    e  Rows   Yarn
120.0 cm  159.6 cm       42     2        1  1  1  76  18  111   415  439 m  symmetrical
120.0 cm  160.4 cm       42     2        1  1  1  77  18  111   417  440 m  symmetrical
120.0 cm  159.6 cm       42     2        1  1  1  78  17  110   415  441 m  symmetrical

Near 150x180 cm
   Width    Length  Cast on  edge  eyelets  a  b    c  d    e  Rows   Yarn
150.0 cm  179.6 cm       41     2        1  1  4  107  1  120   467  658 m  symmetrical
150.0 cm  180.4 cm       41     2        1  1  4  108  1  120   469  659 m  symmetrical
150.0 cm  179.6 cm       41     2        1  1  5  105  2  120   467  663 m  symmetrical

Near 180x200 cm
   Width    Length  Cast on  edge  eyelets  a   b    c  d    e  Rows    Yarn
180.0 cm  199.6 cm       42     2        1  1  32  105  1  120   519  1046 m  symmetrical
180.0 cm  200.4 cm       42     2        1  1  32  106  1  120   521  1049 m  symmetrical
180.0 cm  199.6 cm       42     2        1  1  33  103  2  120   519  1051 m  symmetrical
END

timeout 10 "$PROGRAM" bands.lace --size 150x180 --write > out
head -n 2 out > heading
diff - heading <<END
Cast on 41 with edge=2 eyelets=1 a=1 b=4 c=107 d=1 e=120
150.0 x 179.6 cm, 467 rows, 658 m, symmetrical
END
