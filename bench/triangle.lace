# A triangle that's shaped at its edges, with no center motif: 388,800 choices of lengths, and 35 to
# 1,223 rows.
swatch 19 stitches x 26 rows = 10 x 10 cm, 6.4 m
cast on 5..10004

section edge 2..7    # garter stitches at each side
section gap 1..6     # plain stitches between the leaves
section rise 3..182  # four rows each, which add four stitches
section taper 2..61  # eight rows each, which take eight away

border k edge
repeat rise times
  row yo, *k1*, yo
  row *p1*
  row yo, k1, *yo, k2tog*, yo
  row *p1*
end

row *k2, k2tog, yo, k1, yo, ssk, k gap*, k1
row *p1*
row *k2tog, yo, nupp, k1, nupp, yo, ssk, k gap*, k1
row *p1*

repeat taper times
  row ssk, *k1*, k2tog
  row *p1*
  row ssk, k1, *yo, k2tog*, k2tog
  row *p1*
  row ssk, *k1*, k2tog
  row *p1*
  row ssk, *k2tog, yo*, k1, k2tog
  row *p1*
end

row k1, *k1, k2tog, k1*
row *p1*
border none
row *bo1*
