# The crescent sample, with wide ranges: 466,100 choices of lengths, and 31 to 1,283 rows.
swatch 19 stitches x 26 rows = 10 x 10 cm, 6.4 m
cast on 9..10008

section edge 1..20   # garter stitches at each side
section yoke 6..400  # pairs of plain rows before the lace
section bands 2..60

stitch gather uses 3 makes 9  # knit 3 together, and make 9 from them

border k edge
repeat yoke times
  row yo, *k1*, yo, center [k1], yo, *k1*, yo
  row *p1*
end

# Each band adds 8 stitches to each side, which is one more repeat.
repeat bands times
  row yo, *k1, k2tog, yo, k2, yo, ssk, k1*, yo, center [k1], yo, *k1, k2tog, yo, k2, yo, ssk, k1*, yo
  row *p1*
  row yo, k1, *k2tog, yo, nupp, k2, nupp, yo, ssk*, k1, yo, center [k1], yo, k1, *k2tog, yo, nupp, k2, nupp, yo, ssk*, k1, yo
  row *p1*
  row yo, k2, *k2, yo, ssk, k2tog, yo, k2*, k2, yo, center [k1], yo, k2, *k2, yo, ssk, k2tog, yo, k2*, k2, yo
  row *p1*
  row yo, *k1*, yo, center [k1], yo, *k1*, yo
  row *p1*
end

# The scallops are 12 stitches wide, so only some counts get past here.
row *k3tog, k1, gather, k3tog, k2tog*, center [k1], *ssk, sk2p, gather, k1, sk2p*
row *p1*
border none
row *bo1*
