# The Haapsalu sample, with wide ranges: 444,500 choices of lengths, and 37 to 1,297 rows.
swatch 19 stitches x 26 rows = 10 x 10 cm, 6.4 m
cast on 41..10040

section edge 1..20   # garter stitches at each side
section gap 1..25    # plain stitches between the diamonds
section frame 1..7   # plain stitches inside the edge
section body 2..128  # diamonds along the length

repeat 8 times
  row *k1*
end

border sl, k edge, p frame
repeat body times
  row *k2, k2tog, yo, k1, yo, ssk, k2, k gap*, center [k2, k2tog, yo, k1, yo, ssk, k2], *k gap, k2, k2tog, yo, k1, yo, ssk, k2*
  row *p1*
  row *k1, k2tog, yo, k1, nupp, k1, yo, ssk, k1, k gap*, k1, k2tog, yo, k1, nupp, k1, yo, ssk, k1
  row *p1*
  row *k2tog, yo, k1, nupp, k1, nupp, k1, yo, ssk, k gap*, k2tog, yo, k1, nupp, k1, nupp, k1, yo, ssk
  row *p1*
  row *k2, yo, ssk, nupp, k2tog, yo, k2, k gap*, k2, yo, ssk, nupp, k2tog, yo, k2
  row *p1*
  row *k3, yo, cdd, yo, k3, k gap*, k3, yo, cdd, yo, k3
  row *p1*
end

border none
repeat 8 times
  row *k1*
end
row *bo1*
