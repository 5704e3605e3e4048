# A rectangular shawl in the Haapsalu manner: a garter frame around columns of nupp diamonds,
# with one diamond on the center line.
swatch 19 stitches x 26 rows = 10 x 10 cm, 6.4 m
cast on 41..401

section edge 3..6    # garter stitches at each side
section gap 1..5     # plain stitches between the diamonds
section body 20..50  # diamonds along the length

repeat 8 times
  row *k1*
end

border sl, k edge
repeat body times
  row *k2, k2tog, yo, k1, yo, ssk, k2, k gap*, center [k2, k2tog, yo, k1, yo, ssk, k2], *k gap, k2, k2tog, yo, k1, yo, ssk, k2*
  row *p1*
  row *k1, k2tog, yo, k1, nupp, k1, yo, ssk, k1, k gap*, k1, k2tog, yo, k1, nupp, k1, yo, ssk, k1
  row *p1*
  row *k2tog, yo, k1, nupp, k1, nupp, k1, yo, ssk, k gap*, k2tog, yo, k1, nupp, k1, nupp, k1, yo, ssk
  row *p1*
  row *k2, yo, ssk, nupp, k2tog, yo, k2, k gap*, k2, yo, ssk, nupp, k2tog, yo, k2
  row *p1*
  row *k3, yo, cdd, yo, k3, k gap*, k3, yo, cdd, yo, k3
  row *p1*
end

border none
repeat 8 times
  row *k1*
end
row *bo1*
