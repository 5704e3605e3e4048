swatch 19 stitches x 26 rows = 10 x 10 cm, 6.4 m
cast on 60..140
section edge 3..4
section body 80..120

border k edge
repeat body times
  row *k2tog, yo, k4*, center [yo, cdd, yo], *k4, yo, ssk*
  row *p1*
  row *k1*, center [nupp], *k1*
  row *p1*
end
border none
row *bo1*
