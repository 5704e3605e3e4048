// The patterns that the tests of several subjects use.

pub const haapsalu: [u8] = embed "../../patterns/haapsalu.lace"

pub const spine = """
  cast on 7..9
  section edge 1..2
  border k edge
  row *k2*, yo, center [k1], yo, *k2*
  row *p3*
  """

pub const eyelets = """
  swatch 10 stitches x 10 rows = 5 x 4 cm, 2 m
  cast on 8..30
  section body 2..9
  repeat body times
    row k2, *yo, k2tog, k1*, k2
    row *p1*
  end
  """
