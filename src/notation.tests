import ./row { tally }

const knit = Piece.stitch(Tally { uses: 1, makes: 1, loops: 1 }, :standard(:k))
const yarn_over = Piece.stitch(Tally { makes: 1, loops: 1 }, :standard(:yo))
const decrease = Piece.stitch(Tally { uses: 2, makes: 1, loops: 1 }, :standard(:k2tog))

fn row_of(text: Str) -> Row {
  var line = scan.new(text)
  read_row(edit line, Glossary { ..Glossary.standard(), sections: ["edge", "gap"] })
}

fn tally_of(text: Str, lengths: [Count]) -> Tally? {
  :across(span) = row_of(text) else panic("the row has no center")
  tally(span.head, lengths)
}

fn mistake_in(text: Str) -> Text {
  _ = row_of(text) catch Mistake(mistake) { return mistake.message }
  "none"
}

test "a row is split around its open repeat" {
  expect row_of("k gap, *yo, k2tog*, k3") == :across(Span {
    head: [:group([knit], :section(1))],
    repeat: [yarn_over, decrease],
    tail: [:group([knit], :exactly(3))],
  })
}

test "each side of the center can have an open repeat" {
  side = Span { repeat: [knit] }
  expect row_of("*k*, center [yo, k], *k*") == :centered(side, [yarn_over, knit], side)
  expect row_of("center []") == :centered(Span {}, [], Span {})
}

test "a stitch keeps its name, even if another has the same tally" {
  once = Tally { uses: 1, makes: 1, loops: 1 }
  var glossary = Glossary.standard()
  glossary.stitches["tbl"] = once
  expect glossary.piece("p") == :stitch(once, :standard(:p))
  expect glossary.piece("sl2") == :group([:stitch(once, :standard(:sl))], :exactly(2))
  expect glossary.piece("tbl") == :stitch(once, :own("tbl"))
}

test "groups and sections multiply a tally" {
  expect tally_of("[[k2tog] 2 times, yo, p gap] edge times, nupp", [3, 5])
    == Tally { uses: 28, makes: 25, loops: 31 }
  expect tally_of("k1000000", []) is not none
  expect tally_of("k1000000, yo", []) is none
}

test "each standard stitch uses, makes and takes what a knitter expects" {
  expect tally_of(each("k", "p", "sl"), []) == Tally { uses: 1, makes: 1, loops: 1 }
  expect tally_of("nupp", []) == Tally { uses: 1, makes: 1, loops: 7 }
  expect tally_of("bo", []) == Tally { uses: 1, makes: 0, loops: 1 }
  expect tally_of("kfb", []) == Tally { uses: 1, makes: 2, loops: 2 }
  expect tally_of(each("yo", "co", "m1"), []) == Tally { uses: 0, makes: 1, loops: 1 }
  expect tally_of(each("k2tog", "p2tog", "ssk", "skp"), []) == Tally { uses: 2, makes: 1, loops: 1 }
  expect tally_of(each("k3tog", "p3tog", "sk2p", "cdd"), [])
    == Tally { uses: 3, makes: 1, loops: 1 }
}

test "a border is mirrored at the far end" {
  var bordered = row_of("*k*")
  bordered.add_border([knit, :group([yarn_over, decrease], :exactly(2))])
  expect bordered == row_of("k, [yo, k2tog] 2 times, *k*, [ssk, yo] 2 times, k")
}

test "at the far end, a border's decreases lean the other way and nothing is slipped" {
  (near, far) = each(
    ("k2tog, ssk, skp", "k2tog, k2tog, ssk"),
    ("k3tog, yo, yo, sk2p, sk2p", "k3tog, k3tog, yo, yo, sk2p"),
    ("sl, sl2, sl edge", "k edge, k2, k"),
    ("p, co, bo, m1, kfb", "kfb, m1, bo, co, p"),
    ("p2tog, p3tog, cdd, nupp", "nupp, cdd, p3tog, p2tog"),
  )

  :across(border) = row_of(near) else panic("the row has no center")
  var bordered = row_of("*sl, ssk*, center [skp], *k2tog*")
  bordered.add_border(border.head)
  expect bordered == row_of("{near}, *sl, ssk*, center [skp], *k2tog*, {far}")
}

test "mistakes are named" {
  expect mistake_in("k1, purl") == "expected a stitch, but found 'purl'"
  expect mistake_in("nupp5") == "expected a stitch, but found 'nupp5'"
  expect mistake_in("k1000001") == "expected a stitch, but found 'k1000001'"
  expect mistake_in("*k1") == "expected '*', but found the end of the line"
  expect mistake_in("[k1] 2") == "expected 'times', but found the end of the line"
  expect mistake_in("[k1] wide times")
    == "expected a number or the name of a section, but found 'wide times'"
  expect mistake_in("*k1*, *p1*") == "two *…* repeats in a row need a center between them"
  expect mistake_in("center [k1], center [k1]") == "a row can have only one center"
  expect row_of("[".repeat(500)) fails TooDeep {}
}
