import ./pattern_file

const start = "cast on 1\nsection no 0\nsection one 1\nsection edge 3\nstitch tbl uses 1 makes 1\n"

fn worded(stitches: Str, near: Count = 0, far: Count = 0) -> Text {
  pattern = pattern_file.parse(start + "row {stitches}")
  [:row(_, written)] = pattern.steps else panic("it's one row")
  var text = ""
  add_text(edit text, Wording.of(written, pattern.lengths_of(0)).with_repeats((near, far)))
  text
}

test "sections and open repeats become numbers" {
  expect worded("k edge, nupp edge") == "k3, [nupp] 3 times"
  expect worded("[yo, ssk] edge times") == "[yo, ssk] 3 times"
  expect worded("*yo, k2tog*, center [k], *ssk, yo*", 2, 1200)
    == "[yo, k2tog] 2 times, center [k1], [ssk, yo] 1200 times"
}

test "what's worked 0 times or is empty is left out" {
  expect worded("k, p0, nupp no, [yo, ssk] 0 times, *p*, k") == "k2"
  expect worded("k, [p no, [yo] 0 times] 5 times, k") == "k2"
}

test "what's worked once loses its brackets" {
  expect worded("k, [k, yo, p] 1 times, *p, ssk*, nupp one", 1) == "k2, yo, p2, ssk, nupp"
  expect worded("[[yo, ssk] 2 times] one times") == "[yo, ssk] 2 times"
}

test "six stitches are added up, and show their number" {
  name = each("k", "p", "sl", "yo", "co", "bo")
  expect worded("{name}, {name}2, {name} edge") == "{name}6"
  expect worded("[{name}1, {name}2] 3 times") == "{name}9"
  expect worded("[[{name}] 2 times, nupp no] 3 times, *k2tog*") == "{name}6"
  expect worded(each(name, name + "1")) == if name == "yo" { "yo" } else { "{name}1" }
}

test "no other stitches are joined" {
  name = each("m1", "kfb", "k2tog", "p2tog", "ssk", "skp", "k3tog", "sk2p", "cdd", "nupp", "tbl")
  expect worded("k, {name}, {name}, p, sl") == "k1, {name}, {name}, p1, sl1"
  expect worded("{name}, [[{name}] 2 times] 3 times") == "{name}, [[{name}] 2 times] 3 times"
}

test "nothing is joined across a bracket that remains" {
  expect worded("k, [k, p, k] 2 times, *k, p, k*, k", 2)
    == "k1, [k1, p1, k1] 2 times, [k1, p1, k1] 2 times, k1"
}

test "the center stays, and is tidied inside" {
  expect worded("*k*, center [k, [k] 2 times], *k*", 4, 5) == "k4, center [k3], k5"
  expect worded("k, center [{each("", "k no")}], k") == "k1, center [], k1"
}
