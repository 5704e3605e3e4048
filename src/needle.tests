import ./pattern_file

fn work(written: Str, needle: Needle) -> Worked {
  pattern = pattern_file.parse("cast on 1\nrow {written}")
  [:row(planned)] = plan.plan(pattern, []) else panic("it's one row")
  needle.work(planned)
}

fn after(written: Str, stitches: Count) -> (Int, Int) {
  made = work(written, Needle.cast_on(stitches)).made
  (made.stitches, made.center)
}

test "a repeat has to come out even" {
  lace = "k2, *yo, k2tog, nupp*, k2"
  expect work(lace, Needle.cast_on(13))
    == Worked { used: 13, made: Needle.cast_on(13), repeats: (3, 0), loops: 31 }
  expect work(lace, Needle.cast_on(4)).repeats == (0, 0)
  expect work(lace, Needle.cast_on(12)) fails :misfit(:whole_row, 12, 4, some(3))
  expect work(lace, Needle.cast_on(1)) fails :misfit(:whole_row, 1, 4, some(3))
  expect work("k5", Needle.cast_on(6)) fails :misfit(:whole_row, 6, 5, none)
  expect work("*k1*", Needle.cast_on(0)) fails :empty_needle
}

test "shaping moves the center by what's gained before it" {
  expect after("k1, yo, *k1*", 10) == (11, 12)
  expect after("*k1*, yo, k1", 10) == (11, 10)
  expect after("k1, yo, *k1*, yo, k1", 10) == (12, 12)
  expect after("k5, yo, k5", 10) == (11, 11)
  expect after("*kfb*", 5) == (10, 10)
  expect after("*yo, k5*", 15) == (18, 19)
  expect after("k8, yo, *k1*", 10) == (11, 10)
}

test "the center stays on the needle" {
  expect work("k3tog, k3tog", Needle { stitches: 6, center: 8 }).made.center == 4
  expect work("bo3, *k1*", Needle { stitches: 5, center: 3 }).made
    == Needle { stitches: 2, center: 0 }
}

test "a motif has to sit on the center" {
  spine = "*k2*, yo, center [k1], yo, *k2*"
  expect after(spine, 9) == (11, 11)
  expect work(spine, Needle { stitches: 9, center: 5 }).repeats == (1, 3)
  expect after(spine, 10) fails :off_center(1)
  expect after(spine, 7) fails :misfit(:before_center, 3, 0, some(2))
  expect work(spine, Needle { stitches: 8, center: 9 }) fails :misfit(:after_center, 3, 0, some(2))
  expect after("*k1*, center [k5], *k1*", 3) fails :no_room_for_motif
  expect after("k3, center [cdd], *k2*", 14) fails :off_center(5)
  expect after("*k2*, center [cdd], k3", 9) fails :misfit(:whole_row, 9, 6, some(2))
}

test "a row may not outgrow the limit" {
  expect after("*kfb*", 500_000) == (1_000_000, 1_000_000)
  expect after("*kfb*", 500_001) fails :too_many_stitches
}
