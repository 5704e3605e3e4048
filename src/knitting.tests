import ./by_hand
import ./pattern_file
import ./random_pattern

fn knit_text(rows: Str, cast_on: Count) -> Knitting {
  knit(plan.plan(pattern_file.parse("cast on 1\n{rows}"), []), cast_on)
}

test "a triangle grows evenly" {
  triangle =
    knit_text("repeat 3 times\nrow k1, yo, *k1*, center [k1], *k1*, yo, k1\nrow *p1*\nend", 5)
  expect triangle.rows.map(worked => worked.made.stitches) == [7, 7, 9, 9, 11, 11]
  expect triangle.is_symmetrical()
  expect triangle.widest() == 11
  expect triangle.loops() == 59
}

test "the work is turned after each row" {
  // The second increase is at the same edge as the first, since its row runs the other way.
  lopsided = "row kfb, *k1*\nrow *k1*, kfb\nrow *k1*, center [k1], *k1*"
  expect knit_text(lopsided, 5).rows[2].repeats == (4, 2)
  expect not knit_text(lopsided, 5).is_symmetrical()
}

test "a motif drifts when one side gains stitches" {
  rows = "row k3, center [k1], k3, yo\nrow *p1*\nrow k3, center [k2], k3"
  expect knit_text(rows, 7) fails Failure { row: 3, line: 4, reason: :off_center(1) }
}

test "rows are numbered as they're knitted" {
  expect knit_text("repeat 9 times\nrow *k2tog*\nrow *p1*\nend", 24) fails Failure {
    row: 7,
    line: 3,
    ..,
  }
}

test "passes are only copied once the center has stopped moving" {
  knitted = knit_text("repeat 6 times\nrow *p1*\nrow bo1, *k1*, co1\nend", 6)
  expect knitted.rows.map(worked => worked.made.center) == [6, 4, 8, 2, 10, 0, 12, 0, 12, 0, 12, 0]
}

test "knitting agrees with the plain version" (seed: u32) {
  text = each(random_pattern.text(seed), random_pattern.shawl(seed))
  trace(text)
  pattern = pattern_file.parse(text)
  lengths = pattern.lengths_of(seed % pattern.choices())
  stages = plan.plan(pattern, lengths)
  for cast_on in 0..=40 {
    shawl = by_hand.knit(pattern, lengths, cast_on)
    knitting = knit(stages, cast_on) catch failure {
      expect shawl.failing_row == failure.row
      continue
    }

    expect shawl.failing_row is none
    expect knitting.rows.map(worked => Int(worked.made.stitches)) == shawl.counts
    expect knitting.is_symmetrical() == shawl.is_symmetrical
    expect knitting.loops() == shawl.loops
    if knitting.rows.last() is some(last) { expect last.made.turned().center == shawl.center }
  }
}
