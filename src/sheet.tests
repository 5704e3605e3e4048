import ./knitting
import ./pattern_file
import ./plan

fn expect_rows(cast_on: Count, steps: Str, expected: Str) {
  pattern = pattern_file.parse("cast on 1\n" + steps)
  knitted = knitting.knit(plan.plan(pattern, []), cast_on)
  var printed = List<u8>()
  print_lines(lines_of(pattern.steps, [], knitted), text => printed.extend(text))
  expect printed.utf8_lossy() == expected + "\n"
}

test "rows outside a repeat aren't folded, even if they look alike" {
  expect_rows(
    2,
    "row *k1*\nrow *k1*\nrepeat 1 times\nrow *k1*\nend\nrow k2tog\nrow bo",
    """
      Row 1: k2 (2 sts)
      Row 2: k2 (2 sts)
      Row 3: k2 (2 sts)
      Row 4: k2tog (1 st)
      Row 5: bo1 (0 sts)
      """,
  )
}

test "a run of passes is one line, which names the last pass that was written" {
  expect_rows(
    1200,
    "repeat 2 times\nrow *k1*\nend\nrepeat 1501 times\nrow *k1*\nrow *p1*\nend",
    """
      Row 1: k1200 (1200 sts)
      Row 2: repeat row 1, 1 more time
      Row 3: k1200 (1200 sts)
      Row 4: p1200 (1200 sts)
      Rows 5-3004: repeat rows 3-4, 1500 more times
      """,
  )
}

// Each pass moves the center by a stitch, until it stays at the edge.
test "passes with the same counts are written until their repeats are the same too" {
  expect_rows(
    4,
    "repeat 6 times\nrow *k1*, center [], *p1*\nrow bo1, *k1*, co1\nend",
    """
      Row 1: k2, center [], p2 (4 sts)
      Row 2: bo1, k3, co1 (4 sts)
      Row 3: k3, center [], p1 (4 sts)
      Row 4: bo1, k3, co1 (4 sts)
      Row 5: k4, center [] (4 sts)
      Row 6: bo1, k3, co1 (4 sts)
      Rows 7-12: repeat rows 5-6, 3 more times
      """,
  )
}

test "inner repeats are folded in each pass that's written" {
  expect_rows(
    3,
    "repeat 2 times\nrow kfb, *k1*\nrepeat 3 times\nrepeat 2 times\nrow *p1*\nend\nend\nend",
    """
      Row 1: kfb, k2 (4 sts)
      Row 2: p4 (4 sts)
      Row 3: repeat row 2, 1 more time
      Rows 4-7: repeat rows 2-3, 2 more times
      Row 8: kfb, k3 (5 sts)
      Row 9: p5 (5 sts)
      Row 10: repeat row 9, 1 more time
      Rows 11-14: repeat rows 9-10, 2 more times
      """,
  )
}

test "a repeat with no rows has no line, and takes no time" {
  expect_rows(
    3,
    "repeat 1000000 times\n".repeat(3) + "repeat 0 times\nrow k1\n" + "end\n".repeat(4) + "row k3",
    "Row 1: k3 (3 sts)",
  )
}
