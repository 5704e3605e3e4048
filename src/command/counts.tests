// The line that's printed for each count.
import server/scenarios
import ../main { expect_output, expect_refusal, with_pattern }
import ./shawls { spine }

test "with no options, every count in the pattern's range is judged" with scenarios {
  with_pattern(
    spine,
    () => expect_output(
      "shawl",
      """
        7 with edge=1: fails at row 2 (line 5), it has 9 stitches, and repeats of 3 leave 1 over
        8 with edge=1: fails at row 1 (line 4), the motif is half a stitch off center
        9 with edge=2: fails at row 2 (line 5), it has 11 stitches, and repeats of 3 leave 1 over
        """,
    ),
  )
}

test "any other count can be asked about" with scenarios {
  with_pattern(
    spine,
    () => expect_output(
      "shawl --count 15 -c 0..1",
      """
        15 with edge=1: works, symmetrical
        0 with edge=1: fails at row 1 (line 4), no stitches are left
        1 with edge=1: fails at row 1 (line 4), it has 0 stitches before the motif and needs at least 1
        """,
    ),
  )
}

test "a section can be held to some of its lengths" with scenarios {
  with_pattern(spine, () => {
    expect_output(
      "shawl -c 15 --with edge=2",
      "15 with edge=2: fails at row 1 (line 4), it has 7 stitches before the motif, and repeats of 2 leave 1 over",
    )
    expect_refusal("shawl --with edge=2..3", "edge has to be within 1..2")
    expect_refusal("shawl --with edge=0", "edge has to be within 1..2")
    expect_refusal("shawl --with edge=1 --with edge=2", "edge has to be within 1")
    expect_refusal("shawl --with hem=2", "the pattern has no section named 'hem'")
  })
}

test "each result has its own words" with scenarios {
  (rows, result) = each(
    ("row kfb, *k1*", "6: works"),
    (
      "section a 1..3\nrow k a, *k1*",
      "6 with a=1: works, symmetrical (one of 3 choices that work)",
    ),
    ("row [yo, k4, k2tog] 1 times", "6: works, symmetrical"),
    ("row yo, k4, k2tog", "6: works"),
    ("row k5", "6: fails at row 1 (line 2), it has 6 stitches and needs 5"),
    ("row center [k1], *k1*", "6: fails at row 1 (line 2), the motif is 2.5 stitches off center"),
    ("row k1, center [k2], *k1*", "6: fails at row 1 (line 2), the motif is 1 stitch off center"),
    (
      "row *k1*, center [k8], *k1*",
      "6: fails at row 1 (line 2), the motif would reach past the edge",
    ),
    ("row *k1, yo999999*", "6: fails at row 1 (line 2), it makes more than 1,000,000 stitches"),
    (
      "row *k1*, center [], *k2*",
      "6: fails at row 1 (line 2), it has 3 stitches after the motif, and repeats of 2 leave 1 over",
    ),
  )

  with_pattern("cast on 6\n{rows}", () => expect_output("shawl", result))
}

test "a repeat may be left out, if every choice knits some row" with scenarios {
  with_pattern(
    """
      cast on 21..22
      section hem 0..2
      section body 1..3
      repeat hem times
        row *k4*
      end
      repeat body times
        row k2, *yo, k2tog, k4*, k2
      end
      """,
    () => expect_output(
      "shawl",
      """
        21 with hem=0 body=1: fails at row 1 (line 8), it has 21 stitches, and repeats of 6 leave 5 over
        22 with hem=0 body=1: works, symmetrical (one of 3 choices that work)
        """,
    ),
  )
}

test "counts come in the order given, each with its own reason" with scenarios {
  with_pattern(
    """
      cast on 9..13
      row *k2*, yo, center [k5], yo, *k2*
      row *p1*
      """,
    () => expect_output(
      "shawl --count 9..11 --count 3 --count 0",
      """
        9: works, symmetrical
        10: fails at row 1 (line 2), the motif is half a stitch off center
        11: fails at row 1 (line 2), it has 3 stitches before the motif, and repeats of 2 leave 1 over
        3: fails at row 1 (line 2), the motif would reach past the edge
        0: fails at row 1 (line 2), no stitches are left
        """,
    ),
  )
}

// README.md warns of this.
test "a bias panel in an open repeat doesn't move a later motif off center" with scenarios {
  with_pattern(
    """
      cast on 25
      row *yo, k20, k2tog*, k3
      row *p1*
      row k12, center [k1], k12
      """,
    () => expect_output("shawl", "25: works, symmetrical"),
  )
}

test "a count that fails after bands on one side shows the choice that gets furthest"
    with scenarios {
  with_pattern(
    """
      cast on 3..8
      section a 1..6
      section b 2..5
      repeat a times
        row co3, *k1*
        row *p1*
      end
      repeat b times
        row bo2, *k1*
        row *p1*
      end
      row *k2*, center [yo, cdd, yo], *k2*
      """,
    () => expect_output(
      "shawl",
      """
        3 with a=2 b=2: works (one of 10 choices that work)
        4 with a=6 b=5: fails at row 23 (line 12), the motif is half a stitch off center
        5 with a=6 b=5: fails at row 23 (line 12), it has 9 stitches before the motif, and repeats of 2 leave 1 over
        6 with a=6 b=5: fails at row 23 (line 12), the motif is half a stitch off center
        7 with a=2 b=2: works (one of 11 choices that work)
        8 with a=6 b=5: fails at row 23 (line 12), the motif is half a stitch off center
        """,
    ),
  )
}
