// These tests run the real main on a simulated machine.
import server/scenarios { CommandResult, run_command, start_command }

const spine = """
  cast on 7..9
  section edge 1..2
  border k edge
  row *k2*, yo, center [k1], yo, *k2*
  row *p3*
  """

const scarf = """
  swatch 20 stitches x 25 rows = 10 x 10 cm, 5 m
  cast on 10..200
  section left 2..3
  section body 100..110
  row co left, *k1*, co2
  repeat body times
    row k2, *yo, k2tog, nupp*, k2
    row *p1*
  end
  """

// Runs a test's commands on a machine where the file `shawl` has this pattern.
fn with_pattern(text: Str, scene: fn()) {
  scenarios.run(main, autostart: false, files: [("shawl", text)], scene)
}

fn expect_output(arguments: Str, lines: Str) {
  expect run_command(arguments) == CommandResult { stdout: lines + "\n" }
}

fn expect_refusal(arguments: Str, message: Str) {
  expect run_command(arguments) == CommandResult { exit_code: 2, stderr: "stitches: {message}\n" }
}

test "with no options, every count in the pattern's range is judged" with scenarios {
  with_pattern(
    spine,
    () => expect_output(
      "shawl",
      """
        7 with edge=1: fails at row 2 (line 5), it has 9 stitches, and repeats of 3 leave 1 over
        8 with edge=1: fails at row 1 (line 4), the motif is half a stitch off center
        9 with edge=2: fails at row 2 (line 5), it has 11 stitches, and repeats of 3 leave 1 over
        """,
    ),
  )
}

test "any other count can be asked about" with scenarios {
  with_pattern(
    spine,
    () => expect_output(
      "shawl --count 15 -c 0..1",
      """
        15 with edge=1: works, symmetrical
        0 with edge=1: fails at row 1 (line 4), no stitches are left
        1 with edge=1: fails at row 1 (line 4), it has 0 stitches before the motif and needs at least 1
        """,
    ),
  )
}

test "a section can be held to some of its lengths" with scenarios {
  with_pattern(spine, () => {
    expect_output(
      "shawl -c 15 --with edge=2",
      "15 with edge=2: fails at row 1 (line 4), it has 7 stitches before the motif, and repeats of 2 leave 1 over",
    )
    expect_refusal("shawl --with edge=2..3", "edge has to be within 1..2")
    expect_refusal("shawl --with edge=0", "edge has to be within 1..2")
    expect_refusal("shawl --with edge=1 --with edge=2", "edge has to be within 1")
    expect_refusal("shawl --with hem=2", "the pattern has no section named 'hem'")
  })
}

test "each result has its own words" with scenarios {
  (rows, result) = each(
    ("row kfb, *k1*", "6: works"),
    (
      "section a 1..3\nrow k a, *k1*",
      "6 with a=1: works, symmetrical (one of 3 choices that work)",
    ),
    ("row [yo, k4, k2tog] 1 times", "6: works, symmetrical"),
    ("row yo, k4, k2tog", "6: works"),
    ("row k5", "6: fails at row 1 (line 2), it has 6 stitches and needs 5"),
    ("row center [k1], *k1*", "6: fails at row 1 (line 2), the motif is 2.5 stitches off center"),
    ("row k1, center [k2], *k1*", "6: fails at row 1 (line 2), the motif is 1 stitch off center"),
    (
      "row *k1*, center [k8], *k1*",
      "6: fails at row 1 (line 2), the motif would reach past the edge",
    ),
    ("row *k1, yo999999*", "6: fails at row 1 (line 2), it makes more than 1,000,000 stitches"),
    (
      "row *k1*, center [], *k2*",
      "6: fails at row 1 (line 2), it has 3 stitches after the motif, and repeats of 2 leave 1 over",
    ),
  )

  with_pattern("cast on 6\n{rows}", () => expect_output("shawl", result))
}

test "the nearest sizes are listed with their yarn" with scenarios {
  with_pattern(
    scarf,
    () => expect_output(
      "shawl --size 20x84.4 -s 30.5 -n 2 -c 37",
      """
        Near 20x84.4 cm
          Width   Length  Cast on  left  body  Rows   Yarn
        20.0 cm  84.4 cm       36     2   105   211  161 m  symmetrical
        20.0 cm  84.4 cm       35     3   105   211  161 m

        Near 30.5 cm
          Width   Length  Cast on  left  body  Rows   Yarn
        30.5 cm  80.4 cm       57     2   100   201  238 m  symmetrical
        30.5 cm  81.2 cm       57     2   101   203  240 m  symmetrical

        37 with left=2 body=100: fails at row 2 (line 7), it has 41 stitches, and repeats of 3 leave 1 over
        """,
    ),
  )
}

test "a shawl that's just the swatch takes the swatch's yarn, and the cast-on's" with scenarios {
  with_pattern(
    """
      swatch 40 stitches x 40 rows = 20 x 15 cm, 50 m
      cast on 40
      repeat 20 times
        row *k1, sl*
        row *p1*
      end
      """,
    () => expect_output(
      "shawl --size 20x15",
      """
        Near 20x15 cm
          Width   Length  Cast on  Rows  Yarn
        20.0 cm  15.0 cm       40    40  52 m  symmetrical
        """,
    ),
  )
}

test "slipped stitches take yarn in a border and in a motif" with scenarios {
  with_pattern(
    """
      swatch 20 stitches x 20 rows = 10 x 8 cm, 20 m
      cast on 19..21
      section edge 1..2
      border sl edge
      repeat 10 times
        row *k1*, center [sl3], *k1*
        row *p1*
      end
      """,
    () => expect_output(
      "shawl --size 10x8",
      """
        Near 10x8 cm
          Width  Length  Cast on  edge  Rows  Yarn
         9.5 cm  8.0 cm       19     1    20  20 m  symmetrical
         9.5 cm  8.0 cm       19     2    20  20 m  symmetrical
        10.5 cm  8.0 cm       21     1    20  23 m  symmetrical
        """,
    ),
  )
}

test "a decrease that slips takes one loop, and a designer's stitch may take none" with scenarios {
  with_pattern(
    """
      swatch 10 stitches x 10 rows = 5 x 4 cm, 100 m
      cast on 10
      stitch pass uses 1 makes 1 loops 0
      row sl, pass, yo, skp, yo, sk2p, yo, nupp, pass, sl
      """,
    () => expect_output(
      "shawl --size 5",
      """
        Near 5 cm
         Width  Length  Cast on  Rows  Yarn
        5.0 cm  0.4 cm       10     1  24 m
        """,
    ),
  )
}

test "sizes that aren't symmetrical can be left out" with scenarios {
  with_pattern(
    scarf,
    () => expect_output(
      "shawl -s 20x84.4 -n 2 --symmetrical",
      """
        Near 20x84.4 cm
          Width   Length  Cast on  left  body  Rows   Yarn
        20.0 cm  84.4 cm       36     2   105   211  161 m  symmetrical
        20.0 cm  83.6 cm       36     2   104   209  159 m  symmetrical
        """,
    ),
  )
}

test "it's an error if no size works" with scenarios {
  with_pattern(scarf + "\nrow k1", () => {
    expect run_command("shawl -s 20") == CommandResult {
      exit_code: 1,
      stderr: "stitches: no size works. To see how each count fares, add --count 10..200\n",
    }
  })
}

test "sizes can't be found without a swatch" with scenarios {
  with_pattern(spine, () => expect_refusal("shawl -s 20", "--size needs a pattern with a swatch"))
}

test "a bad pattern or option is refused" with scenarios {
  with_pattern("cast on 6\nrow knit", () => {
    expect_refusal("shawl", "shawl:2: expected a stitch, but found 'knit'")
    expect_refusal("scarf", "scarf: no such file or folder")
    for count in ["9..5", "1000001", "x", "5.."] {
      result = run_command("shawl -c {count}")
      expect result.exit_code == 2 and result.stderr.contains("a range such as 90..110")
    }
  })
}

const can_have_no_rows = "shawl: it can have no rows. Some section has to start above 0, "
  + "or a row has to go outside the repeats"

test "a pattern that can have no rows is refused, whatever the options" with scenarios {
  options = each("", "--count 20", "--size 12", "--size 12 --with body=1..30")
  with_pattern(
    """
      swatch 19 stitches x 26 rows = 10 x 10 cm, 6.4 m
      cast on 20..24
      section body 0..30
      repeat body times
        row k2, *yo, k2tog, k4*, k2
        row *p1*
      end
      """,
    () => expect_refusal("shawl {options}", can_have_no_rows),
  )
}

test "a pattern is refused if an inner repeat can leave it with no rows" with scenarios {
  with_pattern(
    """
      cast on 20..24
      section bands 1..3
      section depth 0..4
      repeat bands times
        repeat depth times
          row *yo, k2tog*
        end
      end
      """,
    () => expect_refusal("shawl", can_have_no_rows),
  )
}

test "a repeat may be left out, if every choice knits some row" with scenarios {
  with_pattern(
    """
      cast on 21..22
      section hem 0..2
      section body 1..3
      repeat hem times
        row *k4*
      end
      repeat body times
        row k2, *yo, k2tog, k4*, k2
      end
      """,
    () => expect_output(
      "shawl",
      """
        21 with hem=0 body=1: fails at row 1 (line 8), it has 21 stitches, and repeats of 6 leave 5 over
        22 with hem=0 body=1: works, symmetrical (one of 3 choices that work)
        """,
    ),
  )
}

test "a reader that goes away ends the tool with 141" with scenarios {
  with_pattern(spine, () => {
    process = start_command("shawl")
    process.close_output()
    expect process.wait_for_exit(1m) == 141
  })
}
