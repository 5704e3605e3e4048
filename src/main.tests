// These tests run the real main on a simulated machine.
import server/scenarios { CommandResult, run_command, start_command }
import ./by_hand
import ./random_pattern

const spine = """
  cast on 7..9
  section edge 1..2
  border k edge
  row *k2*, yo, center [k1], yo, *k2*
  row *p3*
  """

const scarf = """
  swatch 20 stitches x 25 rows = 10 x 10 cm, 5 m
  cast on 10..200
  section left 2..3
  section body 100..110
  row co left, *k1*, co2
  repeat body times
    row k2, *yo, k2tog, nupp*, k2
    row *p1*
  end
  """

// Runs a test's commands on a machine where the file `shawl` has this pattern.
fn with_pattern(text: Str, scene: fn()) {
  scenarios.run(main, autostart: false, files: [("shawl", text)], scene)
}

fn expect_output(arguments: Str, lines: Str) {
  expect run_command(arguments) == CommandResult { stdout: lines + "\n" }
}

fn expect_refusal(arguments: Str, message: Str) {
  expect run_command(arguments) == CommandResult { exit_code: 2, stderr: "stitches: {message}\n" }
}

test "with no options, every count in the pattern's range is judged" with scenarios {
  with_pattern(
    spine,
    () => expect_output(
      "shawl",
      """
        7 with edge=1: fails at row 2 (line 5), it has 9 stitches, and repeats of 3 leave 1 over
        8 with edge=1: fails at row 1 (line 4), the motif is half a stitch off center
        9 with edge=2: fails at row 2 (line 5), it has 11 stitches, and repeats of 3 leave 1 over
        """,
    ),
  )
}

test "any other count can be asked about" with scenarios {
  with_pattern(
    spine,
    () => expect_output(
      "shawl --count 15 -c 0..1",
      """
        15 with edge=1: works, symmetrical
        0 with edge=1: fails at row 1 (line 4), no stitches are left
        1 with edge=1: fails at row 1 (line 4), it has 0 stitches before the motif and needs at least 1
        """,
    ),
  )
}

test "a section can be held to some of its lengths" with scenarios {
  with_pattern(spine, () => {
    expect_output(
      "shawl -c 15 --with edge=2",
      "15 with edge=2: fails at row 1 (line 4), it has 7 stitches before the motif, and repeats of 2 leave 1 over",
    )
    expect_refusal("shawl --with edge=2..3", "edge has to be within 1..2")
    expect_refusal("shawl --with edge=0", "edge has to be within 1..2")
    expect_refusal("shawl --with edge=1 --with edge=2", "edge has to be within 1")
    expect_refusal("shawl --with hem=2", "the pattern has no section named 'hem'")
  })
}

test "each result has its own words" with scenarios {
  (rows, result) = each(
    ("row kfb, *k1*", "6: works"),
    (
      "section a 1..3\nrow k a, *k1*",
      "6 with a=1: works, symmetrical (one of 3 choices that work)",
    ),
    ("row [yo, k4, k2tog] 1 times", "6: works, symmetrical"),
    ("row yo, k4, k2tog", "6: works"),
    ("row k5", "6: fails at row 1 (line 2), it has 6 stitches and needs 5"),
    ("row center [k1], *k1*", "6: fails at row 1 (line 2), the motif is 2.5 stitches off center"),
    ("row k1, center [k2], *k1*", "6: fails at row 1 (line 2), the motif is 1 stitch off center"),
    (
      "row *k1*, center [k8], *k1*",
      "6: fails at row 1 (line 2), the motif would reach past the edge",
    ),
    ("row *k1, yo999999*", "6: fails at row 1 (line 2), it makes more than 1,000,000 stitches"),
    (
      "row *k1*, center [], *k2*",
      "6: fails at row 1 (line 2), it has 3 stitches after the motif, and repeats of 2 leave 1 over",
    ),
  )

  with_pattern("cast on 6\n{rows}", () => expect_output("shawl", result))
}

test "the nearest sizes are listed with their yarn" with scenarios {
  with_pattern(
    scarf,
    () => expect_output(
      "shawl --size 20x84.4 -s 30.5 -n 2 -c 37",
      """
        Near 20x84.4 cm
          Width   Length  Cast on  left  body  Rows   Yarn
        20.0 cm  84.4 cm       36     2   105   211  161 m  symmetrical
        20.0 cm  84.4 cm       35     3   105   211  161 m

        Near 30.5 cm
          Width   Length  Cast on  left  body  Rows   Yarn
        30.5 cm  80.4 cm       57     2   100   201  238 m  symmetrical
        30.5 cm  81.2 cm       57     2   101   203  240 m  symmetrical

        37 with left=2 body=100: fails at row 2 (line 7), it has 41 stitches, and repeats of 3 leave 1 over
        """,
    ),
  )
}

test "a shawl that's just the swatch takes the swatch's yarn, and the cast-on's" with scenarios {
  with_pattern(
    """
      swatch 40 stitches x 40 rows = 20 x 15 cm, 50 m
      cast on 40
      repeat 20 times
        row *k1, sl*
        row *p1*
      end
      """,
    () => expect_output(
      "shawl --size 20x15",
      """
        Near 20x15 cm
          Width   Length  Cast on  Rows  Yarn
        20.0 cm  15.0 cm       40    40  52 m  symmetrical
        """,
    ),
  )
}

test "slipped stitches take yarn in a border and in a motif" with scenarios {
  with_pattern(
    """
      swatch 20 stitches x 20 rows = 10 x 8 cm, 20 m
      cast on 19..21
      section edge 1..2
      border sl edge
      repeat 10 times
        row *k1*, center [sl3], *k1*
        row *p1*
      end
      """,
    () => expect_output(
      "shawl --size 10x8",
      """
        Near 10x8 cm
          Width  Length  Cast on  edge  Rows  Yarn
         9.5 cm  8.0 cm       19     1    20  20 m  symmetrical
         9.5 cm  8.0 cm       19     2    20  20 m  symmetrical
        10.5 cm  8.0 cm       21     1    20  23 m  symmetrical
        """,
    ),
  )
}

test "a decrease that slips takes one loop, and a designer's stitch may take none" with scenarios {
  with_pattern(
    """
      swatch 10 stitches x 10 rows = 5 x 4 cm, 100 m
      cast on 10
      stitch pass uses 1 makes 1 loops 0
      row sl, pass, yo, skp, yo, sk2p, yo, nupp, pass, sl
      """,
    () => expect_output(
      "shawl --size 5",
      """
        Near 5 cm
         Width  Length  Cast on  Rows  Yarn
        5.0 cm  0.4 cm       10     1  24 m
        """,
    ),
  )
}

const nupp_swatch = "swatch 19 stitches x 26 rows = 10 x 10 cm, 6.4 m\ncast on 21..201\n"

test "a nupp of any size is one stitch wide, if it's written as one" with scenarios {
  with_pattern(
    nupp_swatch + "stitch nupp9 uses 1 makes 1 loops 9\nrow *k5, nupp9*, k5\nrow *p1*",
    () => expect_output(
      "shawl --size 50",
      """
        Near 50 cm
          Width  Length  Cast on  Rows  Yarn
        50.0 cm  0.8 cm       95     2   6 m  symmetrical
        46.8 cm  0.8 cm       89     2   5 m  symmetrical
        53.2 cm  0.8 cm      101     2   6 m  symmetrical
        """,
    ),
  )
}

// README.md warns of this.
test "a nupp that's written as it's knitted counts toward the width" with scenarios {
  stitches = "stitch open uses 1 makes 7\nstitch p7tog uses 7 makes 1\n"
  with_pattern(
    nupp_swatch + stitches + "row *k5, open*, k5\nrow *p5, p7tog*, p5",
    () => expect_output(
      "shawl --size 50 --nearest 1",
      """
        Near 50 cm
          Width  Length  Cast on  Rows  Yarn
        46.8 cm  0.8 cm       47     2   3 m  symmetrical
        """,
    ),
  )
}

test "sizes that aren't symmetrical can be left out" with scenarios {
  with_pattern(
    scarf,
    () => expect_output(
      "shawl -s 20x84.4 -n 2 --symmetrical",
      """
        Near 20x84.4 cm
          Width   Length  Cast on  left  body  Rows   Yarn
        20.0 cm  84.4 cm       36     2   105   211  161 m  symmetrical
        20.0 cm  83.6 cm       36     2   104   209  159 m  symmetrical
        """,
    ),
  )
}

test "it's an error if no size works" with scenarios {
  with_pattern(scarf + "\nrow k1", () => {
    expect run_command("shawl -s 20") == CommandResult {
      exit_code: 1,
      stderr: "stitches: no size works. To see how each count fares, add --count 10..200\n",
    }
  })
}

test "sizes can't be found without a swatch" with scenarios {
  options = each("", "-c 8 --write")
  with_pattern(
    spine,
    () => expect_refusal("shawl -s 20 {options}", "--size needs a pattern with a swatch"),
  )
}

test "a bad pattern or option is refused" with scenarios {
  with_pattern("cast on 6\nrow knit", () => {
    expect_refusal("shawl", "shawl:2: expected a stitch, but found 'knit'")
    expect_refusal("scarf", "scarf: no such file or folder")
    for count in ["9..5", "1000001", "x", "5.."] {
      result = run_command("shawl -c {count}")
      expect result.exit_code == 2 and result.stderr.contains("a range such as 90..110")
    }
  })
}

test "a row with too many loops isn't said to have too many stitches" with scenarios {
  with_pattern(
    "cast on 999995\nrow k999994, nupp\n",
    () => expect_refusal("shawl", "shawl:2: the row can take more than 1,000,000 loops of yarn"),
  )
}

const can_have_no_rows = "shawl: it can have no rows. Some section has to start above 0, "
  + "or a row has to go outside the repeats"

test "a pattern that can have no rows is refused, whatever the options" with scenarios {
  options = each("", "--count 20", "--size 12", "--size 12 --with body=1..30")
  with_pattern(
    """
      swatch 19 stitches x 26 rows = 10 x 10 cm, 6.4 m
      cast on 20..24
      section body 0..30
      repeat body times
        row k2, *yo, k2tog, k4*, k2
        row *p1*
      end
      """,
    () => expect_refusal("shawl {options}", can_have_no_rows),
  )
}

test "a pattern is refused if an inner repeat can leave it with no rows" with scenarios {
  with_pattern(
    """
      cast on 20..24
      section bands 1..3
      section depth 0..4
      repeat bands times
        repeat depth times
          row *yo, k2tog*
        end
      end
      """,
    () => expect_refusal("shawl", can_have_no_rows),
  )
}

test "a repeat may be left out, if every choice knits some row" with scenarios {
  with_pattern(
    """
      cast on 21..22
      section hem 0..2
      section body 1..3
      repeat hem times
        row *k4*
      end
      repeat body times
        row k2, *yo, k2tog, k4*, k2
      end
      """,
    () => expect_output(
      "shawl",
      """
        21 with hem=0 body=1: fails at row 1 (line 8), it has 21 stitches, and repeats of 6 leave 5 over
        22 with hem=0 body=1: works, symmetrical (one of 3 choices that work)
        """,
    ),
  )
}

test "a sheet has a number for each section and open repeat" with scenarios {
  with_pattern(
    """
      cast on 7
      section edge 0..1
      section rise 3..5
      stitch star uses 3 makes 3 loops 4
      border k edge
      repeat rise times
        row yo, k1, *yo, k2tog*, yo, center [k1], yo, *ssk, yo*, k1, yo
        row *p1*
      end
      row [k1, k2] 2 times, *star*, [nupp edge] 2 times, [k1, p1] 0 times, k1, k2, k1
      """,
    () => expect_output(
      "shawl --count 3 --write",
      """
        Cast on 3 with edge=0 rise=4
        9 rows, symmetrical
        Row 1: yo, k1, yo, center [k1], yo, k1, yo (7 sts)
        Row 2: p7 (7 sts)
        Row 3: yo, k1, yo, k2tog, yo, center [k1], yo, ssk, yo, k1, yo (11 sts)
        Row 4: p11 (11 sts)
        Row 5: yo, k1, [yo, k2tog] 2 times, yo, center [k1], yo, [ssk, yo] 2 times, k1, yo (15 sts)
        Row 6: p15 (15 sts)
        Row 7: yo, k1, [yo, k2tog] 3 times, yo, center [k1], yo, [ssk, yo] 3 times, k1, yo (19 sts)
        Row 8: p19 (19 sts)
        Row 9: k6, [star] 3 times, k4 (19 sts)
        """,
    ),
  )
}

test "a sheet's border is mirrored at the far end" with scenarios {
  with_pattern(
    """
      swatch 20 stitches x 30 rows = 10 x 10 cm, 9 m
      cast on 42
      section edge 2
      border sl edge, [k2tog, yo] 2 times, skp, yo, yo, k3tog, p2tog, yo, p
      row *k1*
      border [sl, ssk, yo] 1 times, yo, sk2p, yo, k
      row k, *p1, sl, sl*, nupp edge, k2
      """,
    () => expect_output(
      "shawl --count 42 --write",
      """
        Cast on 42 with edge=2
        21.0 x 0.7 cm, 2 rows, 3 m, symmetrical
        Row 1: sl2, [k2tog, yo] 2 times, skp, yo2, k3tog, p2tog, yo, p1, k14, p1, yo, p2tog, sk2p, yo2, k2tog, [yo, ssk] 2 times, k2 (40 sts)
        Row 2: sl1, ssk, yo2, sk2p, yo, k2, [p1, sl2] 7 times, [nupp] 2 times, k3, yo, k3tog, yo2, k2tog, k1 (40 sts)
        """,
    ),
  )
}

test "a sheet folds repeats within repeats" with scenarios {
  with_pattern(
    """
      cast on 6
      section skip 0..1
      repeat 3 times
        repeat 2 times
          row *k1*
        end
        row *k1*
        repeat skip times
          row *p1*
        end
      end
      repeat 2 times
        row kfb, *k1*
        repeat 3 times
          row *p1*
          row *p1*
        end
      end
      row *k2tog*
      row k, k3tog
      row p2tog
      """,
    () => expect_output(
      "shawl --count 6 --write",
      """
        Cast on 6 with skip=0
        26 rows
        Row 1: k6 (6 sts)
        Row 2: repeat row 1, 1 more time
        Row 3: k6 (6 sts)
        Rows 4-9: repeat rows 1-3, 2 more times
        Row 10: kfb, k5 (7 sts)
        Row 11: p7 (7 sts)
        Row 12: p7 (7 sts)
        Rows 13-16: repeat rows 11-12, 2 more times
        Row 17: kfb, k6 (8 sts)
        Row 18: p8 (8 sts)
        Row 19: p8 (8 sts)
        Rows 20-23: repeat rows 18-19, 2 more times
        Row 24: [k2tog] 4 times (4 sts)
        Row 25: k1, k3tog (2 sts)
        Row 26: p2tog (1 st)
        """,
    ),
  )
}

test "a sheet doesn't fold passes that differ in where the center is" with scenarios {
  with_pattern(
    """
      swatch 10 stitches x 10 rows = 5 x 4 cm, 2 m
      cast on 8
      row co2, co2, *k1*
      repeat 3 times
        row *yo, k2tog*, center [], *ssk, yo*
      end
      repeat 3 times
        row *k1*, center [k, k], *p1*
        row *p1*
      end
      """,
    () => expect_output(
      "shawl --count 8 --write",
      """
        Cast on 8
        6.0 x 4.0 cm, 10 rows, 3 m
        Row 1: co4, k8 (12 sts)
        Row 2: [yo, k2tog] 2 times, center [], [ssk, yo] 4 times (12 sts)
        Row 3: [yo, k2tog] 4 times, center [], [ssk, yo] 2 times (12 sts)
        Row 4: [yo, k2tog] 2 times, center [], [ssk, yo] 4 times (12 sts)
        Row 5: k7, center [k2], p3 (12 sts)
        Row 6: p12 (12 sts)
        Rows 7-10: repeat rows 5-6, 2 more times
        """,
    ),
  )
}

const eyelets = """
  swatch 10 stitches x 10 rows = 5 x 4 cm, 2 m
  cast on 8..30
  section body 2..9
  repeat body times
    row k2, *yo, k2tog, k1*, k2
    row *p1*
  end
  """

test "a bias panel that's worked once loses its brackets, and keeps the table's mark"
    with scenarios {
  (panel, mark) = each(("[yo, k4, k2tog] 1 times", ", symmetrical"), ("yo, k4, k2tog", ""))
  with_pattern(
    "cast on 6\nrow {panel}",
    () => expect_output(
      "shawl -c 6 --write",
      "Cast on 6\n1 row{mark}\nRow 1: yo, k4, k2tog (6 sts)",
    ),
  )
}

test "each count has a sheet, in the order given" with scenarios {
  with_pattern(
    "cast on 1\nrow kfb, *k1*",
    () => expect_output(
      "shawl --write -c 3..3 -c 1 --symmetrical",
      """
        Cast on 3
        1 row
        Row 1: kfb, k2 (4 sts)

        Cast on 1
        1 row, symmetrical
        Row 1: kfb (2 sts)
        """,
    ),
  )
}

const haapsalu: [u8] = embed "../patterns/haapsalu.lace"

test "a size's sheet has the figures of the first line of its table" with scenarios {
  with_pattern(
    haapsalu.utf8_lossy(),
    () => expect_output(
      "shawl --size 50x150 --write",
      """
        Cast on 95 with edge=3 gap=4 body=37
        50.0 x 148.8 cm, 387 rows, 559 m, symmetrical
        Row 1: k95 (95 sts)
        Rows 2-8: repeat row 1, 7 more times
        Row 9: sl1, k3, [k2, k2tog, yo, k1, yo, ssk, k6] 3 times, center [k2, k2tog, yo, k1, yo, ssk, k2], [k6, k2tog, yo, k1, yo, ssk, k2] 3 times, k4 (95 sts)
        Row 10: sl1, k3, p87, k4 (95 sts)
        Row 11: sl1, k3, [k1, k2tog, yo, k1, nupp, k1, yo, ssk, k5] 6 times, k1, k2tog, yo, k1, nupp, k1, yo, ssk, k5 (95 sts)
        Row 12: sl1, k3, p87, k4 (95 sts)
        Row 13: sl1, k3, [k2tog, yo, k1, nupp, k1, nupp, k1, yo, ssk, k4] 6 times, k2tog, yo, k1, nupp, k1, nupp, k1, yo, ssk, k4 (95 sts)
        Row 14: sl1, k3, p87, k4 (95 sts)
        Row 15: sl1, k3, [k2, yo, ssk, nupp, k2tog, yo, k6] 6 times, k2, yo, ssk, nupp, k2tog, yo, k6 (95 sts)
        Row 16: sl1, k3, p87, k4 (95 sts)
        Row 17: sl1, k3, [k3, yo, cdd, yo, k7] 6 times, k3, yo, cdd, yo, k7 (95 sts)
        Row 18: sl1, k3, p87, k4 (95 sts)
        Rows 19-378: repeat rows 9-18, 36 more times
        Row 379: k95 (95 sts)
        Rows 380-386: repeat row 379, 7 more times
        Row 387: bo95 (0 sts)
        """,
    ),
  )
}

test "the sizes' sheets come before the counts'" with scenarios {
  with_pattern(
    eyelets,
    () => expect_output(
      "shawl --count 7 --size 8x7 --size 5 --with body=3..9 --nearest 2 --write",
      """
        Cast on 16 with body=9
        8.0 x 7.2 cm, 18 rows, 7 m, symmetrical
        Row 1: k2, [yo, k2tog, k1] 4 times, k2 (16 sts)
        Row 2: p16 (16 sts)
        Rows 3-18: repeat rows 1-2, 8 more times

        Cast on 10 with body=3
        5.0 x 2.4 cm, 6 rows, 2 m, symmetrical
        Row 1: k2, [yo, k2tog, k1] 2 times, k2 (10 sts)
        Row 2: p10 (10 sts)
        Rows 3-6: repeat rows 1-2, 2 more times

        Cast on 7 with body=3
        3.5 x 2.4 cm, 6 rows, 1 m, symmetrical
        Row 1: k2, yo, k2tog, k3 (7 sts)
        Row 2: p7 (7 sts)
        Rows 3-6: repeat rows 1-2, 2 more times
        """,
    ),
  )
}

const lopsided = "swatch 10 stitches x 10 rows = 5 x 4 cm, 2 m\ncast on 1..9\nrow kfb, *k1*"

test "a sheet is of a symmetrical size, if that's asked for" with scenarios {
  with_pattern(lopsided, () => {
    expect_output(
      "shawl -s 3 --write",
      "Cast on 5\n3.0 x 0.4 cm, 1 row, 1 m\nRow 1: kfb, k4 (6 sts)",
    )
    expect_output(
      "shawl -s 3 --symmetrical --write",
      "Cast on 1\n1.0 x 0.4 cm, 1 row, 1 m, symmetrical\nRow 1: kfb (2 sts)",
    )
  })
}

test "there are no sheets if no size works" with scenarios {
  no_size = "stitches: no size works. To see how each count fares, add --count 1..9\n"
  with_pattern(lopsided + "\nrow k20", () => {
    expect run_command("shawl -s 3 -c 19 --write")
      == CommandResult { exit_code: 1, stderr: no_size }
    expect run_command("shawl -c 18 -s 3 --write") == CommandResult {
      exit_code: 1,
      stderr: no_size + "18: fails at row 2 (line 4), it has 19 stitches and needs 20\n",
    }
  })
}

test "there are no sheets if any count fails" with scenarios {
  with_pattern(eyelets, () => {
    expect run_command("shawl -c 11 -c 10 -c 0 {each("", "--size 8x7")} --write") == CommandResult {
      exit_code: 1,
      stderr: "11 with body=2: fails at row 1 (line 5), it has 11 stitches, and repeats of 3 leave 1 over\n"
        + "0 with body=2: fails at row 1 (line 5), no stitches are left\n",
    }
  })
}

test "a sheet has to be of one size or count" with scenarios {
  with_pattern(eyelets, () => {
    expect_refusal("shawl --write", "--write needs a --size or a --count")
    expect_refusal(
      "shawl {each("", "--count 11")} --count 10..13 --write",
      "--write needs a single count for each --count, not 10..13",
    )
  })
}

test "sizes are chosen and measured at the knitter's own gauge" with scenarios {
  with_pattern(
    haapsalu.utf8_lossy(),
    () => expect_output(
      "shawl --size 50x150 --gauge 16x24",
      """
        Near 50x150 cm
          Width    Length  Cast on  edge  gap  body  Rows   Yarn
        49.4 cm  148.8 cm       79     4    1    34   357  523 m  symmetrical
        49.4 cm  148.8 cm       79     6    5    34   357  498 m  symmetrical
        50.6 cm  148.8 cm       81     5    1    34   357  534 m  symmetrical
        """,
    ),
  )
}

test "the swatch's own gauge changes nothing" with scenarios {
  with_pattern(
    eyelets,
    () => expect_output(
      "shawl --size 8x7 {each("", "--gauge 20x25")}",
      """
        Near 8x7 cm
         Width  Length  Cast on  body  Rows  Yarn
        8.0 cm  7.2 cm       16     9    18   7 m  symmetrical
        8.0 cm  6.4 cm       16     8    16   6 m  symmetrical
        8.0 cm  5.6 cm       16     7    14   5 m  symmetrical
        """,
    ),
  )
}

test "a gauge may have decimals, and leaves the count lines alone" with scenarios {
  with_pattern(eyelets, () => {
    expect_output(
      "shawl --size 8x7 --nearest 2 --count 13 --gauge 17.5x30.5",
      """
        Near 8x7 cm
         Width  Length  Cast on  body  Rows  Yarn
        7.4 cm  5.9 cm       13     9    18   6 m  symmetrical
        9.1 cm  5.9 cm       16     9    18   7 m  symmetrical

        13 with body=2: works, symmetrical (one of 8 choices that work)
        """,
    )
    expect run_command("shawl --gauge 17.5x30.5") == run_command("shawl")
  })
}

test "a sheet's heading is at the knitter's gauge, for a size or a count" with scenarios {
  with_pattern(
    eyelets,
    () => expect_output(
      "shawl --size 8x7 --count 7 --gauge 12.5x20 --write",
      """
        Cast on 10 with body=7
        8.0 x 7.0 cm, 14 rows, 5 m, symmetrical
        Row 1: k2, [yo, k2tog, k1] 2 times, k2 (10 sts)
        Row 2: p10 (10 sts)
        Rows 3-14: repeat rows 1-2, 6 more times

        Cast on 7 with body=2
        5.6 x 2.0 cm, 4 rows, 2 m, symmetrical
        Row 1: k2, yo, k2tog, k3 (7 sts)
        Row 2: p7 (7 sts)
        Rows 3-4: repeat rows 1-2, 1 more time
        """,
    ),
  )
}

test "taller rows take more yarn, in a table and in a sheet's heading" with scenarios {
  with_pattern(haapsalu.utf8_lossy(), () => {
    expect_output(
      "shawl --size 50x215 --gauge 19x18",
      """
        Near 50x215 cm
          Width    Length  Cast on  edge  gap  body  Rows   Yarn
        50.0 cm  215.0 cm       95     3    4    37   387  807 m  symmetrical
        50.0 cm  215.0 cm       95     6    3    37   387  807 m  symmetrical
        48.9 cm  215.0 cm       93     5    3    37   387  792 m  symmetrical
        """,
    )
    expect run_command("shawl --size 50x215 --gauge 19x18 --write").stdout.lines()[1]
      == "50.0 x 215.0 cm, 387 rows, 807 m, symmetrical"
  })
}

test "a stitch that's taller takes more yarn, whether it's wider or narrower" with scenarios {
  with_pattern(eyelets, () => {
    expect_output(
      "shawl --size 9x9 --gauge 16x12.5 --write",
      """
        Cast on 13 with body=6
        8.1 x 9.6 cm, 12 rows, 7 m, symmetrical
        Row 1: k2, [yo, k2tog, k1] 3 times, k2 (13 sts)
        Row 2: p13 (13 sts)
        Rows 3-12: repeat rows 1-2, 5 more times
        """,
    )
    expect_output(
      "shawl --size 6x7 --gauge 25x20",
      """
        Near 6x7 cm
         Width  Length  Cast on  body  Rows  Yarn
        6.4 cm  7.0 cm       16     7    14   6 m  symmetrical
        5.2 cm  7.0 cm       13     7    14   5 m  symmetrical
        6.4 cm  6.0 cm       16     6    12   6 m  symmetrical
        """,
    )
  })
}

// The swatch has 20 stitches to 10 cm, and gives 5.25 m for this.
const garter = """
  swatch 20 stitches x 20 rows = 10 x 8 cm, 20 m
  cast on 21
  repeat 4 times
    row *k1*
  end
  """

test "stitches twice as wide take twice the yarn, before it's rounded" with scenarios {
  with_pattern(
    garter,
    () => expect_output(
      "shawl --size 21 --gauge 10x40",
      """
        Near 21 cm
          Width  Length  Cast on  Rows  Yarn
        21.0 cm  1.0 cm       21     4  11 m  symmetrical
        """,
    ),
  )
}

test "a tighter gauge makes a smaller shawl, but never less yarn than the swatch gives"
    with scenarios {
  with_pattern(
    garter,
    () => expect_output(
      "shawl --size 21 --gauge 40x40",
      """
        Near 21 cm
         Width  Length  Cast on  Rows  Yarn
        5.3 cm  1.0 cm       21     4   6 m  symmetrical
        """,
    ),
  )
}

// Returns the nearest sizes to 6 x 2.5 cm, each as the words on its line. It knits every count and
// choice by hand. The gauge is in tenths, and the swatch is the one in the test below.
fn plain_sizes(pattern: Pattern, stitch_tenths: Int, row_tenths: Int) -> List<Text> {
  var found = List<((Int, Bool, Int, Int), Text)>()
  for choice in 0..pattern.choices() {
    lengths = pattern.lengths_of(choice)
    for cast_on in pattern.cast_on.low..=pattern.cast_on.high {
      shawl = by_hand.knit(pattern, lengths, cast_on)
      if shawl.failing_row is not none { continue }

      (widest, rows) = (max(cast_on, shawl.counts.max() else 0), shawl.counts.size)
      width = widest.mul_div(1000, stitch_tenths, :half_up) else panic("it's small")
      length = rows.mul_div(1000, row_tenths, :half_up) else panic("it's small")

      // A loop of the swatch takes half a meter, and 19 of its stitches or 26 rows come to 10 cm.
      wider = (shawl.loops * 190).ceil_div(2 * stitch_tenths)
      taller = (shawl.loops * 260).ceil_div(2 * row_tenths)
      yarn = max(shawl.loops.ceil_div(2), max(wider, taller))
      sections = lengths.map(each => "{each}").join(" ")
      line = "{tenths(width)} cm {tenths(length)} cm {cast_on} {sections} {rows} {yarn} m"
      distance = (width - 60).abs() + (length - 25).abs()
      mark = if shawl.is_symmetrical { " symmetrical" } else { "" }
      found.push(((distance, not shawl.is_symmetrical, cast_on, choice), line + mark))
    }
  }

  found.sorted().first_items(3).map(size => size.1)
}

fn tenths(number: Int) -> Text { "{number / 10}.{number % 10}" }

test "at any gauge, the table has the sizes that knitting by hand gives" (
  seed: u32,
  across: u16,
  along: u16,
) with scenarios {
  text = "swatch 38 stitches x 13 rows = 20 x 5 cm, 247 m\n" + random_pattern.text(seed)
  trace(text)

  // Half of the gauges are near the swatch's, and the rest may be any that's allowed.
  most = if seed % 2 == 0 { 400 } else { 10_000 }
  (stitches, rows) = (1 + across % most, 1 + along % most)
  with_pattern(text, () => {
    result = run_command("shawl --size 6x2.5 --gauge {tenths(stitches)}x{tenths(rows)}")
    wanted = plain_sizes(pattern_file.parse(text), stitches, rows)
    expect result.exit_code == if wanted.is_empty() { 1 } else { 0 }

    lines = result.stdout.lines().map(line => line.words().list().join(" "))
    expect lines[min(2, lines.size)..] == wanted
  })
}

// This goes by the figures that the knitter reads, and not by the rule for the yarn.
test "the same stitches never make a larger shawl without as much more yarn" (
  across: u16,
  along: u16,
) with scenarios {
  gauge = "{tenths(1 + across % 400)}x{tenths(1 + along % 400)}"
  with_pattern(haapsalu.utf8_lossy(), () => {
    (usual, own) =
      (heading_of("shawl -c 95 --write"), heading_of("shawl -c 95 --write --gauge {gauge}"))
    expect own.yarn >= usual.yarn

    // Each figure may have been rounded up by one.
    expect own.yarn * (usual.width + 1) >= (usual.yarn - 1) * (own.width - 1)
    expect own.yarn * (usual.length + 1) >= (usual.yarn - 1) * (own.length - 1)
  })
}

// These are in millimeters and meters.
data Heading { width: Int, length: Int, yarn: Int }

fn heading_of(arguments: Str) -> Heading {
  line = run_command(arguments).stdout.lines()[1].replace(".", "")
  [width, length, _, yarn] =
    line.words().filter_map(word => word.to_int()) else panic("a heading has four figures")
  Heading { width, length, yarn }
}

test "any other form of gauge is refused" with scenarios {
  with_pattern(eyelets, () => {
    result = run_command("shawl --size 8x7 --gauge {each("16", "0x24", "16x24.25", "-16x24")}")
    expect result.exit_code == 2 and result.stdout == ""
    expect result.stderr.contains("--gauge has to be stitches and rows to 10 cm")
  })
}

test "a gauge is refused without a swatch, whatever else is asked for" with scenarios {
  options = each("", "--count 10", "--size 5", "--write", "--count 10 --write", "--with hem=2")
  with_pattern(
    "cast on 10\nrow *k1*",
    () => expect_refusal("shawl {options} --gauge 16x24", "--gauge needs a pattern with a swatch"),
  )
}

test "a reader that goes away ends the tool with 141" with scenarios {
  with_pattern(spine, () => {
    process = start_command(each("shawl", "shawl -c 15 --write"))
    process.close_output()
    expect process.wait_for_exit(1m) == 141
  })
}
