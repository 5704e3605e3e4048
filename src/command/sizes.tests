// The tables of sizes, and their yarn.
import server/scenarios { CommandResult, run_command }
import ../main { expect_output, with_pattern }

const scarf = """
  swatch 20 stitches x 25 rows = 10 x 10 cm, 5 m
  cast on 10..200
  section left 2..3
  section body 100..110
  row co left, *k1*, co2
  repeat body times
    row k2, *yo, k2tog, nupp*, k2
    row *p1*
  end
  """

const nupp_swatch = "swatch 19 stitches x 26 rows = 10 x 10 cm, 6.4 m\ncast on 21..201\n"

test "the nearest sizes are listed with their yarn" with scenarios {
  with_pattern(
    scarf,
    () => expect_output(
      "shawl --size 20x84.4 -s 30.5 -n 2 -c 37",
      """
        Near 20x84.4 cm
          Width   Length  Cast on  left  body  Rows   Yarn
        20.0 cm  84.4 cm       36     2   105   211  161 m  symmetrical
        20.0 cm  84.4 cm       35     3   105   211  161 m

        Near 30.5 cm
          Width   Length  Cast on  left  body  Rows   Yarn
        30.5 cm  80.4 cm       57     2   100   201  238 m  symmetrical
        30.5 cm  81.2 cm       57     2   101   203  240 m  symmetrical

        37 with left=2 body=100: fails at row 2 (line 7), it has 41 stitches, and repeats of 3 leave 1 over
        """,
    ),
  )
}

test "sizes that aren't symmetrical can be left out" with scenarios {
  with_pattern(
    scarf,
    () => expect_output(
      "shawl -s 20x84.4 -n 2 --symmetrical",
      """
        Near 20x84.4 cm
          Width   Length  Cast on  left  body  Rows   Yarn
        20.0 cm  84.4 cm       36     2   105   211  161 m  symmetrical
        20.0 cm  83.6 cm       36     2   104   209  159 m  symmetrical
        """,
    ),
  )
}

test "it's an error if no size works" with scenarios {
  with_pattern(scarf + "\nrow k1", () => {
    expect run_command("shawl -s 20") == CommandResult {
      exit_code: 1,
      stderr: "stitches: no size works. To see how each count fares, add --count 10..200\n",
    }
  })
}

test "a shawl that's just the swatch takes the swatch's yarn, and the cast-on's" with scenarios {
  with_pattern(
    """
      swatch 40 stitches x 40 rows = 20 x 15 cm, 50 m
      cast on 40
      repeat 20 times
        row *k1, sl*
        row *p1*
      end
      """,
    () => expect_output(
      "shawl --size 20x15",
      """
        Near 20x15 cm
          Width   Length  Cast on  Rows  Yarn
        20.0 cm  15.0 cm       40    40  52 m  symmetrical
        """,
    ),
  )
}

test "slipped stitches take yarn in a border and in a motif" with scenarios {
  with_pattern(
    """
      swatch 20 stitches x 20 rows = 10 x 8 cm, 20 m
      cast on 19..21
      section edge 1..2
      border sl edge
      repeat 10 times
        row *k1*, center [sl3], *k1*
        row *p1*
      end
      """,
    () => expect_output(
      "shawl --size 10x8",
      """
        Near 10x8 cm
          Width  Length  Cast on  edge  Rows  Yarn
         9.5 cm  8.0 cm       19     1    20  20 m  symmetrical
         9.5 cm  8.0 cm       19     2    20  20 m  symmetrical
        10.5 cm  8.0 cm       21     1    20  23 m  symmetrical
        """,
    ),
  )
}

test "a decrease that slips takes one loop, and a designer's stitch may take none" with scenarios {
  with_pattern(
    """
      swatch 10 stitches x 10 rows = 5 x 4 cm, 100 m
      cast on 10
      stitch pass uses 1 makes 1 loops 0
      row sl, pass, yo, skp, yo, sk2p, yo, nupp, pass, sl
      """,
    () => expect_output(
      "shawl --size 5",
      """
        Near 5 cm
         Width  Length  Cast on  Rows  Yarn
        5.0 cm  0.4 cm       10     1  24 m
        """,
    ),
  )
}

test "a nupp of any size is one stitch wide, if it's written as one" with scenarios {
  with_pattern(
    nupp_swatch + "stitch nupp9 uses 1 makes 1 loops 9\nrow *k5, nupp9*, k5\nrow *p1*",
    () => expect_output(
      "shawl --size 50",
      """
        Near 50 cm
          Width  Length  Cast on  Rows  Yarn
        50.0 cm  0.8 cm       95     2   6 m  symmetrical
        46.8 cm  0.8 cm       89     2   5 m  symmetrical
        53.2 cm  0.8 cm      101     2   6 m  symmetrical
        """,
    ),
  )
}

// README.md warns of this.
test "a nupp that's written as it's knitted counts toward the width" with scenarios {
  stitches = "stitch open uses 1 makes 7\nstitch p7tog uses 7 makes 1\n"
  with_pattern(
    nupp_swatch + stitches + "row *k5, open*, k5\nrow *p5, p7tog*, p5",
    () => expect_output(
      "shawl --size 50 --nearest 1",
      """
        Near 50 cm
          Width  Length  Cast on  Rows  Yarn
        46.8 cm  0.8 cm       47     2   3 m  symmetrical
        """,
    ),
  )
}

test "of two sizes that are equally near, the shorter section comes first" with scenarios {
  with_pattern(
    """
      swatch 20 stitches x 25 rows = 10 x 10 cm, 5 m
      cast on 10..60
      section left 2..3
      section body 10..20
      row co left, *k1*, co2
      repeat body times
        row k2, *yo, k2tog, nupp*, k2
        row *p1*
      end
      """,
    () => expect_output(
      "shawl --size 20x12.4 --nearest 4 --symmetrical",
      """
        Near 20x12.4 cm
          Width   Length  Cast on  left  body  Rows  Yarn
        20.0 cm  12.4 cm       36     2    15    31  24 m  symmetrical
        20.0 cm  11.6 cm       36     2    14    29  23 m  symmetrical
        20.0 cm  13.2 cm       36     2    16    33  26 m  symmetrical
        18.5 cm  12.4 cm       33     2    15    31  22 m  symmetrical
        """,
    ),
  )
}

test "the counts are still judged if no size works" with scenarios {
  with_pattern(
    """
      swatch 20 stitches x 25 rows = 10 x 10 cm, 5 m
      cast on 10..12
      row k3, *yo, k2tog, k5*, k3
      """,
    () => {
      expect run_command("shawl --size 20 --count 12..13") == CommandResult {
        exit_code: 1,
        stdout: "12: fails at row 1 (line 3), it has 12 stitches, and repeats of 7 leave 6 over\n"
          + "13: works, symmetrical\n",
        stderr: "stitches: no size works. To see how each count fares, add --count 10..12\n",
      }
    },
  )
}
