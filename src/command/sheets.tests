// The sheets that `--write` prints.
import server/scenarios { CommandResult, run_command }
import ../main { expect_output, with_pattern }
import ./shawls { eyelets, haapsalu }

const lopsided = "swatch 10 stitches x 10 rows = 5 x 4 cm, 2 m\ncast on 1..9\nrow kfb, *k1*"

test "a sheet has a number for each section and open repeat" with scenarios {
  with_pattern(
    """
      cast on 7
      section edge 0..1
      section rise 3..5
      stitch star uses 3 makes 3 loops 4
      border k edge
      repeat rise times
        row yo, k1, *yo, k2tog*, yo, center [k1], yo, *ssk, yo*, k1, yo
        row *p1*
      end
      row [k1, k2] 2 times, *star*, [nupp edge] 2 times, [k1, p1] 0 times, k1, k2, k1
      """,
    () => expect_output(
      "shawl --count 3 --write",
      """
        Cast on 3 with edge=0 rise=4
        9 rows, symmetrical
        Row 1: yo, k1, yo, center [k1], yo, k1, yo (7 sts)
        Row 2: p7 (7 sts)
        Row 3: yo, k1, yo, k2tog, yo, center [k1], yo, ssk, yo, k1, yo (11 sts)
        Row 4: p11 (11 sts)
        Row 5: yo, k1, [yo, k2tog] 2 times, yo, center [k1], yo, [ssk, yo] 2 times, k1, yo (15 sts)
        Row 6: p15 (15 sts)
        Row 7: yo, k1, [yo, k2tog] 3 times, yo, center [k1], yo, [ssk, yo] 3 times, k1, yo (19 sts)
        Row 8: p19 (19 sts)
        Row 9: k6, [star] 3 times, k4 (19 sts)
        """,
    ),
  )
}

test "a sheet's border is mirrored at the far end" with scenarios {
  with_pattern(
    """
      swatch 20 stitches x 30 rows = 10 x 10 cm, 9 m
      cast on 42
      section edge 2
      border sl edge, [k2tog, yo] 2 times, skp, yo, yo, k3tog, p2tog, yo, p
      row *k1*
      border [sl, ssk, yo] 1 times, yo, sk2p, yo, k
      row k, *p1, sl, sl*, nupp edge, k2
      """,
    () => expect_output(
      "shawl --count 42 --write",
      """
        Cast on 42 with edge=2
        21.0 x 0.7 cm, 2 rows, 3 m, symmetrical
        Row 1: sl2, [k2tog, yo] 2 times, skp, yo2, k3tog, p2tog, yo, p1, k14, p1, yo, p2tog, sk2p, yo2, k2tog, [yo, ssk] 2 times, k2 (40 sts)
        Row 2: sl1, ssk, yo2, sk2p, yo, k2, [p1, sl2] 7 times, [nupp] 2 times, k3, yo, k3tog, yo2, k2tog, k1 (40 sts)
        """,
    ),
  )
}

test "a sheet folds repeats within repeats" with scenarios {
  with_pattern(
    """
      cast on 6
      section skip 0..1
      repeat 3 times
        repeat 2 times
          row *k1*
        end
        row *k1*
        repeat skip times
          row *p1*
        end
      end
      repeat 2 times
        row kfb, *k1*
        repeat 3 times
          row *p1*
          row *p1*
        end
      end
      row *k2tog*
      row k, k3tog
      row p2tog
      """,
    () => expect_output(
      "shawl --count 6 --write",
      """
        Cast on 6 with skip=0
        26 rows
        Row 1: k6 (6 sts)
        Row 2: repeat row 1, 1 more time
        Row 3: k6 (6 sts)
        Rows 4-9: repeat rows 1-3, 2 more times
        Row 10: kfb, k5 (7 sts)
        Row 11: p7 (7 sts)
        Row 12: p7 (7 sts)
        Rows 13-16: repeat rows 11-12, 2 more times
        Row 17: kfb, k6 (8 sts)
        Row 18: p8 (8 sts)
        Row 19: p8 (8 sts)
        Rows 20-23: repeat rows 18-19, 2 more times
        Row 24: [k2tog] 4 times (4 sts)
        Row 25: k1, k3tog (2 sts)
        Row 26: p2tog (1 st)
        """,
    ),
  )
}

test "a sheet doesn't fold passes that differ in where the center is" with scenarios {
  with_pattern(
    """
      swatch 10 stitches x 10 rows = 5 x 4 cm, 2 m
      cast on 8
      row co2, co2, *k1*
      repeat 3 times
        row *yo, k2tog*, center [], *ssk, yo*
      end
      repeat 3 times
        row *k1*, center [k, k], *p1*
        row *p1*
      end
      """,
    () => expect_output(
      "shawl --count 8 --write",
      """
        Cast on 8
        6.0 x 4.0 cm, 10 rows, 3 m
        Row 1: co4, k8 (12 sts)
        Row 2: [yo, k2tog] 2 times, center [], [ssk, yo] 4 times (12 sts)
        Row 3: [yo, k2tog] 4 times, center [], [ssk, yo] 2 times (12 sts)
        Row 4: [yo, k2tog] 2 times, center [], [ssk, yo] 4 times (12 sts)
        Row 5: k7, center [k2], p3 (12 sts)
        Row 6: p12 (12 sts)
        Rows 7-10: repeat rows 5-6, 2 more times
        """,
    ),
  )
}

test "a bias panel that's worked once loses its brackets, and keeps the table's mark"
    with scenarios {
  (panel, mark) = each(("[yo, k4, k2tog] 1 times", ", symmetrical"), ("yo, k4, k2tog", ""))
  with_pattern(
    "cast on 6\nrow {panel}",
    () => expect_output(
      "shawl -c 6 --write",
      "Cast on 6\n1 row{mark}\nRow 1: yo, k4, k2tog (6 sts)",
    ),
  )
}

test "each count has a sheet, in the order given" with scenarios {
  with_pattern(
    "cast on 1\nrow kfb, *k1*",
    () => expect_output(
      "shawl --write -c 3..3 -c 1 --symmetrical",
      """
        Cast on 3
        1 row
        Row 1: kfb, k2 (4 sts)

        Cast on 1
        1 row, symmetrical
        Row 1: kfb (2 sts)
        """,
    ),
  )
}

test "a size's sheet has the figures of the first line of its table" with scenarios {
  with_pattern(
    haapsalu.utf8_lossy(),
    () => expect_output(
      "shawl --size 50x150 --write",
      """
        Cast on 95 with edge=3 gap=4 body=37
        50.0 x 148.8 cm, 387 rows, 559 m, symmetrical
        Row 1: k95 (95 sts)
        Rows 2-8: repeat row 1, 7 more times
        Row 9: sl1, k3, [k2, k2tog, yo, k1, yo, ssk, k6] 3 times, center [k2, k2tog, yo, k1, yo, ssk, k2], [k6, k2tog, yo, k1, yo, ssk, k2] 3 times, k4 (95 sts)
        Row 10: sl1, k3, p87, k4 (95 sts)
        Row 11: sl1, k3, [k1, k2tog, yo, k1, nupp, k1, yo, ssk, k5] 6 times, k1, k2tog, yo, k1, nupp, k1, yo, ssk, k5 (95 sts)
        Row 12: sl1, k3, p87, k4 (95 sts)
        Row 13: sl1, k3, [k2tog, yo, k1, nupp, k1, nupp, k1, yo, ssk, k4] 6 times, k2tog, yo, k1, nupp, k1, nupp, k1, yo, ssk, k4 (95 sts)
        Row 14: sl1, k3, p87, k4 (95 sts)
        Row 15: sl1, k3, [k2, yo, ssk, nupp, k2tog, yo, k6] 6 times, k2, yo, ssk, nupp, k2tog, yo, k6 (95 sts)
        Row 16: sl1, k3, p87, k4 (95 sts)
        Row 17: sl1, k3, [k3, yo, cdd, yo, k7] 6 times, k3, yo, cdd, yo, k7 (95 sts)
        Row 18: sl1, k3, p87, k4 (95 sts)
        Rows 19-378: repeat rows 9-18, 36 more times
        Row 379: k95 (95 sts)
        Rows 380-386: repeat row 379, 7 more times
        Row 387: bo95 (0 sts)
        """,
    ),
  )
}

test "the sizes' sheets come before the counts'" with scenarios {
  with_pattern(
    eyelets,
    () => expect_output(
      "shawl --count 7 --size 8x7 --size 5 --with body=3..9 --nearest 2 --write",
      """
        Cast on 16 with body=9
        8.0 x 7.2 cm, 18 rows, 7 m, symmetrical
        Row 1: k2, [yo, k2tog, k1] 4 times, k2 (16 sts)
        Row 2: p16 (16 sts)
        Rows 3-18: repeat rows 1-2, 8 more times

        Cast on 10 with body=3
        5.0 x 2.4 cm, 6 rows, 2 m, symmetrical
        Row 1: k2, [yo, k2tog, k1] 2 times, k2 (10 sts)
        Row 2: p10 (10 sts)
        Rows 3-6: repeat rows 1-2, 2 more times

        Cast on 7 with body=3
        3.5 x 2.4 cm, 6 rows, 1 m, symmetrical
        Row 1: k2, yo, k2tog, k3 (7 sts)
        Row 2: p7 (7 sts)
        Rows 3-6: repeat rows 1-2, 2 more times
        """,
    ),
  )
}

test "a sheet is of a symmetrical size, if that's asked for" with scenarios {
  with_pattern(lopsided, () => {
    expect_output(
      "shawl -s 3 --write",
      "Cast on 5\n3.0 x 0.4 cm, 1 row, 1 m\nRow 1: kfb, k4 (6 sts)",
    )
    expect_output(
      "shawl -s 3 --symmetrical --write",
      "Cast on 1\n1.0 x 0.4 cm, 1 row, 1 m, symmetrical\nRow 1: kfb (2 sts)",
    )
  })
}

test "there are no sheets if no size works" with scenarios {
  no_size = "stitches: no size works. To see how each count fares, add --count 1..9\n"
  with_pattern(lopsided + "\nrow k20", () => {
    expect run_command("shawl -s 3 -c 19 --write")
      == CommandResult { exit_code: 1, stderr: no_size }
    expect run_command("shawl -c 18 -s 3 --write") == CommandResult {
      exit_code: 1,
      stderr: no_size + "18: fails at row 2 (line 4), it has 19 stitches and needs 20\n",
    }
  })
}

test "there are no sheets if any count fails" with scenarios {
  with_pattern(eyelets, () => {
    expect run_command("shawl -c 11 -c 10 -c 0 {each("", "--size 8x7")} --write") == CommandResult {
      exit_code: 1,
      stderr: "11 with body=2: fails at row 1 (line 5), it has 11 stitches, and repeats of 3 leave 1 over\n"
        + "0 with body=2: fails at row 1 (line 5), no stitches are left\n",
    }
  })
}

// README.md warns of both.
test "a designer's stitch isn't mirrored, and a sheet is the nearest however far off"
    with scenarios {
  with_pattern(
    """
      swatch 20 stitches x 25 rows = 10 x 10 cm, 5 m
      cast on 9..11
      stitch m1l uses 0 makes 1
      border k2, m1l
      row *k1*
      border none
      row *bo1*
      """,
    () => expect_output(
      "shawl --size 60x180 --write",
      """
        Cast on 11
        6.5 x 0.8 cm, 2 rows, 1 m, symmetrical
        Row 1: k2, m1l, k7, m1l, k2 (13 sts)
        Row 2: bo13 (0 sts)
        """,
    ),
  )
}
