// The patterns and options that are refused, and output that can't be written.
import server/scenarios { run_command, start_command }
import ../main { expect_refusal, with_pattern }
import ./shawls { eyelets, spine }

const can_have_no_rows = "shawl: it can have no rows. Some section has to start above 0, "
  + "or a row has to go outside the repeats"

test "a bad pattern or option is refused" with scenarios {
  with_pattern("cast on 6\nrow knit", () => {
    expect_refusal("shawl", "shawl:2: expected a stitch, but found 'knit'")
    expect_refusal("scarf", "scarf: no such file or folder")
    for count in ["9..5", "1000001", "x", "5.."] {
      result = run_command("shawl -c {count}")
      expect result.exit_code == 2 and result.stderr.contains("a range such as 90..110")
    }
  })
}

test "a row with too many loops isn't said to have too many stitches" with scenarios {
  with_pattern(
    "cast on 999995\nrow k999994, nupp\n",
    () => expect_refusal("shawl", "shawl:2: the row can take more than 1,000,000 loops of yarn"),
  )
}

test "a pattern that can have no rows is refused, whatever the options" with scenarios {
  options = each("", "--count 20", "--size 12", "--size 12 --with body=1..30")
  with_pattern(
    """
      swatch 19 stitches x 26 rows = 10 x 10 cm, 6.4 m
      cast on 20..24
      section body 0..30
      repeat body times
        row k2, *yo, k2tog, k4*, k2
        row *p1*
      end
      """,
    () => expect_refusal("shawl {options}", can_have_no_rows),
  )
}

test "a pattern is refused if an inner repeat can leave it with no rows" with scenarios {
  with_pattern(
    """
      cast on 20..24
      section bands 1..3
      section depth 0..4
      repeat bands times
        repeat depth times
          row *yo, k2tog*
        end
      end
      """,
    () => expect_refusal("shawl", can_have_no_rows),
  )
}

test "a second --with for a section has to be within the first" with scenarios {
  with_pattern(
    "cast on 20..24\nsection edge 2..5\nborder k edge\nrow *yo, k2tog*",
    () => expect_refusal("shawl --with edge=2..3 --with edge=4", "edge has to be within 2..3"),
  )
}

test "sizes can't be found without a swatch" with scenarios {
  options = each("", "-c 8 --write")
  with_pattern(
    spine,
    () => expect_refusal("shawl -s 20 {options}", "--size needs a pattern with a swatch"),
  )
}

test "a sheet has to be of one size or count" with scenarios {
  with_pattern(eyelets, () => {
    expect_refusal("shawl --write", "--write needs a --size or a --count")
    expect_refusal(
      "shawl {each("", "--count 11")} --count 10..13 --write",
      "--write needs a single count for each --count, not 10..13",
    )
  })
}

test "any other form of gauge is refused" with scenarios {
  with_pattern(eyelets, () => {
    result = run_command("shawl --size 8x7 --gauge {each("16", "0x24", "16x24.25", "-16x24")}")
    expect result.exit_code == 2 and result.stdout == ""
    expect result.stderr.contains("--gauge has to be stitches and rows to 10 cm")
  })
}

test "a gauge is refused without a swatch, whatever else is asked for" with scenarios {
  options = each("", "--count 10", "--size 5", "--write", "--count 10 --write", "--with hem=2")
  with_pattern(
    "cast on 10\nrow *k1*",
    () => expect_refusal("shawl {options} --gauge 16x24", "--gauge needs a pattern with a swatch"),
  )
}

test "a reader that goes away ends the tool with 141" with scenarios {
  with_pattern(spine, () => {
    process = start_command(each("shawl", "shawl -c 15 --write"))
    process.close_output()
    expect process.wait_for_exit(1m) == 141
  })
}
