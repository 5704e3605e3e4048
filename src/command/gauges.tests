// Sizes, sheets and yarn at the gauge that `--gauge` gives.
import server/scenarios { run_command }
import ../by_hand
import ../main { expect_output, with_pattern }
import ../pattern { Pattern }
import ../pattern_file
import ../random_pattern
import ./shawls { eyelets, haapsalu }

// The swatch has 20 stitches to 10 cm, and gives 5.25 m for this.
const garter = """
  swatch 20 stitches x 20 rows = 10 x 8 cm, 20 m
  cast on 21
  repeat 4 times
    row *k1*
  end
  """

test "sizes are chosen and measured at the knitter's own gauge" with scenarios {
  with_pattern(
    haapsalu.utf8_lossy(),
    () => expect_output(
      "shawl --size 50x150 --gauge 16x24",
      """
        Near 50x150 cm
          Width    Length  Cast on  edge  gap  body  Rows   Yarn
        49.4 cm  148.8 cm       79     4    1    34   357  523 m  symmetrical
        49.4 cm  148.8 cm       79     6    5    34   357  498 m  symmetrical
        50.6 cm  148.8 cm       81     5    1    34   357  534 m  symmetrical
        """,
    ),
  )
}

test "the swatch's own gauge changes nothing" with scenarios {
  with_pattern(
    eyelets,
    () => expect_output(
      "shawl --size 8x7 {each("", "--gauge 20x25")}",
      """
        Near 8x7 cm
         Width  Length  Cast on  body  Rows  Yarn
        8.0 cm  7.2 cm       16     9    18   7 m  symmetrical
        8.0 cm  6.4 cm       16     8    16   6 m  symmetrical
        8.0 cm  5.6 cm       16     7    14   5 m  symmetrical
        """,
    ),
  )
}

test "a gauge may have decimals, and leaves the count lines alone" with scenarios {
  with_pattern(eyelets, () => {
    expect_output(
      "shawl --size 8x7 --nearest 2 --count 13 --gauge 17.5x30.5",
      """
        Near 8x7 cm
         Width  Length  Cast on  body  Rows  Yarn
        7.4 cm  5.9 cm       13     9    18   6 m  symmetrical
        9.1 cm  5.9 cm       16     9    18   7 m  symmetrical

        13 with body=2: works, symmetrical (one of 8 choices that work)
        """,
    )
    expect run_command("shawl --gauge 17.5x30.5") == run_command("shawl")
  })
}

test "a sheet's heading is at the knitter's gauge, for a size or a count" with scenarios {
  with_pattern(
    eyelets,
    () => expect_output(
      "shawl --size 8x7 --count 7 --gauge 12.5x20 --write",
      """
        Cast on 10 with body=7
        8.0 x 7.0 cm, 14 rows, 5 m, symmetrical
        Row 1: k2, [yo, k2tog, k1] 2 times, k2 (10 sts)
        Row 2: p10 (10 sts)
        Rows 3-14: repeat rows 1-2, 6 more times

        Cast on 7 with body=2
        5.6 x 2.0 cm, 4 rows, 2 m, symmetrical
        Row 1: k2, yo, k2tog, k3 (7 sts)
        Row 2: p7 (7 sts)
        Rows 3-4: repeat rows 1-2, 1 more time
        """,
    ),
  )
}

test "taller rows take more yarn, in a table and in a sheet's heading" with scenarios {
  with_pattern(haapsalu.utf8_lossy(), () => {
    expect_output(
      "shawl --size 50x215 --gauge 19x18",
      """
        Near 50x215 cm
          Width    Length  Cast on  edge  gap  body  Rows   Yarn
        50.0 cm  215.0 cm       95     3    4    37   387  807 m  symmetrical
        50.0 cm  215.0 cm       95     6    3    37   387  807 m  symmetrical
        48.9 cm  215.0 cm       93     5    3    37   387  792 m  symmetrical
        """,
    )
    expect run_command("shawl --size 50x215 --gauge 19x18 --write").stdout.lines()[1]
      == "50.0 x 215.0 cm, 387 rows, 807 m, symmetrical"
  })
}

test "a stitch that's taller takes more yarn, whether it's wider or narrower" with scenarios {
  with_pattern(eyelets, () => {
    expect_output(
      "shawl --size 9x9 --gauge 16x12.5 --write",
      """
        Cast on 13 with body=6
        8.1 x 9.6 cm, 12 rows, 7 m, symmetrical
        Row 1: k2, [yo, k2tog, k1] 3 times, k2 (13 sts)
        Row 2: p13 (13 sts)
        Rows 3-12: repeat rows 1-2, 5 more times
        """,
    )
    expect_output(
      "shawl --size 6x7 --gauge 25x20",
      """
        Near 6x7 cm
         Width  Length  Cast on  body  Rows  Yarn
        6.4 cm  7.0 cm       16     7    14   6 m  symmetrical
        5.2 cm  7.0 cm       13     7    14   5 m  symmetrical
        6.4 cm  6.0 cm       16     6    12   6 m  symmetrical
        """,
    )
  })
}

test "stitches twice as wide take twice the yarn, before it's rounded" with scenarios {
  with_pattern(
    garter,
    () => expect_output(
      "shawl --size 21 --gauge 10x40",
      """
        Near 21 cm
          Width  Length  Cast on  Rows  Yarn
        21.0 cm  1.0 cm       21     4  11 m  symmetrical
        """,
    ),
  )
}

test "a tighter gauge makes a smaller shawl, but never less yarn than the swatch gives"
    with scenarios {
  with_pattern(
    garter,
    () => expect_output(
      "shawl --size 21 --gauge 40x40",
      """
        Near 21 cm
         Width  Length  Cast on  Rows  Yarn
        5.3 cm  1.0 cm       21     4   6 m  symmetrical
        """,
    ),
  )
}

fn tenths(number: Int) -> Text { "{number / 10}.{number % 10}" }

// Stitches and rows to 10 cm, both in tenths.
data PlainGauge { stitches: Int, rows: Int }

// A pattern's swatch line, and what it comes to when that's worked out by hand.
data PlainSwatch { line: Text, gauge: PlainGauge, loops_to_a_meter: Int }

// Returns the three nearest sizes, each as the words on its line. It knits every count and choice
// by hand. The size that's `wanted` is a width and a length in millimeters.
fn plain_sizes(
  pattern: Pattern,
  swatch: PlainSwatch,
  own: PlainGauge,
  wanted: (Int, Int),
) -> List<Text> {
  var found = List<((Int, Bool, Int, Int), Text)>()
  for choice in 0..pattern.choices() {
    lengths = pattern.lengths_of(choice)
    for cast_on in pattern.cast_on.low..=pattern.cast_on.high {
      shawl = by_hand.knit(pattern, lengths, cast_on)
      if shawl.failing_row is not none { continue }

      rows = shawl.counts.size
      width = shawl.widest.mul_div(1000, own.stitches, :half_up) else panic("it's small")
      length = rows.mul_div(1000, own.rows, :half_up) else panic("it's small")

      (loops, to_a_meter) = (shawl.loops, swatch.loops_to_a_meter)
      wider = (loops * swatch.gauge.stitches).ceil_div(to_a_meter * own.stitches)
      taller = (loops * swatch.gauge.rows).ceil_div(to_a_meter * own.rows)
      yarn = max(loops.ceil_div(to_a_meter), max(wider, taller))
      sections = lengths.map(each => "{each}").join(" ")
      line = "{tenths(width)} cm {tenths(length)} cm {cast_on} {sections} {rows} {yarn} m"
      distance = (width - wanted.0).abs() + (length - wanted.1).abs()
      mark = if shawl.is_symmetrical { " symmetrical" } else { "" }
      found.push(((distance, not shawl.is_symmetrical, cast_on, choice), line + mark))
    }
  }

  found.sorted().first_items(3).map(size => size.1)
}

test "at any gauge, the table has the sizes that knitting by hand gives" (
  seed: u32,
  across: u16,
  along: u16,
) with scenarios {
  swatch = PlainSwatch {
    line: "swatch 38 stitches x 13 rows = 20 x 5 cm, 247 m\n",
    gauge: PlainGauge { stitches: 190, rows: 260 },
    loops_to_a_meter: 2,
  }

  text = swatch.line + random_pattern.text(seed)
  trace(text)

  // Half of the gauges are near the swatch's, and the rest may be any that's allowed.
  most = if seed % 2 == 0 { 400 } else { 10_000 }
  own = PlainGauge { stitches: 1 + across % most, rows: 1 + along % most }
  with_pattern(text, () => {
    result = run_command("shawl --size 6x2.5 --gauge {tenths(own.stitches)}x{tenths(own.rows)}")
    wanted = plain_sizes(pattern_file.parse(text), swatch, own, (60, 25))
    expect result.exit_code == if wanted.is_empty() { 1 } else { 0 }

    lines = result.stdout.lines().map(line => line.words().list().join(" "))
    expect lines[min(2, lines.size)..] == wanted
  })
}

// These are in millimeters and meters.
data Heading { width: Int, length: Int, yarn: Int }

fn heading_of(arguments: Str) -> Heading {
  line = run_command(arguments).stdout.lines()[1].replace(".", "")
  [width, length, _, yarn] =
    line.words().filter_map(word => word.to_int()) else panic("a heading has four figures")
  Heading { width, length, yarn }
}

// This goes by the figures that the knitter reads, and not by the rule for the yarn.
test "the same stitches never make a larger shawl without as much more yarn" (
  across: u16,
  along: u16,
) with scenarios {
  gauge = "{tenths(1 + across % 400)}x{tenths(1 + along % 400)}"
  with_pattern(haapsalu.utf8_lossy(), () => {
    (usual, own) =
      (heading_of("shawl -c 95 --write"), heading_of("shawl -c 95 --write --gauge {gauge}"))
    expect own.yarn >= usual.yarn

    // Each figure may have been rounded up by one.
    expect own.yarn * (usual.width + 1) >= (usual.yarn - 1) * (own.width - 1)
    expect own.yarn * (usual.length + 1) >= (usual.yarn - 1) * (own.length - 1)
  })
}

test "a diamond grows and shrinks by the same sections, at the knitter's gauge" with scenarios {
  with_pattern(
    """
      swatch 20 stitches x 25 rows = 10 x 10 cm, 5 m
      cast on 5..25
      section a 1..14
      section b 1..14
      repeat a times
        row yo, *k1*, yo
        row *p1*
      end
      repeat b times
        row co2, *k1*, co2
        row *p1*
      end
      repeat b times
        row bo2, *k1*, bo2
        row *p1*
      end
      repeat a times
        row ssk, *k1*, k2tog
        row *p1*
      end
      row *k5*
      """,
    () => expect_output(
      "shawl --size 25x20 --gauge 25x30",
      """
        Near 25x20 cm
          Width   Length  Cast on  a   b  Rows  Yarn
        25.2 cm  20.3 cm        5  1  14    61  21 m  symmetrical
        24.8 cm  20.3 cm       10  4  11    61  21 m  symmetrical
        25.2 cm  20.3 cm       15  6   9    61  22 m  symmetrical
        """,
    ),
  )
}
