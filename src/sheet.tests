import ./by_hand
import ./gauges { Gauge }
import ./pattern { Range }
import ./pattern_file
import ./plain_sheet
import ./random_pattern
import ./swatch { Swatch }

fn expect_rows(cast_on: Count, steps: Str, expected: Str) {
  pattern = pattern_file.parse("cast on 1\n" + steps)
  knitted = knitting.knit(plan.plan(pattern, []), cast_on)
  var printed = List<u8>()
  print_lines(lines_of(pattern.steps, [], knitted), text => printed.extend(text))
  expect printed.utf8_lossy() == expected + "\n"
}

test "rows outside a repeat aren't folded, even if they look alike" {
  expect_rows(
    2,
    "row *k1*\nrow *k1*\nrepeat 1 times\nrow *k1*\nend\nrow k2tog\nrow bo",
    """
      Row 1: k2 (2 sts)
      Row 2: k2 (2 sts)
      Row 3: k2 (2 sts)
      Row 4: k2tog (1 st)
      Row 5: bo1 (0 sts)
      """,
  )
}

test "a run of passes is one line, which names the last pass that was written" {
  expect_rows(
    1200,
    "repeat 2 times\nrow *k1*\nend\nrepeat 1501 times\nrow *k1*\nrow *p1*\nend",
    """
      Row 1: k1200 (1200 sts)
      Row 2: repeat row 1, 1 more time
      Row 3: k1200 (1200 sts)
      Row 4: p1200 (1200 sts)
      Rows 5-3004: repeat rows 3-4, 1500 more times
      """,
  )
}

// Each pass moves the center by a stitch, until it stays at the edge.
test "passes with the same counts are written until their repeats are the same too" {
  expect_rows(
    4,
    "repeat 6 times\nrow *k1*, center [], *p1*\nrow bo1, *k1*, co1\nend",
    """
      Row 1: k2, center [], p2 (4 sts)
      Row 2: bo1, k3, co1 (4 sts)
      Row 3: k3, center [], p1 (4 sts)
      Row 4: bo1, k3, co1 (4 sts)
      Row 5: k4, center [] (4 sts)
      Row 6: bo1, k3, co1 (4 sts)
      Rows 7-12: repeat rows 5-6, 3 more times
      """,
  )
}

test "inner repeats are folded in each pass that's written" {
  expect_rows(
    3,
    "repeat 2 times\nrow kfb, *k1*\nrepeat 3 times\nrepeat 2 times\nrow *p1*\nend\nend\nend",
    """
      Row 1: kfb, k2 (4 sts)
      Row 2: p4 (4 sts)
      Row 3: repeat row 2, 1 more time
      Rows 4-7: repeat rows 2-3, 2 more times
      Row 8: kfb, k3 (5 sts)
      Row 9: p5 (5 sts)
      Row 10: repeat row 9, 1 more time
      Rows 11-14: repeat rows 9-10, 2 more times
      """,
  )
}

test "a repeat with no rows has no line, and takes no time" {
  expect_rows(
    3,
    "repeat 1000000 times\n".repeat(3) + "repeat 0 times\nrow k1\n" + "end\n".repeat(4) + "row k3",
    "Row 1: k3 (3 sts)",
  )
}

// Calls `check` with some picks that work in a generated pattern, and the lines of their sheets.
fn each_sheet(text: Str, seed: u32, check: fn(Pattern, Pick, [Str])) {
  trace(text)

  // A stitch is a centimeter square, and a loop takes a meter.
  square = Gauge { stitches: 1, rows: 1, width: 1.0, length: 1.0 }
  fabric = Fabric { gauge: square, swatch: Swatch { gauge: square, yarn: 1.0 } }
  pattern = pattern_file.parse(text)
  lengths = pattern.lengths_of(seed % pattern.choices())
  for cast_on in 0..=24 {
    if by_hand.knit(pattern, lengths, cast_on).failing_row is not none { continue }

    pick = Pick { cast_on, lengths }
    var printed = List<u8>()
    print_sheet(pattern, fabric, pick, bytes => printed.extend(bytes))
    sheet_text = printed.utf8_lossy()
    check(pattern, pick, sheet_text.lines())
  }
}

test "a sheet's rows are those of the plain version" (seed: u32) {
  text = each(random_pattern.text(seed), random_pattern.shawl(seed))
  each_sheet(text, seed, (pattern, pick, lines) => {
    expect lines[2..].join("\n")
      == plain_sheet.lines(pattern, pick.lengths, pick.cast_on).join("\n")
  })
}

// Reads `Row 2`, `rows 9-18` and the like.
fn rows_named(text: Str) -> Range {
  numbers = text.words().get(1) else panic("it has a number")
  Range.read(numbers.replace("-", "..")) else panic("it's a row or a span of rows")
}

// Returns each row that the lines have a knitter work.
fn follow(lines: [Str]) -> List<Text> {
  var rows = List<Text>()
  for line in lines {
    (label, some(rest)) = line.cut_text(": ") else panic("every line has a label")
    expect rows_named(label).low == rows.size + 1

    if rest.strip_prefix("repeat ") is some(repeat) {
      (named, some(more)) = repeat.cut_text(", ") else panic("it says how often")
      (span, times) = (rows_named(named), more.cut(' ').0.to_int() else panic("it's a number"))
      pass = copy rows[span.low - 1..span.high]
      for _ in 0..times { rows.extend(pass) }
    } else {
      rows.push(rest)
    }

    expect rows_named(label).high == rows.size
  }

  rows
}

// A sheet's row is also a pattern's, so it's read as one.
fn read_back(stitches: Str) -> plain_sheet.Filled {
  pattern = pattern_file.parse("cast on 1\nstitch five uses 5 makes 1\nrow {stitches}")
  match pattern.steps {
    [:row(_, :across(span))] if span.repeat is none => plain_sheet.Filled { before: span.head }
    [:row(_, :centered(first, motif, second))]
      if first.repeat is none and second.repeat is none => plain_sheet.Filled {
        before: first.head,
        motif,
        after: second.head,
      }
    else => panic("it's one row, with no open repeat")
  }
}

fn spelled(row: plain_sheet.Filled, lengths: [Count]) -> List<List<plain_sheet.Stitch>> {
  [row.before, row.motif else [], row.after].map(pieces => plain_sheet.spell(pieces, lengths))
}

test "followed as it's printed, a sheet knits the pattern and gives what its heading says" (
  seed: u32,
) {
  text = each(random_pattern.text(seed), random_pattern.shawl(seed))
  each_sheet(text, seed, (pattern, pick, lines) => {
    rows = follow(lines[2..])
    wanted = plain_sheet.filled_rows(pattern, pick.lengths, pick.cast_on)
    expect rows.size == wanted.size
    expect lines[0].starts_with("Cast on {pick.cast_on} with ")

    var on_needle: Int = pick.cast_on, widest = on_needle, loops = on_needle
    for index, row in rows {
      (stitches, some(count)) = row.cut_text(" (") else panic("a row ends with its count")
      parts = spelled(read_back(stitches), [])
      expect parts == spelled(wanted[index], pick.lengths)

      worked = parts.flat_map(part => part)
      expect worked.sum(stitch => stitch.uses) == on_needle
      on_needle = worked.sum(stitch => stitch.makes)
      expect count.cut(' ').0.to_int() == on_needle
      widest = max(widest, on_needle)
      loops += worked.sum(stitch => stitch.loops)
    }

    is_symmetrical = by_hand.knit(pattern, pick.lengths, pick.cast_on).is_symmetrical
    expect lines[1]
      == "{widest}.0 x {rows.size}.0 cm, {rows.size.with_noun("row")}, {loops} m"
        + if is_symmetrical { ", symmetrical" } else { "" }
  })
}
