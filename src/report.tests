import sim
import ./by_hand
import ./disagreements { is_stopped, mesh }
import ./gauges { Gauge }
import ./pattern_file
import ./plain_sheet
import ./random_pattern
import ./round_gauge { gauge }
import ./swatch { Swatch }

const sample = Fabric { gauge, swatch: Swatch { gauge, yarn: 5.0 } }

test "a size isn't offered if the lanes got it wrong" {
  sim.allow_panics(2)
  pattern = pattern_file.parse(mesh)
  request = Request { width: 3.5, length: 1.0 }
  lane = Survivor { cast_on: 6, widest: 6, is_symmetrical: true }
  right = Offer { distance: 0.7, choice: 0, lane }
  offer = each(
    right,
    Offer { ..right, distance: 0.5 },
    Offer { ..right, lane: Survivor { ..lane, widest: 7 } },
    Offer { ..right, lane: Survivor { ..lane, is_symmetrical: false } },
    Offer { ..right, lane: Survivor { ..lane, cast_on: 4 } },
  )

  expect is_stopped(() => { _ = size_table(pattern, sample, request, [offer]) }) == (offer != right)
  expect is_stopped(() => { _ = pick_size(pattern, sample, request, offer) }) == (offer != right)
}

// This counts the stitches on the needle, and doesn't look at what each is said to take.
test "the yarn covers every stitch that a shawl makes, at the swatch's rate" (seed: u32) {
  text = each(random_pattern.text(seed), random_pattern.shawl(seed))
  trace(text)
  pattern = pattern_file.parse(text)
  lengths = pattern.lengths_of(seed % pattern.choices())

  // At a meter for each stitch, rounding up can't hide one that's left out.
  swatch = Swatch { gauge, yarn: 500.0 }
  bulky = Fabric { gauge: Gauge { ..gauge, stitches: each(20, 19, 21, 1000) }, swatch }
  for cast_on in 0..=40 {
    shawl = by_hand.knit(pattern, lengths, cast_on)
    if shawl.failing_row is not none { continue }

    lane = Survivor { cast_on, widest: shawl.widest, is_symmetrical: shawl.is_symmetrical }
    expect measure(pattern, lengths, lane, bulky).yarn >= cast_on + shawl.counts.sum()
  }
}

// Calls `check` with some picks that work in a generated pattern, and the lines of their sheets.
fn each_sheet(text: Str, seed: u32, check: fn(Pattern, Pick, [Str])) {
  trace(text)

  // A stitch is a centimeter square, and a loop takes a meter.
  square = Gauge { stitches: 1, rows: 1, width: 1.0, length: 1.0 }
  fabric = Fabric { gauge: square, swatch: Swatch { gauge: square, yarn: 1.0 } }
  pattern = pattern_file.parse(text)
  lengths = pattern.lengths_of(seed % pattern.choices())
  for cast_on in 0..=24 {
    if by_hand.knit(pattern, lengths, cast_on).failing_row is not none { continue }

    pick = Pick { cast_on, lengths }
    var printed = List<u8>()
    print_sheet(pattern, fabric, pick, bytes => printed.extend(bytes))
    sheet_text = printed.utf8_lossy()
    check(pattern, pick, sheet_text.lines())
  }
}

test "a sheet's rows are those of the plain version" (seed: u32) {
  text = each(random_pattern.text(seed), random_pattern.shawl(seed))
  each_sheet(text, seed, (pattern, pick, lines) => {
    expect lines[2..].join("\n")
      == plain_sheet.lines(pattern, pick.lengths, pick.cast_on).join("\n")
  })
}

// Reads `Row 2`, `rows 9-18` and the like.
fn rows_named(text: Str) -> Range {
  numbers = text.words().get(1) else panic("it has a number")
  Range.read(numbers.replace("-", "..")) else panic("it's a row or a span of rows")
}

// Returns each row that the lines have a knitter work.
fn follow(lines: [Str]) -> List<Text> {
  var rows = List<Text>()
  for line in lines {
    (label, some(rest)) = line.cut_text(": ") else panic("every line has a label")
    expect rows_named(label).low == rows.size + 1

    if rest.strip_prefix("repeat ") is some(repeat) {
      (named, some(more)) = repeat.cut_text(", ") else panic("it says how often")
      (span, times) = (rows_named(named), more.cut(' ').0.to_int() else panic("it's a number"))
      pass = copy rows[span.low - 1..span.high]
      for _ in 0..times { rows.extend(pass) }
    } else {
      rows.push(rest)
    }

    expect rows_named(label).high == rows.size
  }

  rows
}

// A sheet's row is also a pattern's, so it's read as one.
fn read_back(stitches: Str) -> plain_sheet.Filled {
  pattern = pattern_file.parse("cast on 1\nstitch five uses 5 makes 1\nrow {stitches}")
  match pattern.steps {
    [:row(_, :across(span))] if span.repeat is none => plain_sheet.Filled { before: span.head }
    [:row(_, :centered(first, motif, second))]
      if first.repeat is none and second.repeat is none => plain_sheet.Filled {
        before: first.head,
        motif,
        after: second.head,
      }
    else => panic("it's one row, with no open repeat")
  }
}

fn spelled(row: plain_sheet.Filled, lengths: [Count]) -> List<List<plain_sheet.Stitch>> {
  [row.before, row.motif else [], row.after].map(pieces => plain_sheet.spell(pieces, lengths))
}

test "followed as it's printed, a sheet knits the pattern and gives what its heading says" (
  seed: u32,
) {
  text = each(random_pattern.text(seed), random_pattern.shawl(seed))
  each_sheet(text, seed, (pattern, pick, lines) => {
    rows = follow(lines[2..])
    wanted = plain_sheet.filled_rows(pattern, pick.lengths, pick.cast_on)
    expect rows.size == wanted.size
    expect lines[0].starts_with("Cast on {pick.cast_on} with ")

    var on_needle: Int = pick.cast_on, widest = on_needle, loops = on_needle
    for index, row in rows {
      (stitches, some(count)) = row.cut_text(" (") else panic("a row ends with its count")
      parts = spelled(read_back(stitches), [])
      expect parts == spelled(wanted[index], pick.lengths)

      worked = parts.flat_map(part => part)
      expect worked.sum(stitch => stitch.uses) == on_needle
      on_needle = worked.sum(stitch => stitch.makes)
      expect count.cut(' ').0.to_int() == on_needle
      widest = max(widest, on_needle)
      loops += worked.sum(stitch => stitch.loops)
    }

    is_symmetrical = by_hand.knit(pattern, pick.lengths, pick.cast_on).is_symmetrical
    expect lines[1]
      == "{widest}.0 x {rows.size}.0 cm, {rows.size.with_noun("row")}, {loops} m"
        + if is_symmetrical { ", symmetrical" } else { "" }
  })
}
