import sim
import tasks
import ./by_hand
import ./outcomes { symmetrical, works }
import ./pattern_file
import ./plain_sheet
import ./random_pattern

// 6 works and is symmetrical, 4 fails on row 2, and 5 fails on row 1.
const mesh = "cast on 4..6\nrow *yo, k2tog*\nrow *k3*"

const gauge = Swatch { stitches: 20, rows: 25, width: 10.0, length: 10.0, yarn: 5.0 }

fn is_stopped(attempt: concurrent fn()) -> Bool {
  tasks.isolated(attempt) catch _ { return true }
  false
}

fn print_line(cast_on: Count, score: Int) {
  var found = Verdicts(cast_on)
  found.add_singles(Range.single(cast_on), _ => Verdict { score })
  pattern = pattern_file.parse(mesh) catch _ { panic("the pattern is good") }
  print_counts(pattern, Range.single(cast_on), found, _ => {})
}

test "a count's line isn't printed if the lanes got it wrong" {
  sim.allow_panics(9)
  for (cast_on, right) in [(4, 2), (5, 1), (6, symmetrical)] {
    for score in [1, 2, works, symmetrical] {
      expect is_stopped(() => print_line(cast_on, score)) == (score != right)
    }
  }
}

test "a size isn't offered if the lanes got it wrong" {
  sim.allow_panics(2)
  pattern = pattern_file.parse(mesh)
  request = Request { width: 3.5, length: 1.0 }
  lane = Survivor { cast_on: 6, widest: 6, is_symmetrical: true }
  right = Offer { distance: 0.7, choice: 0, lane }
  offer = each(
    right,
    Offer { ..right, distance: 0.5 },
    Offer { ..right, lane: Survivor { ..lane, widest: 7 } },
    Offer { ..right, lane: Survivor { ..lane, is_symmetrical: false } },
    Offer { ..right, lane: Survivor { ..lane, cast_on: 4 } },
  )

  expect is_stopped(() => { _ = size_table(pattern, gauge, request, [offer]) }) == (offer != right)
  expect is_stopped(() => { _ = pick_size(pattern, gauge, request, offer) }) == (offer != right)
}

// This counts the stitches on the needle, and doesn't look at what each is said to take.
test "the yarn covers every stitch that a shawl makes, at the swatch's rate" (seed: u32) {
  text = each(random_pattern.text(seed), random_pattern.shawl(seed))
  trace(text)
  pattern = pattern_file.parse(text)
  lengths = pattern.lengths_of(seed % pattern.choices())

  // At a meter for each stitch, rounding up can't hide one that's left out.
  bulky = Swatch { ..gauge, yarn: 500.0 }
  for cast_on in 0..=40 {
    shawl = by_hand.knit(pattern, lengths, cast_on)
    if shawl.failing_row is not none { continue }

    widest = max(cast_on, shawl.counts.max() else 0)
    lane = Survivor { cast_on, widest, is_symmetrical: shawl.is_symmetrical }
    expect measure(pattern, lengths, lane, bulky).yarn >= cast_on + shawl.counts.sum()
  }
}

// Calls `check` with some picks that work in a generated pattern, and the lines of their sheets.
fn each_sheet(text: Str, seed: u32, check: fn(Pattern, Pick, [Str])) {
  trace(text)

  // A stitch is a centimeter square, and a loop takes a meter.
  pattern = pattern_file.parse("swatch 1 stitches x 1 rows = 1 x 1 cm, 1 m\n{text}")
  lengths = pattern.lengths_of(seed % pattern.choices())
  for cast_on in 0..=24 {
    if by_hand.knit(pattern, lengths, cast_on).failing_row is not none { continue }

    pick = Pick { cast_on, lengths }
    var printed = List<u8>()
    print_sheet(pattern, pick, bytes => printed.extend(bytes))
    sheet_text = printed.utf8_lossy()
    check(pattern, pick, sheet_text.lines())
  }
}

test "a sheet's rows are those of the plain version" (seed: u32) {
  text = each(random_pattern.text(seed), random_pattern.shawl(seed))
  each_sheet(text, seed, (pattern, pick, lines) => {
    expect lines[2..].join("\n")
      == plain_sheet.lines(pattern, pick.lengths, pick.cast_on).join("\n")
  })
}
