import ./by_hand
import ./knitting
import ./one_choice { Sweep, batch_size, sweep }
import ./pattern { Pattern, row_count }
import ./pattern_file
import ./random_pattern
import ./shortlist { Survivor }

fn expect_same_as_by_hand(pattern: Pattern, lengths: [Count], counts: Range) {
  swept = sweep(plan.legs(pattern, lengths), lengths, counts)
  var failing_rows = List<u32>(), survivors = List<Survivor>()
  for cast_on in counts.low..=counts.high {
    shawl = by_hand.knit(pattern, lengths, cast_on)
    failing_rows.push(u32(shawl.failing_row else 0))
    if shawl.failing_row is not none { continue }

    survivors.push(Survivor { cast_on, widest: shawl.widest, is_symmetrical: shawl.is_symmetrical })
    expect swept.rows == shawl.counts.size
  }

  expect swept.failing_rows == failing_rows
  expect swept.survivors == survivors
}

// Knitting by hand is too slow for very wide rows, so those are compared with the integer code.
fn expect_same_as_knitting(text: Str, counts: Range) {
  pattern = pattern_file.parse(text)
  lengths: List<Count> = pattern.sections.map(section => section.lengths.high)
  stages = plan.plan(pattern, lengths)
  var failing_rows = List<u32>(), survivors = List<Survivor>()
  for cast_on in counts.low..=counts.high {
    knitted = knitting.knit(stages, cast_on) catch failure {
      failing_rows.push(u32(failure.row))
      continue
    }

    failing_rows.push(0)
    survivors.push(Survivor {
      cast_on,
      widest: knitted.widest(),
      is_symmetrical: knitted.is_symmetrical(),
    })
  }

  rows = row_count(pattern.steps, lengths) else panic("the rows are counted as a pattern is read")
  expect sweep(plan.legs(pattern, lengths), lengths, counts)
    == Sweep { failing_rows, survivors, rows }
}

test "lanes drop out at their first failing row" {
  pattern = pattern_file.parse("cast on 1\nrow k1, *k2*, k1\nrow *k3*\nrow *kfb*")
  expect sweep(plan.legs(pattern, []), [], Range { low: 4, high: 12 }) == Sweep {
    failing_rows: [2, 1, 0, 1, 2, 1, 2, 1, 0],
    survivors: [
      Survivor { cast_on: 6, widest: 12, is_symmetrical: true },
      Survivor { cast_on: 12, widest: 24, is_symmetrical: true },
    ],
    rows: 3,
  }
}

test "the lanes agree with the plain version" (seed: u32) {
  text = random_pattern.text(seed)
  trace(text)
  pattern = pattern_file.parse(text)
  lengths = pattern.lengths_of(seed % pattern.choices())
  expect_same_as_by_hand(pattern, lengths, Range { low: 0, high: 20 + seed % 23 })
}

test "the lanes count exactly on the widest needles" (seed: u32, high: Count) {
  text = random_pattern.text(seed)
  trace(text)
  for top in [1_000_000, 500_010, max(high, 40)] {
    expect_same_as_knitting(text, Range { low: top - 40, high: top })
  }
}

test "the lanes count exactly with the widest repeats" {
  written = each(
    "*k999983*",
    "k499990, *k499999, yo*, k1",
    "*k1, yo999999*",
    "*k2tog, k333331*",
    "[k3, yo] 125000 times, *k1, k2tog*",
    "*k249995*, center [cdd], *k1*",
    "*bo7*, center [k999900], *bo1*",
  )

  text = "cast on 1\nrow {written}\nrow *k1*, center [k1], *k1*"
  expect_same_as_knitting(text, Range { low: 999_970, high: 1_000_000 })
  expect_same_as_knitting(text, Range { low: 0, high: 3 })
}

test "the lanes count exactly through steep rows and large gains" (seed: u32) {
  text = random_pattern.large_shawl(seed)
  trace(text)
  expect_same_as_knitting(text, pattern_file.parse(text).cast_on)
}

test "thousands of lanes each keep their own count" {
  text = "cast on 1\nrow k1, *k3*\nrow kfb, *k2*, kfb\nrow *k1*, center [k2], *k5*"
  expect_same_as_knitting(text, Range { low: 7, high: 7 + 2 * batch_size })
}

test "rows are still counted when a repeat has settled" {
  rows = each(
    "row *k2*\nrow *p1*",
    "row kfb, *k1*\nrow *k1*, k2tog",
    // These keep their counts, but move the center for many passes before it reaches an edge.
    "row yo, *k1*, k2tog\nrow *p1*",
    "row yo, *k1*, k2tog",
  )

  text = "cast on 1\nrepeat 3 times\nrepeat 11 times\n{rows}\nend\nend\nrow *k1*, center [], *k3*"
  expect_same_as_by_hand(pattern_file.parse(text), [], Range { low: 0, high: 24 })
}

test "the lanes agree with the plain version after skipping passes" (seed: u32) {
  text = random_pattern.shawl(seed)
  trace(text)
  pattern = pattern_file.parse(text)
  lengths = pattern.lengths_of(seed % pattern.choices())
  expect_same_as_by_hand(pattern, lengths, Range { low: 14, high: 32 })
  expect_same_as_knitting(text, Range { low: 0, high: 120 })
  expect_same_as_knitting(text, Range { low: 999_940, high: 1_000_000 })
}

test "passes are skipped up to the one that fails" {
  rows = each(
    "row k3, ssk, *k1*, k2tog, k3\nrow *p1*",
    "row k2tog, *k1*\nrow *p1*",
    "row yo3, *k1*",
    "row k2tog, *k1*",
    "row co9000, *k3*, co9000",
    "row yo, *k1*\nrow *k1*, center [], *k1*",
  )

  text = "cast on 1\nrepeat 70 times\n{rows}\nend\nrow *k1*, center [], *k1*"
  expect_same_as_knitting(text, Range { low: 0, high: 180 })
}
