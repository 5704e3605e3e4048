import ./families { Families }
import ./knitting
import ./pattern { Pattern }
import ./pattern_file
import ./random_pattern

// Returns how many choices give a widest row within `widths`, and the best one's score and number.
fn plain_outcome(pattern: Pattern, cast_on: Count, widths: Window) -> (Int, (Int, Int)?) {
  var working = 0, best: (Int, Int)? = none
  for choice in 0..pattern.choices() {
    knitted = knitting.knit(plan.plan(pattern, pattern.lengths_of(choice)), cast_on) catch _ {
      continue
    }

    if knitted.widest() < widths.low or knitted.widest() > widths.high { continue }

    working += 1
    score = if knitted.is_symmetrical() { symmetrical } else { works }
    if score > (best?.0 else 0) { best = (score, choice) }
  }

  (working, best)
}

fn expect_same_as_plain(text: Str, counts: Range, widths: Window) {
  pattern = pattern_file.parse(text)
  all = Families.of(pattern)

  // With no costly legs, the lanes are pooled wherever they can be.
  var follower = Follower { widths, costly_legs: each(Int.max_value(), 0) }
  var totals = List.filled(counts.size(), Outcome {})
  for number in 0..all.size {
    family = all.get(number)
    for index, outcome in follower.of_counts(family.legs, family.dials, counts) {
      totals[index].add(Outcome { ..outcome, rank: outcome.rank - family.first_choice })
    }
  }

  for index, total in totals {
    best = if total.score() >= works { (total.score(), total.choice()) } else { none }
    expect (total.working, best) == plain_outcome(pattern, counts.low + index, widths)
  }
}

test "a choice only counts if its widest row is among the widths" (seed: u32, narrowest: u8) {
  text = random_pattern.shawl(seed)
  trace(text)
  low = 20 + narrowest % 30
  expect_same_as_plain(text, Range { low: 10, high: 50 }, Window { low, high: low + seed % 7 })
}

test "a row may be the widest in the middle of a pass" {
  rows = each(
    "row co2, *k1*, co2\nrow bo2, *k1*, bo2",
    "row *k1*, co3\nrow bo3, *k1*",
    "row *k1*, co5\nrow bo3, *k1*",
    "row *k1*, co3\nrow bo5, *k1*",
    "row *kfb*, k1",
  )
  last = each("row *k1*", "row bo4, *k2*")
  text = "cast on 1\nsection a 0..6\nrepeat a times\n{rows}\nend\n{last}"
  counts = each(Range { low: 5, high: 35 }, Range.single(17), Range.single(19), Range.single(22))
  expect_same_as_plain(text, counts, Window { low: 21, high: each(21, 24) })
}

fn expect_same_when_pooled(text: Str, counts: Range) {
  family = Families.of(pattern_file.parse(text)).get(0)
  var pooled = Follower { costly_legs: 0 }
  found = pooled.of_counts(family.legs, family.dials, counts)

  // These legs are too cheap for a plain follower to start a pool.
  for index in 0..counts.size() by counts.size().ceil_div(40) {
    var apart = Follower {}
    expect [found[index]]
      == apart.of_counts(family.legs, family.dials, Range.single(counts.low + index))
    expect apart.costly_legs == Int.max_value()
  }
}

test "pooled lanes fail on the same rows, even after an idle repeat or when the pool fills up" {
  hem = each("", "repeat a times\nrow *k1*\nend\n")
  expect_same_when_pooled(
    "cast on 1\nsection a 1..14\n{hem}repeat a times\nrow yo, *k1*\nrow *p1*\nend\n"
      + "row *k9*, center [k1], *k4*",
    Range { low: 1, high: each(40, batch_size) },
  )
}
