import ./families { Families }
import ./one_by_one { Fate, Shawl }
import ./pattern { Pattern }
import ./pattern_file
import ./random_pattern

fn score_of(shawl: Shawl) -> Int {
  if shawl.is_symmetrical { symmetrical } else { works }
}

// Returns how many choices give a widest row within `widths`, and the best one's score and number.
fn plain_outcome(fates: [Fate], widths: Window) -> (Int, (Int, Int)?) {
  var working = 0, best: (Int, Int)? = none
  for choice, fate in fates {
    :works(shawl) = fate else continue
    if shawl.widest < widths.low or shawl.widest > widths.high { continue }

    working += 1
    if score_of(shawl) > (best?.0 else 0) { best = (score_of(shawl), choice) }
  }

  (working, best)
}

// Returns each count's outcome over all the families.
fn follow_all(take follower: Follower, pattern: Pattern, counts: Range) -> List<Outcome> {
  all = Families.of(pattern)
  var totals = List.filled(counts.size(), Outcome {})
  for number in 0..all.size {
    family = all.get(number)
    for index, outcome in follower.of_counts(family.legs, family.dials, counts) {
      totals[index].add(Outcome { ..outcome, rank: outcome.rank - family.first_choice })
    }
  }

  totals
}

fn expect_same_as_plain(text: Str, counts: Range, widths: Window) {
  pattern = pattern_file.parse(text)

  // With `costly_legs` at 0, any later legs count as costly, so the lanes are joined wherever they
  // can be. With room for just 5 new needles, they often have to be halved first.
  follower = each(
    Follower { widths },
    Follower { widths, costly_legs: 0 },
    Follower { widths, costly_legs: 0, most_new: 5 },
  )

  fates = one_by_one.fates(pattern, counts)
  for index, total in follow_all(follower, pattern, counts) {
    best = if total.score() >= works { (total.score(), total.choice()) } else { none }
    expect (total.working, best) == plain_outcome(fates[index], widths)
  }
}

test "a choice only counts if its widest row is among the widths" (seed: u32, narrowest: u8) {
  text = random_pattern.shawl(seed)
  trace(text)
  low = 20 + narrowest % 30
  expect_same_as_plain(text, Range { low: 10, high: 50 }, Window { low, high: low + seed % 7 })
}

test "a row may be the widest in the middle of a pass" {
  rows = each(
    "row co2, *k1*, co2\nrow bo2, *k1*, bo2",
    "row *k1*, co3\nrow bo3, *k1*",
    "row *k1*, co5\nrow bo3, *k1*",
    "row *k1*, co3\nrow bo5, *k1*",
    "row *kfb*, k1",
  )
  last = each("row *k1*", "row bo4, *k2*")
  text = "cast on 1\nsection a 0..6\nrepeat a times\n{rows}\nend\n{last}"
  counts = each(Range { low: 5, high: 35 }, Range.single(17), Range.single(19), Range.single(22))
  expect_same_as_plain(text, counts, Window { low: 21, high: each(21, 24) })
}

fn expect_same_when_joined(text: Str, counts: Range) {
  pattern = pattern_file.parse(text)
  most_new = each(chains.max_new_needles, counts.size())
  found = follow_all(Follower { costly_legs: 0, most_new }, pattern, counts)
  for index in 0..counts.size() by counts.size().ceil_div(40) {
    var apart = Outcome {}
    for choice, fate in one_by_one.fates(pattern, Range.single(counts.low + index))[0] {
      apart.add(outcome_alone(fate, choice))
    }

    expect found[index] == apart
  }
}

fn outcome_alone(fate: Fate, choice: Int) -> Outcome {
  match fate {
    :works(shawl) => Outcome { rank: score_of(shawl) * max_spread - choice, working: 1 }
    :fails_on(row) => Outcome { rank: row * max_spread - choice }
  }
}

test "joined lanes fail on the same rows, even after an idle repeat or when the chains fill up" {
  hem = each("", "repeat a times\nrow *k1*\nend\n")
  expect_same_when_joined(
    "cast on 1\nsection a 1..14\n{hem}repeat a times\nrow yo, *k1*\nrow *p1*\nend\n"
      + "row *k9*, center [k1], *k4*",
    Range { low: 1, high: each(40, batch_size) },
  )
}

test "any lanes may be joined, a few at a time" (seed: u32) {
  text = random_pattern.shawl(seed).replace("gap 1..2", "gap 2")
  trace(text)
  expect_same_when_joined(text, Range { low: seed % 20, high: seed % 20 + seed / 20 % 12 })
}

test "lanes that shape one side are joined, even once that side is gone" (seed: u32) {
  text = random_pattern.lopsided(seed)
  trace(text)
  expect_same_when_joined(text, Range { low: 1, high: 14 })
}

test "a follower may be told to drop the lopsided lanes" (seed: u32) {
  text = random_pattern.shawl(seed)
  trace(text)
  (pattern, counts) = (pattern_file.parse(text), Range { low: 10, high: 50 })
  all = follow_all(Follower {}, pattern, counts)
  for index, outcome in follow_all(Follower { only_symmetrical: true }, pattern, counts) {
    if all[index].score() == symmetrical {
      expect outcome.rank == all[index].rank
    } else {
      expect outcome.score() < works
    }
  }
}
