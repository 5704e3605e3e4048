import random
import ./by_hand
import ./one_by_one { Fate }
import ./outcomes { works }
import ./pattern_file
import ./random_pattern
import ./row { Count }

// Returns the row on which even the best choice fails, or none if a choice works.
fn Verdict.failing_row(self) -> Int? {
  if @score < works { @score } else { none }
}

test "each count gets the choice that does best by hand" (seed: u32) {
  text = random_pattern.text(seed)
  trace(text)
  pattern = pattern_file.parse(text)
  counts = Range { low: 9, high: 16 }
  for index, verdict in judge(pattern, counts).list(counts) {
    shawls = List.filled_by(
      pattern.choices(),
      choice => by_hand.knit(pattern, pattern.lengths_of(choice), 9 + index),
    )
    best = shawls.find_where(shawl => shawl.failing_row is none and shawl.is_symmetrical)
      else shawls.find_where(shawl => shawl.failing_row is none)
      else shawls.find_max_by(shawl => shawl.failing_row else 0)
    expect best == verdict.choice
    expect verdict.failing_row() == shawls[verdict.choice].failing_row
    expect verdict.working == shawls.count(shawl => shawl.failing_row is none)
  }
}

fn plain_judge(pattern: Pattern, counts: Range) -> List<Verdict> {
  one_by_one.fates(pattern, counts).map(fates => {
    var verdict = Verdict {}
    for choice, fate in fates {
      score = score_of(fate)
      if score >= works { verdict.working += 1 }
      if score > verdict.score { (verdict.choice, verdict.score) = (choice, score) }
    }

    verdict
  })
}

fn score_of(fate: Fate) -> Int {
  match fate {
    :works(shawl) => if shawl.is_symmetrical { outcomes.symmetrical } else { works }
    :fails_on(row) => row
  }
}

fn expect_same_as_plain(text: Str, counts: Range) {
  pattern = pattern_file.parse(text)
  expect judge(pattern, counts).list(counts) == plain_judge(pattern, counts)
}

test "choices that share their knitting fare as they would alone" (seed: u32) {
  text = random_pattern.shawl(seed)
  trace(text)
  expect_same_as_plain(text, Range { low: 0, high: 90 })
}

test "counts that are whole repeats apart fare as they would alone" (
  seed: u32,
  is_shawl: Bool,
  low: Count,
) {
  text = if is_shawl { random_pattern.shawl(seed) } else { random_pattern.text(seed) }
  trace(text)
  pattern = pattern_file.parse(text)
  for start in [0, 100, min(low, 999_980), 499_990, 999_980] {
    judged = Range { low: max(start - 5000, 0), high: min(start + 200, 1_000_000) }
    counts = Range { low: start, high: start + 20 }
    expect judge(pattern, judged).list(counts) == plain_judge(pattern, counts)
  }
}

test "steep rows and large gains are judged as they would be alone" (seed: u32) {
  text = random_pattern.large_shawl(seed)
  trace(text)
  pattern = pattern_file.parse(text)
  counts = pattern.cast_on
  judged = Range { low: max(counts.low - 7000, 0), high: min(counts.high + 7000, 1_000_000) }
  plain = plain_judge(pattern, counts)
  expect judge(pattern, counts).list(counts) == plain
  expect judge(pattern, judged).list(counts) == plain
}

test "a sifting keeps every count that works, however soon it's stopped" (
  seed: u32,
  allowance: u16,
) {
  pattern = pattern_file.parse(random_pattern.lopsided(seed))
  (family, counts) = (Families.of(pattern).get(0), pattern.cast_on)
  sifting = that_score(family, counts, works, allowance % 2000)
  expect sifting.is_finished == (sifting.effort <= allowance % 2000)
  expect sifting.counts
    == if sifting.is_finished { that_score(family, counts, works, 1 << 40).counts } else { counts }
  for index, verdict in plain_judge(pattern, counts) {
    if verdict.working == 0 { continue }
    expect sifting.counts is some(kept) and kept.low <= counts.low + index <= kept.high
  }
}

test "long periods are spread out to make room for others" {
  pattern = pattern_file.parse("cast on 1\nsection a 1000..1200\nrow k3, *k a*\nrow *k3*")
  counts = Range { low: 5000, high: 5120 }
  expect judge(pattern, Range { low: 0, high: 6000 }).list(counts) == plain_judge(pattern, counts)
  expect judge(pattern, Range { low: 3003, high: 9000 }).list(counts)
    == plain_judge(pattern, counts)
}

test "an idle repeat still counts toward the row that fails" {
  last = each("row *k1*", "row ssk, *k1*")
  expect_same_as_plain(
    """
      cast on 1
      section hem 0..3
      section body 1..4
      repeat hem times
        row *k1*
      end
      repeat body times
        row yo, *k1*
      end
      repeat hem times
        {last}
      end
      row *k7*
      """,
    Range { low: 1, high: 15 },
  )
}

test "lanes that meet are joined" {
  first = each("row yo, *k1*, yo", "row ssk, *k1*, k2tog\nrow *p1*", "row kfb, *k1*", "row *k2*")
  second = each("row k2, ssk, *k1*\nrow *k1*, k2tog", "row k3, yo, *k1*, k2tog\nrow *p1*")
  last = each("row *k5*", "row *k2*, center [k1], *k3*")
  sections = "cast on 1\nsection a 0..8\nsection b 2..7"
  text = "{sections}\nrepeat b times\n{first}\nend\nrepeat a times\n{second}\nend\n{last}"
  expect_same_as_plain(text, Range { low: 0, high: 45 })
}

test "lanes whose centers are all different fare as they would alone" {
  first = each("row *kfb*, center [], *k1*", "row k4, yo, *k1*, k2tog\nrow *p1*")
  second = each("row yo, *k1*, yo\nrow *p1*", "row yo, *k1*, k2tog\nrow *p1*")
  sections = "cast on 1\nsection a 0..2\nsection b 0..11"
  repeats = "repeat a times\n{first}\nend\nrepeat b times\n{second}\nend"
  expect_same_as_plain("{sections}\n{repeats}\nrow *k4*, center [], *k4*", Range {
    low: 5,
    high: 60,
  })
}

test "the counts below a cycle may take several batches" {
  pattern = pattern_file.parse("cast on 1\nsection a 1..2\nrow k9000, *k a, k2*")
  verdicts = judge(pattern, Range { low: 0, high: 19_000 })
  for start in [1600, 8990, 17_990] {
    counts = Range { low: start, high: start + 40 }
    expect verdicts.list(counts) == plain_judge(pattern, counts)
  }
}

test "each count is judged once, where batches and cycles meet" {
  (rows, low) = each(
    // This has no trend.
    ("row *kfb*, center [], *k1*, k a", 0),
    ("row k17000, *k1*, k a", 0),
    // More than a batch of these are too near the limit to be in the cycle.
    ("row co20000, *k1*, k a\nrow bo20000, *k1*", 960_000),
    ("repeat a times\nrow co20000, *k1*\nend\nrow *k1*", 960_000),
    ("row co a, *k1*\nrow *k2*", 960_000),
    ("row co1000, *k1*, co a", 960_000),
  )

  text = "cast on 1\nsection a 0..1\n{rows}"
  expect_same_as_plain(text, Range { low, high: low + 40_000 })
}

test "a failure on the last row that a shawl can have isn't taken for working" {
  rows = each("row *k1*", "row yo, *k1*")
  pattern =
    pattern_file.parse("cast on 1\nsection a 999996..999999\nrepeat a times\n{rows}\nend\nrow k2")
  verdict = judge(pattern, Range.single(1)).list(Range.single(1))[0]
  expect (verdict.choice, verdict.failing_row(), verdict.working) == (3, 1_000_000, 0)
}

test "repeats may have no common multiple that fits on a needle" {
  text = "cast on 1\nsection a 0..1\nrow *k2003*\nrepeat a times\nrow *k2111*\nend\nrow *k1*"
  expect_same_as_plain(text, Range { low: 0, high: 4100 })
}

// 37 has 18 stitches on each side, and each pass adds two to one of them. So it works if the
// lengths add up to a multiple of three, which the third choice is the first to do.
test "seven bands that shape one side may come before a motif" {
  var text = "cast on 37..38\n"
  for band in 1..=7 {
    text += "section band{band} 1..20\nrepeat band{band} times\nrow yo2, *k1*\nrow *p1*\nend\n"
  }

  pattern = pattern_file.parse(text + "row *k6*, center [k1], *k6*")
  all = 20.pow(7)
  expect judge(pattern, Range { low: 37, high: 140 }).list(pattern.cast_on) == [
    Verdict { choice: 2, score: works, working: (all - 2) / 3 },
    Verdict { choice: all - 1, score: 2 * 140 + 1, working: 0 },
  ]
}

// There are 800 million choices, so a search that goes through them doesn't finish.
test "cutting a repeat into bands doesn't change how a count fares, or put it out of reach" (
  seed: u32,
) {
  (whole, cut) = (random_pattern.banded(seed, 1), random_pattern.banded(seed, 4))
  trace(cut)
  expect best_scores(cut) == best_scores(whole)
}

fn best_scores(text: Str) -> List<Int> {
  pattern = pattern_file.parse(text)
  judge(pattern, pattern.cast_on).list(pattern.cast_on).map(verdict => verdict.score)
}

// A count works with any length of the bands that it suits, and with none of the others.
fn expect_optional_bands(repeats: [Int]) {
  var text = "cast on 1..200\n", bands = List<Text>()
  for band, repeat in repeats {
    text += "section band{band} 0..30\n"
    bands.push("repeat band{band} times\nrow *k{repeat}*\nrow *p1*\nend\n")
  }

  pattern = pattern_file.parse(text + bands.join("") + "row *k1*\n" + bands.reversed().join(""))
  for index, verdict in judge(pattern, pattern.cast_on).list(pattern.cast_on) {
    suited = repeats.count(repeat => (1 + index) % repeat == 0)
    expect verdict == Verdict { choice: 0, score: outcomes.symmetrical, working: 31.pow(suited) }
  }
}

test "six bands that may be left out can come at both ends" {
  expect_optional_bands([2, 4, 8, 16, 3, 9])
}

test "any bands that may be left out can come at both ends" (seed: u32) {
  var rng = random.new(seed)
  expect_optional_bands(List.filled_by(8, _ => 1 + rng.below(12)))
}
