import ./families { Families }
import ./gauges { Centimeters }
import ./one_by_one
import ./pattern { Pattern }
import ./pattern_file
import ./random_pattern
import ./round_gauge { gauge }

const sample = Wanted {
  gauge,
  width: 10.0,
  length: 6.0,
  budget: 1000,
  limit: 3,
  only_symmetrical: false,
}

fn best_of(offers: [Offer], wanted: Wanted) -> List<Offer> {
  copy offers.sorted_by(offer => offer.rank()).first_items(wanted.limit)
}

// Returns an offer for every shawl that's within the budget.
fn plain_offers(pattern: Pattern, wanted: Wanted) -> List<Offer> {
  var offers = List<Offer>()
  for shawl in one_by_one.shawls(pattern, pattern.cast_on) {
    one_by_one.Shawl { cast_on, choice, widest, rows, is_symmetrical } = shawl
    length = 4 * rows
    distance =
      (5 * widest - wanted.width.units).abs() + (length - (wanted.length?.units else length)).abs()
    if distance <= wanted.budget and (is_symmetrical or not wanted.only_symmetrical) {
      lane = Survivor { cast_on, widest, is_symmetrical }
      offers.push(Offer { distance: Centimeters.units(distance), choice, lane })
    }
  }

  offers
}

// Stops the search now and then, as the scout does.
fn in_stages(family: Family, counts: Range, wanted: Wanted) -> List<Offer> {
  var drafter = Drafter(family, counts, wanted), allowance = 50
  loop {
    if drafter.search(family.legs, allowance) is some(offers) { return offers }
    allowance *= 2
  }
}

fn expect_same_as_plain(text: Str, wanted: Wanted) {
  pattern = pattern_file.parse(text)
  all = Families.of(pattern)
  var offers = List<Offer>()
  for number in 0..all.size {
    offers += in_stages(all.get(number), pattern.cast_on, wanted)
  }

  expect best_of(offers, wanted) == best_of(plain_offers(pattern, wanted), wanted)
}

test "drafts come to the sizes that knitting every choice does" (
  seed: u32,
  width: u8,
  length: u8?,
  only_symmetrical: Bool,
) {
  text = each(random_pattern.shawl(seed), random_pattern.lopsided(seed))
  trace(text)
  expect_same_as_plain(text, Wanted {
    gauge,
    width: Centimeters.units(1 + 2 * Int(width)),
    length: if length is some(units) { Centimeters.units(1 + Int(units)) } else { none },
    budget: [10, 60, 1000][seed % 3],
    limit: [1, 3, 10, 400][seed / 3 % 4],
    only_symmetrical,
  })
}

test "a section may count several repeats, or none" {
  first = each(
    "row *k2*",
    "row co3, *k1*\nrow bo3, *k1*",
    "row co2, *k1*, co2\nrow bo2, *k1*, bo2",
    "row yo, *k1*, yo",
  )
  last = each("row *k1*\nrow *k3*", "row ssk, *k1*")
  sections =
    "cast on 8..20\nsection spare 1..2\nsection hem 0..3\nsection body 1..3\nsection x 4..5"
  hem = "repeat hem times\n{first}\nend"
  again = if each(true, false) { hem } else { "" }
  expect_same_as_plain(
    "{sections}\n{hem}\nrepeat body times\nrow *k1*\nend\n{again}\nrepeat hem times\n{last}\nend",
    Wanted { ..sample, length: 4.0, budget: each(15, 1000), limit: each(3, 200) },
  )
}

test "drafts leave out the sizes that don't beat the rival" (seed: u32, place: u8) {
  pattern = pattern_file.parse(random_pattern.lopsided(seed))
  all = plain_offers(pattern, sample).sorted_by(offer => offer.rank())
  rival = all.get(place % 6) else return
  expect in_stages(Families.of(pattern).get(0), pattern.cast_on, Wanted { ..sample, rival })
    == all.first_items(min(place % 6, sample.limit))
}

test "drafts give up when they run out of effort or memory" {
  pattern = pattern_file.parse("cast on 1..1000000\nrow *k1*")
  family = Families.of(pattern).get(0)
  var drafter = Drafter(family, pattern.cast_on, sample)
  expect drafter.search(family.legs, 100) is none
  expect drafter.search(family.legs, 100_000) is not none

  drafter = Drafter(family, pattern.cast_on, sample)
  draft = copy drafter.drafts.peek() else panic("it has a draft")
  for _ in 0..max_drafts { drafter.drafts.push(draft, is_better) }
  expect drafter.search(family.legs, 1 << 40) is none
}

// 40 rows come to the length. Each adds two stitches, so a cast-on of 20 comes to the width.
test "a narrow size is found in a very long band" {
  pattern =
    pattern_file.parse("cast on 1..30\nsection a 1..40000\nrepeat a times\nrow yo, *k1*, yo\nend")
  wanted = Wanted { ..sample, width: 50.0, length: 16.0, budget: 1 << 30, limit: 1 }
  family = Families.of(pattern).get(0)
  var drafter = Drafter(family, pattern.cast_on, wanted)
  lane = Survivor { cast_on: 20, widest: 100, is_symmetrical: true }
  expect drafter.search(family.legs, 1 << 40) == [Offer { distance: 0.0, choice: 39, lane }]
}

// Refines a draft whose survey would need a bit for each of 40,000 lengths, on each of 20,000
// needles or more. Returns the drafts that come of it, and then the size that they lead to.
fn refine_too_large(width: Extent, widths: Window) -> (List<Shawls>, List<Offer>?) {
  pattern =
    pattern_file.parse("cast on 20\nsection a 1..40000\nrepeat a times\nrow yo, *k1*, yo\nend")
  family = Families.of(pattern).get(0)
  wanted = Wanted { ..sample, width, length: 8000.0, budget: 1 << 30, limit: 1 }
  var drafter = Drafter(family, pattern.cast_on, wanted)
  (drafter.drafts, drafter.surveyor) = (Heap(), Surveyor { allowance: 1 << 40 })

  shawls = Shawls { dials: family.dials, counts: pattern.cast_on, widths, is_symmetrical: true }
  expect drafter.surveyor.survey(family.legs, shawls, 20_000, max_count) fails :out_of_memory

  drafter.add(shawls, Bound { length_gap: 0, cast_on: 20 })
  draft = drafter.drafts.pop(is_better) else panic("it was just added")
  drafter.refine(family.legs, draft)
  parts = drafter.drafts.unordered().map(part => part.shawls)
  (parts, drafter.search(family.legs, 1 << 40))
}

// 20,000 rows come to both the width and the length.
test "a draft that's too large to survey is split by its longest section" {
  (parts, offers) = refine_too_large(20_010.0, Window { low: 40_020, high: 40_020 })
  expect parts.map(part => "{part.dials[0].lengths}").sorted() == ["1..20000", "20001..40000"]

  lane = Survivor { cast_on: 20, widest: 40_020, is_symmetrical: true }
  expect offers == [Offer { distance: 0.0, choice: 19_999, lane }]
}

// The width is out of reach, and each row gains more of it than it adds to the length.
test "a draft that's too large to survey is split by its widths, if it has more of those" {
  (parts, offers) = refine_too_large(1_000_000.0, Window { low: 0, high: 99_999 })
  expect parts.map(part => (part.widths.low, part.widths.high)).sorted()
    == [(0, 49_999), (50_000, 99_999)]

  lane = Survivor { cast_on: 20, widest: 80_020, is_symmetrical: true }
  expect offers == [Offer { distance: 967_990.0, choice: 39_999, lane }]
}
