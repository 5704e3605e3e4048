import ./families { Families }
import ./knitting
import ./pattern { Pattern }
import ./pattern_file
import ./random_pattern
import ./swatch { Centimeters }

const gauge = Gauge { stitches: 20, rows: 25, width: 10.0, length: 10.0 }

const sample = Wanted {
  gauge,
  width: 10.0,
  length: 6.0,
  budget: 1000,
  limit: 3,
  only_symmetrical: false,
}

fn best_of(offers: [Offer], wanted: Wanted) -> List<Offer> {
  copy offers.sorted_by(offer => offer.rank()).first_items(wanted.limit)
}

// Knits each count with each choice in turn.
fn plain_offers(pattern: Pattern, wanted: Wanted) -> List<Offer> {
  var offers = List<Offer>()
  for choice in 0..pattern.choices() {
    stages = plan.plan(pattern, pattern.lengths_of(choice))
    for cast_on in pattern.cast_on.low..=pattern.cast_on.high {
      knitted = knitting.knit(stages, cast_on) catch _ { continue }
      (widest, is_symmetrical) = (knitted.widest(), knitted.is_symmetrical())
      length = 4 * knitted.rows.size
      distance = (5 * widest - wanted.width.units).abs()
        + (length - (wanted.length?.units else length)).abs()
      if distance <= wanted.budget and (is_symmetrical or not wanted.only_symmetrical) {
        lane = Survivor { cast_on, widest, is_symmetrical }
        offers.push(Offer { distance: Centimeters.units(distance), choice, lane })
      }
    }
  }

  offers
}

fn expect_same_as_plain(text: Str, wanted: Wanted) {
  pattern = pattern_file.parse(text)
  all = Families.of(pattern)
  var offers = List<Offer>()
  for number in 0..all.size {
    offers += nearest(all.get(number), pattern.cast_on, wanted, 1 << 40) else panic("it's small")
  }

  expect best_of(offers, wanted) == best_of(plain_offers(pattern, wanted), wanted)
}

test "drafts come to the sizes that knitting every choice does" (
  seed: u32,
  width: u8,
  length: u8?,
  only_symmetrical: Bool,
) {
  text = random_pattern.shawl(seed)
  trace(text)
  expect_same_as_plain(text, Wanted {
    gauge,
    width: Centimeters.units(1 + 2 * Int(width)),
    length: if length is some(units) { Centimeters.units(1 + Int(units)) } else { none },
    budget: [10, 60, 1000][seed % 3],
    limit: [1, 3, 10, 400][seed / 3 % 4],
    only_symmetrical,
  })
}

test "a section may count several repeats, or none" {
  first = each(
    "row *k2*",
    "row co3, *k1*\nrow bo3, *k1*",
    "row co2, *k1*, co2\nrow bo2, *k1*, bo2",
    "row yo, *k1*, yo",
  )
  last = each("row *k1*\nrow *k3*", "row ssk, *k1*")
  sections =
    "cast on 8..20\nsection spare 1..2\nsection hem 0..3\nsection body 1..3\nsection x 4..5"
  hem = "repeat hem times\n{first}\nend"
  again = if each(true, false) { hem } else { "" }
  expect_same_as_plain(
    "{sections}\n{hem}\nrepeat body times\nrow *k1*\nend\n{again}\nrepeat hem times\n{last}\nend",
    Wanted { ..sample, length: 4.0, budget: each(15, 1000), limit: each(3, 200) },
  )
}

test "drafts give up when they run out of effort or memory" {
  pattern = pattern_file.parse("cast on 1..1000000\nrow *k1*")
  family = Families.of(pattern).get(0)
  expect nearest(family, pattern.cast_on, sample, 100) is none
  expect nearest(family, pattern.cast_on, sample, 100_000) is not none
  expect nearest(family, pattern.cast_on, Wanted { ..sample, budget: 1 << 30 }, 1 << 40) is none
}
