import random
import ./by_hand
import ./gauges { Centimeters }
import ./one_by_one
import ./pattern_file
import ./random_pattern
import ./round_gauge { gauge }
import ./shortlist { Survivor }

test "a request is a width, and perhaps a length" {
  expect Request.read("60") == Request { width: 60.0, length: none }
  expect Request.read("62.5x180") == Request { width: 62.5, length: 180.0 }
  expect Request.read(each("", "0", "-5", "60x", "x60", "60.25", "1x2x3", "1000001")) is none
}

test "no nearer size is passed over" (seed: u32, millimeters: u8, only_symmetrical: Bool) {
  text = random_pattern.text(seed).replace("0..40", "5..20")
  trace(text)
  pattern = pattern_file.parse(text)
  limit = 1 + seed % 5
  width = 1 + Int(millimeters)
  requests: List<Request> = [
    Request { width: Centimeters.units(width), length: none },
    Request { width: Centimeters.units(width), length: 2.5 },
  ]

  var by_width = List<(Int, Bool, Int, Int)>(), by_both = List<(Int, Bool, Int, Int)>()
  for choice in 0..pattern.choices() {
    for cast_on in 5..=20 {
      shawl = by_hand.knit(pattern, pattern.lengths_of(choice), cast_on)
      if shawl.failing_row is not none or (only_symmetrical and not shawl.is_symmetrical) {
        continue
      }

      across = (5 * shawl.widest - width).abs()
      along = (4 * shawl.counts.size - 25).abs()
      by_width.push((across, not shawl.is_symmetrical, cast_on, choice))
      by_both.push((across + along, not shawl.is_symmetrical, cast_on, choice))
    }
  }

  found = nearest(pattern, gauge, Search { requests, limit, only_symmetrical })
  expect found[0].map(offer => offer.rank()) == by_width.sorted().first_items(limit)
  expect found[1].map(offer => offer.rank()) == by_both.sorted().first_items(limit)
}

// Sorts all the shawls that work, for each request.
fn plain_nearest(pattern: Pattern, sample: Gauge, search: Search) -> List<List<Offer>> {
  shawls = one_by_one.shawls(pattern, pattern.cast_on)
    .filter(shawl => shawl.is_symmetrical or not search.only_symmetrical)
  search.requests.map(request => {
    offers = shawls.map(shawl => {
      one_by_one.Shawl { cast_on, choice, widest, rows, is_symmetrical } = shawl
      (width, length) = (sample.width_of(widest), sample.length_of(rows))
      distance = (width - request.width).abs() + (length - (request.length else length)).abs()
      Offer { distance, choice, lane: Survivor { cast_on, widest, is_symmetrical } }
    })

    copy offers.sorted_by(offer => offer.rank()).first_items(search.limit)
  })
}

test "the choices that are ruled out aren't among the nearest" (
  seed: u32,
  width: u8,
  length: u8,
  only_symmetrical: Bool,
) {
  text = random_pattern.shawl(seed).replace("gap 1..2", "gap 1..{[2, 2, 2, 12][seed % 4]}")
  trace(text)
  pattern = pattern_file.parse(text)

  // Several stitches may round to the same width, or one may be many millimeters.
  sample = Gauge { ..gauge, stitches: [19, 300, 3][seed % 3], rows: [26, 250, 7][seed / 3 % 3] }
  (across, along) = (Centimeters.units(1 + 3 * Int(width)), Centimeters.units(1 + Int(length)))
  requests: List<Request> = [
    Request { width: across, length: none },
    Request { width: across, length: along },
    Request { width: 900.0, length: 0.1 },
  ]

  search = Search { requests, limit: [1, 3, 10, 400][seed / 9 % 4], only_symmetrical }
  expect nearest(pattern, sample, search) == plain_nearest(pattern, sample, search)
}

test "no size is passed over among steep rows and large gains" (seed: u32, only_symmetrical: Bool) {
  text = random_pattern.large_shawl(seed)
  trace(text)
  pattern = pattern_file.parse(text)
  var rng = random.new(seed), requests = List<Request>()
  lengths: List<Extent?> = [none, 0.1, 6.0]
  for length in lengths {
    width = Centimeters.units(random_pattern.any_size(edit rng, 6_000_000))
    requests.push(Request { width, length })
  }

  search = Search { requests, limit: [1, 3, 40][seed % 3], only_symmetrical }
  expect nearest(pattern, gauge, search) == plain_nearest(pattern, gauge, search)
}

test "many families are searched in parts" {
  sections = "cast on 5..40\nsection a 1..20\nsection b 1..15\nsection c 1..3"
  last = each("row k12\nrow co9, *k1*", "repeat 11 times\nrow k3, *bo1*, yo\nend")
  pattern = pattern_file.parse("{sections}\nrepeat c times\nrow k a, yo, *k b*\nend\n{last}")
  requests: List<Request> = [
    Request { width: 9.0, length: none },
    Request { width: 14.2, length: 1.5 },
  ]
  search = Search { requests, limit: 4, only_symmetrical: false }
  expect nearest(pattern, gauge, search) == plain_nearest(pattern, gauge, search)
}

test "hundreds of counts may be as near as each other" {
  pattern = pattern_file.parse("cast on 1..1500\nsection a 1..2\nrepeat a times\nrow *k1*\nend")
  fine = Gauge { ..gauge, stitches: each(60_000, 20) }
  search = Search {
    requests: [Request { width: 0.1, length: 0.4 }],
    limit: 2000,
    only_symmetrical: false,
  }

  expect nearest(pattern, fine, search) == plain_nearest(pattern, fine, search)
}

test "the only size is found however far off it is" {
  pattern = pattern_file.parse(
    "cast on {each(1, 1_000_000)}\nrepeat {each(1, 1_000_000)} times\nrow *k1*\nend"
  )
  request = Request { width: each(0.1, 1_000_000.0), length: each(0.1, 1_000_000.0) }
  found = nearest(pattern, gauge, Search { requests: [request], limit: 3, only_symmetrical: false })
  expect found[0].map(offer => offer.lane.cast_on) == [pattern.cast_on.low]
}

// Each band is four rows, so 449 is as near as it comes to the 450 that are asked for.
test "a sampler with eight bands gets its sizes" {
  var text = "cast on 41..401\n"
  for band in 1..=8 {
    text += "section band{band} 1..20\nrepeat band{band} times\n"
    text += "row k1, *yo, k2tog*\nrow *p1*\nrow *k1*, center [nupp], *k1*\nrow *p1*\nend\n"
  }

  pattern = pattern_file.parse(text + "row *bo1*")
  request = Request { width: 60.0, length: 180.0 }
  found = nearest(pattern, gauge, Search { requests: [request], limit: 3, only_symmetrical: false })
  expect found[0].all(offer => offer.distance == 0.9 and offer.lane.cast_on == 119)
  expect found[0].map(offer => pattern.lengths_of(offer.choice)) == [
    [1, 1, 10, 20, 20, 20, 20, 20],
    [1, 1, 11, 19, 20, 20, 20, 20],
    [1, 1, 11, 20, 19, 20, 20, 20],
  ]
}

// There are 800 million choices, so a search that goes through them doesn't finish.
test "cutting a repeat into bands doesn't change the nearest size, or put it out of reach" (
  seed: u32,
  only_symmetrical: Bool,
) {
  (whole, cut) = (random_pattern.banded(seed, 1), random_pattern.banded(seed, 4))
  trace(cut)
  var rng = random.new(seed), requests = List<Request>()
  for _ in 0..3 {
    (width, length) = (200 + rng.below(1000), 300 + rng.below(1000))
    requests.push(Request { width: Centimeters.units(width), length: Centimeters.units(length) })
  }

  search = Search { requests, limit: 1, only_symmetrical }
  expect nearest_ranks(cut, search) == nearest_ranks(whole, search)
}

// The choices' numbers are left out, since they depend on the sections.
fn nearest_ranks(text: Str, search: Search) -> List<(Centimeters, Bool, Int)> {
  nearest(pattern_file.parse(text), gauge, search).flat_map(
    offers => offers.map(
      offer => (offer.distance, offer.lane.is_symmetrical, Int(offer.lane.cast_on))
    )
  )
}
