import ./families { Families }
import ./gauges { Centimeters }
import ./pattern_file
import ./random_pattern
import ./round_gauge { gauge }

// Small searches are seldom probed or sifted, so this one has a pacer that always asks for both.
test "probing and sifting don't change what's found" (
  seed: u32,
  width: u8,
  only_symmetrical: Bool,
) {
  text = random_pattern.shawl(seed).replace("gap 1..2", "gap 1..4")
  trace(text)
  pattern = pattern_file.parse(text)
  across = Centimeters.units(1 + 2 * Int(width))
  requests: List<Request> = [
    Request { width: across, length: none },
    Request { width: across, length: 6.0 },
  ]
  search = Search { requests, limit: [1, 3, 30][seed % 3], only_symmetrical }

  all = Families.of(pattern)
  var scout = Scout(search)
  for number in 0..all.size {
    scout.pacer = pacer.eager(search)
    scout.add_family(all.get(number), Brief { search, gauge, cast_on: pattern.cast_on })
  }

  expect scout.lists.map(list => list.nearest_first()) == sizes.nearest(pattern, gauge, search)
}

test "the drafts add what's missing from a list, and nothing twice" (seed: u32, width: u8) {
  text = random_pattern.shawl(seed)
  trace(text)
  pattern = pattern_file.parse(text)
  request = Request { width: Centimeters.units(1 + 2 * Int(width)), length: 6.0 }
  search = Search { requests: [request], limit: [1, 3, 30][seed % 3], only_symmetrical: false }
  brief = Brief { search, gauge, cast_on: pattern.cast_on }

  // The second try finds every offer again.
  all = Families.of(pattern)
  var scout = Scout { ..Scout(search), pacer: pacer.generous(search) }
  for number in 0..2 * all.size {
    goal = Goal { request: 0, distances: Window { low: 0, high: 1 << 40 } }
    family = all.get(number / 2)
    var hunt = Hunt { family, brief, goal }
    scout.try_drafts(edit hunt)
  }

  expect scout.lists.map(list => list.nearest_first()) == sizes.nearest(pattern, gauge, search)
}

test "a candidate that's waiting when the drafts finish isn't listed twice" {
  pattern = pattern_file.parse("cast on 10..12\nrow *k1*")
  search = Search {
    requests: [Request { width: 5.0, length: none }],
    limit: 9,
    only_symmetrical: false,
  }

  (family, brief) = (Families.of(pattern).get(0), Brief { search, gauge, cast_on: pattern.cast_on })
  goal = Goal { request: 0, distances: Window { low: 0, high: 100 } }

  var scout = Scout { ..Scout(search), pacer: pacer.generous(search) }
  group = Group { goal, choice: 0, length_gap: 0 }
  _ = scout.candidates.add(
    group,
    Range.single(11),
    family.legs,
    family.dials,
    brief,
    edit scout.lists,
  )
  var hunt = Hunt { family, brief, goal }
  scout.try_drafts(edit hunt)
  scout.candidates.knit(family.legs, brief, edit scout.lists)
  expect scout.lists[0].nearest_first().map(offer => offer.lane.cast_on) == [10, 11, 12]
}
