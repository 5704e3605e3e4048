import ./families { Families }
import ./one_by_one
import ./pattern_file
import ./random_pattern
import ./shortlist { Survivor }

test "a probe leaves just the counts that could beat the rival" (
  seed: u32,
  width: u8,
  rival_count: u8,
  is_symmetrical: Bool,
) {
  text = random_pattern.shawl(seed).replace("gap 1..2", "gap 2")
  trace(text)
  pattern = pattern_file.parse(text)
  (low, high) = (width % 100, width % 100 + 2 + seed % 5)
  lane = Survivor { cast_on: rival_count % 90, widest: 0, is_symmetrical }
  rival = Offer { distance: 0.0, choice: seed % 20, lane }
  target = Target {
    as_near: Window { low, high },
    nearer: Window { low: low + 1, high: high - 1 },
    rival,
    only_symmetrical: false,
  }

  all = Families.of(pattern)
  var left = Window.empty(), estimated = Window.empty()
  for number in 0..all.size {
    family = all.get(number)
    (legs, dials, first_choice) = (family.legs, family.dials, family.first_choice)
    left = left.spanning(target.probe(legs, dials, first_choice, pattern.cast_on).0)
    estimated = estimated.spanning(target.estimate(legs, dials, first_choice, pattern.cast_on))
  }

  var winners = Window.empty()
  for shawl in one_by_one.shawls(pattern, pattern.cast_on) {
    wins_tie = (not shawl.is_symmetrical, shawl.cast_on, shawl.choice) <= rival.rank_in_a_tie()
    if low < shawl.widest < high or (wins_tie and low <= shawl.widest <= high) {
      winners = winners.spanning(Window { low: shawl.cast_on, high: shawl.cast_on })
    }
  }

  expect left == winners
  expect estimated.spanning(winners) == estimated
}

test "a probe breaks a tie by the count, and then by the choice" {
  // A count comes to 40 stitches with the choice that's 40 less the count.
  pattern =
    pattern_file.parse("cast on 1\nsection a 0..9\nrepeat a times\nrow co1, *k1*\nend\nrow *k1*")
  family = Families.of(pattern).get(0)
  (choice, high) = each((4, 34), (5, 35), (6, 35))
  lane = Survivor { cast_on: 35, widest: 40, is_symmetrical: false }
  target = Target {
    as_near: Window { low: 40, high: 40 },
    nearer: Window.empty(),
    rival: Offer { distance: 0.0, choice, lane },
    only_symmetrical: false,
  }

  (left, _) = target.probe(family.legs, family.dials, 0, Range { low: 0, high: 39 })
  expect left == Window { low: 31, high }
}

test "a probe may take several batches" {
  pattern = pattern_file.parse("cast on 1\nrow *k{each(16_385, 17_000)}*")
  everything = Window { low: 1, high: 40_000 }
  target = Target {
    as_near: everything,
    nearer: Window.empty(),
    rival: none,
    only_symmetrical: true,
  }

  (left, _) = target.probe(plan.legs(pattern, []), [], 0, Range { low: 0, high: 40_000 })
  expect left.high == 2 * left.low and left.low > batch_size
}
