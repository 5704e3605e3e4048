// The prover can't reason about exact floats, so the lanes' arithmetic is checked here.
import random { Rng }
import ./needle { Needle }
import ./pattern_file
import ./random_pattern

// A wrong number of repeats can't get past `fits`, so only the exact multiples are at risk.
test "every repeat is found to fit every needle that it divides" {
  var missed = 0
  for uses in 1..=max_count {
    fitter = Fitter.of(Stretch { fixed: Tally {}, repeat: Tally { uses } })
    for times in 0..=max_count / uses {
      available = F32(times * uses)
      repeats = fitter.repeats(available)
      if repeats != F32(times) or not fitter.fits(available, repeats) { missed += 1 }
      if uses > 1 and fitter.fits(available + 1.0, fitter.repeats(available + 1.0)) { missed += 1 }
    }
  }

  expect missed == 0
}

// A quotient never falls as its dividend rises, so it's enough to look beside each multiple.
test "every division of half stitches is rounded the right way" {
  var missed = 0
  for spacing in 2..=2 * max_count {
    (run, step) = (Run { first: 0, spacing, times: 1, gain: 1 }, F32(spacing))
    for passed in 1..=2 * max_count / spacing {
      (center, whole) = (F32(passed * spacing), F32(passed))
      is_exact = gain_before(run, whole + 1.0, center - 1.0) == 2.0 * whole
        and gain_before(run, whole + 1.0, center) == 2.0 * whole + 1.0
        and gain_before(run, whole + 1.0, center + 1.0) == 2.0 * whole + 2.0
        and steps_within(center - 1.0, step) == whole - 1.0
        and steps_within(center, step) == whole
        and divides(step, center)
        and not divides(step, center - 1.0)
        and not divides(step, center + 1.0)
      if not is_exact { missed += 1 }
    }
  }

  expect missed == 0
}

// Returns how many stitches the stretch uses, with some number of its repeats.
fn some_width(edit rng: Rng, stretch: Stretch) -> Int {
  once = stretch.repeat else return stretch.fixed.uses
  stretch.fixed.uses + once.uses * (random_pattern.any_size(edit rng, max_count) / once.uses)
}

// Most of these fit the row, and the rest just miss.
fn needle_for(edit rng: Rng, planned: PlannedRow) -> Needle {
  (stitches, center) = match planned.shape {
    :across(stretch, _) => {
      all = some_width(edit rng, stretch)
      from_edge = random_pattern.any_size(edit rng, 2 * all + 1) - 1
      (all, [all, from_edge, 2 * all - from_edge][rng.below(3)])
    }
    :centered(first, motif, second) => {
      before = some_width(edit rng, first)
      (before + motif.uses + some_width(edit rng, second), 2 * before + motif.uses)
    }
  }

  misses = [-1, 1, 0, 0, 0, 0, 0, 0]
  on_needle = (stitches + misses[rng.below(8)]).clamp(0, max_count)
  Needle { stitches: on_needle, center: (center + misses[rng.below(8)]).clamp(0, 2 * on_needle) }
}

test "a lane works a row of any size just as the proved code does" (seed: u32) {
  text = random_pattern.large_row(seed)
  trace(text)

  // The motif in the last row keeps the center from being forgotten.
  pattern = pattern_file.parse("{text}\nrepeat 1 times\nrow center [k1]\nend")
  legs = plan.legs(pattern, [])
  [:row(planned)] = legs[0].pass.stages else panic("it's one row")
  var rng = random.new(seed)
  for _ in 0..20 {
    var needles = List<Needle>(), block = Block {}
    for k in 0..width {
      needles.push(needle_for(edit rng, planned))
      (block.stitches[k], block.center[k]) = (F32(needles[k].stitches), F32(needles[k].center))
    }

    block.work_pass(legs[0].pass)
    for k, before in needles {
      worked = before.work(planned) catch _ {
        expect (block.stitches[k], block.rows[k]) == (failed, 0.0)
        continue
      }

      Needle { stitches, center } = worked.made.turned()
      expect (block.stitches[k], block.center[k], block.rows[k])
        == (F32(stitches), F32(center), 1.0)
      expect before.center != before.stitches or (block.lean[k] == 0.0) == (center == stitches)
    }
  }
}
