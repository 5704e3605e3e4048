import sim
import ./by_hand
import ./disagreements { is_stopped, mesh }
import ./gauges { Gauge }
import ./pattern_file
import ./picks { pick_size }
import ./random_pattern
import ./round_gauge { gauge }
import ./size_table
import ./swatch { Swatch }

const sample = Fabric { gauge, swatch: Swatch { gauge, yarn: 5.0 } }

test "a size isn't offered if the lanes got it wrong" {
  sim.allow_panics(2)
  pattern = pattern_file.parse(mesh)
  request = Request { width: 3.5, length: 1.0 }
  lane = Survivor { cast_on: 6, widest: 6, is_symmetrical: true }
  right = Offer { distance: 0.7, choice: 0, lane }
  offer = each(
    right,
    Offer { ..right, distance: 0.5 },
    Offer { ..right, lane: Survivor { ..lane, widest: 7 } },
    Offer { ..right, lane: Survivor { ..lane, is_symmetrical: false } },
    Offer { ..right, lane: Survivor { ..lane, cast_on: 4 } },
  )

  expect is_stopped(() => { _ = size_table.text(pattern, sample, request, [offer]) })
    == (offer != right)
  expect is_stopped(() => { _ = pick_size(pattern, sample, request, offer) }) == (offer != right)
}

// This counts the stitches on the needle, and doesn't look at what each is said to take.
test "the yarn covers every stitch that a shawl makes, at the swatch's rate" (seed: u32) {
  text = each(random_pattern.text(seed), random_pattern.shawl(seed))
  trace(text)
  pattern = pattern_file.parse(text)
  lengths = pattern.lengths_of(seed % pattern.choices())

  // At a meter for each stitch, rounding up can't hide one that's left out.
  swatch = Swatch { gauge, yarn: 500.0 }
  bulky = Fabric { gauge: Gauge { ..gauge, stitches: each(20, 19, 21, 1000) }, swatch }
  for cast_on in 0..=40 {
    shawl = by_hand.knit(pattern, lengths, cast_on)
    if shawl.failing_row is not none { continue }

    lane = Survivor { cast_on, widest: shawl.widest, is_symmetrical: shawl.is_symmetrical }
    expect measure(pattern, lengths, lane, bulky).yarn >= cast_on + shawl.counts.sum()
  }
}
