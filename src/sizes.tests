import ./by_hand
import ./pattern_file
import ./random_pattern

// A stitch is 5 mm wide and a row is 4 mm long, so that nothing is rounded.
const gauge = Swatch { stitches: 20, rows: 25, width: 10.0, length: 10.0, yarn: 5.0 }

test "a request is a width, and perhaps a length" {
  expect Request.read("60") == Request { width: 60.0, length: none }
  expect Request.read("62.5x180") == Request { width: 62.5, length: 180.0 }
  expect Request.read(each("", "0", "-5", "60x", "x60", "60.25", "1x2x3", "1000001")) is none
}

test "no nearer size is passed over" (seed: u32, millimeters: u8, only_symmetrical: Bool) {
  text = random_pattern.text(seed).replace("0..40", "5..20")
  trace(text)
  pattern = pattern_file.parse(text)
  limit = 1 + seed % 5
  width = 1 + Int(millimeters)
  requests: List<Request> = [
    Request { width: Centimeters.units(width), length: none },
    Request { width: Centimeters.units(width), length: 2.5 },
  ]

  var by_width = List<(Int, Bool, Int, Int)>(), by_both = List<(Int, Bool, Int, Int)>()
  for choice in 0..6 {
    for cast_on in 5..=20 {
      shawl = by_hand.knit(pattern, pattern.lengths_of(choice), cast_on)
      if shawl.failing_row is not none or (only_symmetrical and not shawl.is_symmetrical) {
        continue
      }

      across = (5 * max(cast_on, shawl.counts.max() else 0) - width).abs()
      along = (4 * shawl.counts.size - 25).abs()
      by_width.push((across, not shawl.is_symmetrical, cast_on, choice))
      by_both.push((across + along, not shawl.is_symmetrical, cast_on, choice))
    }
  }

  found = nearest(pattern, gauge, Search { requests, limit, only_symmetrical })
  expect found[0].map(offer => offer.rank()) == by_width.sorted().first_items(limit)
  expect found[1].map(offer => offer.rank()) == by_both.sorted().first_items(limit)
}
