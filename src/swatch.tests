// A loop takes a centimeter in this swatch, which has 19 stitches to 10 cm.
fn fabric_at(stitches: Count, rows: Count) -> Fabric {
  swatch = Swatch { gauge: Gauge { stitches: 38, rows: 26, width: 20.0, length: 10.0 }, yarn: 9.88 }
  Fabric { gauge: Gauge { stitches, rows, width: 10.0, length: 10.0 }, swatch }
}

test "a wider stitch takes more yarn, whatever the rows" {
  loose = fabric_at(16, each(1, 26, 1000))
  expect loose.yarn_for(1600) == 19
  expect loose.yarn_for(1601) == 20
}

// The swatch gives 1.01 m, and 19/16 of that is 1.2 m. 19/16 of 2 m would be rounded up to 3.
test "the yarn is only rounded up once" { expect fabric_at(16, 24).yarn_for(101) == 2 }

// This is the open question in NOTES.md.
test "a stitch that's no wider takes what the swatch gives" {
  tight = fabric_at(each(19, 20, 1000), each(1, 26, 1000))
  expect tight.yarn_for(1900) == 19
  expect tight.yarn_for(1901) == 20
}

test "the yarn doesn't overflow, with any swatch and gauge" {
  (counts, extents) = ([1, max_count], [Extent.units(1), Extent.units(10_000_000)])
  sample = Gauge { stitches: each(counts), rows: each(counts), width: each(extents), length: 1.0 }
  swatch = Swatch { gauge: sample, yarn: 1_000_000.0 }
  gauge = Gauge { ..sample, stitches: each(counts), width: each(extents) }
  expect Fabric { gauge, swatch }.yarn_for(Int.max_value()) >= swatch.yarn_for(Int.max_value())
}
