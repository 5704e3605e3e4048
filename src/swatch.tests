import ./gauges { Extent }
import ./row { Count, max_count }

// A loop takes a centimeter in this swatch, which has 19 stitches and 26 rows to 10 cm.
fn fabric_at(stitches: Count, rows: Count) -> Fabric {
  swatch = Swatch { gauge: Gauge { stitches: 38, rows: 26, width: 20.0, length: 10.0 }, yarn: 9.88 }

  Fabric { gauge: Gauge { stitches, rows, width: 10.0, length: 10.0 }, swatch }
}

test "a swatch gives whole meters" {
  gauge = Gauge { stitches: 21, rows: 28, width: 10.0, length: 10.5 }
  swatch = Swatch { gauge, yarn: 5.88 }
  expect swatch.yarn_for(10_000) == 100
  expect swatch.yarn_for(10_001) == 101
}

test "a wider stitch takes more yarn, if its height grew less" {
  loose = fabric_at(16, each(22, 26, 1000))
  expect loose.yarn_for(1600) == 19
  expect loose.yarn_for(1601) == 20
}

test "a taller stitch takes more yarn, if its width grew less" {
  loose = fabric_at(each(14, 19, 1000), 18)
  expect loose.yarn_for(1800) == 26
  expect loose.yarn_for(1801) == 27
}

// The swatch gives 1.01 m, and 19/16 of that is 1.2 m. 19/16 of 2 m would be rounded up to 3.
test "the yarn is only rounded up once" {
  expect each(fabric_at(16, 24), fabric_at(19, 22)).yarn_for(101) == 2
}

test "a stitch that's no wider or taller takes what the swatch gives" {
  tight = fabric_at(each(19, 20, 1000), each(26, 27, 1000))
  expect tight.yarn_for(1900) == 19
  expect tight.yarn_for(1901) == 20
}

test "the yarn doesn't overflow, with any swatch and gauge" {
  (counts, extents) = ([1, max_count], [Extent.units(1), Extent.units(10_000_000)])
  (extent, own_count, own_extent) = (each(extents), each(counts), each(extents))
  sample = Gauge { stitches: each(counts), rows: each(counts), width: extent, length: extent }

  swatch = Swatch { gauge: sample, yarn: 1_000_000.0 }
  gauge = Gauge { stitches: own_count, rows: own_count, width: own_extent, length: own_extent }

  expect Fabric { gauge, swatch }.yarn_for(Int.max_value()) >= swatch.yarn_for(Int.max_value())
}
