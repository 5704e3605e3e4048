test "a gauge gives widths and lengths" {
  gauge = Gauge { stitches: 21, rows: 28, width: 10.0, length: 10.5 }
  expect gauge.width_of(21) == 10.0
  expect gauge.width_of(100) == 47.6
  expect gauge.width_of(101) == 48.1
  expect gauge.length_of(2) == 0.8
}

test "no count near a width is negative" {
  fine = Gauge { stitches: 300, rows: 250, width: 10.0, length: 10.0 }
  expect fine.stitches_near(0.1, 5) == Window { low: 0, high: 19 }
  expect fine.stitches_near(0.1, 1 << 60) == Window { low: 0, high: max_count }
}

test "the counts near a width are those that are rounded to near it" (
  stitches: u8,
  width: u8,
  wanted: u8,
  slack: u8,
) {
  gauge = Gauge {
    stitches: 1 + Int(stitches),
    rows: 1,
    width: Centimeters.units(1 + Int(width)),
    length: 1.0,
  }

  (target, millimeters) = (Centimeters.units(1 + Int(wanted)), Int(slack % 9) - 1)
  near = gauge.stitches_near(target, millimeters)
  for count in 0..600 {
    is_near = (gauge.width_of(count) - target).abs().units <= millimeters
    expect is_near == (near.low <= count <= near.high)
  }
}
