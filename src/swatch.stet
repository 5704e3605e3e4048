// Turns stitches and rows into centimeters by a gauge, and loops into meters by the designer's
// swatch.
import ./reach { Window }
import ./row { Count, max_count }

pub type Centimeters = Decimal(1)
pub type Meters = Decimal(2)

// The upper limits are far past any shawl, and keep the products below from overflowing.
pub type Extent = Centimeters where 0 < it <= 1_000_000
pub type Yarn = Meters where 0 < it <= 1_000_000

// This many stitches come to `width`, and this many rows to `length`.
pub data Gauge { stitches: Count, rows: Count, width: Extent, length: Extent }
  where stitches > 0 and rows > 0

// `gauge` has the whole swatch's counts and extents, and `yarn` is what it took.
pub data Swatch { gauge: Gauge, yarn: Yarn }

// The gauge that a shawl is knitted at, and the swatch that its yarn is worked out from.
pub data Fabric { gauge: Gauge, swatch: Swatch }

pub fn read_extent(text: Str) -> Extent? { Extent.of(try Centimeters.read(text)) }

pub fn read_yarn(text: Str) -> Yarn? { Yarn.of(try Meters.read(text)) }

pub fn Gauge.width_of(self, stitches: Count) -> Centimeters {
  claim is_nearest(result, @width, stitches, @stitches)

  scale(@width, stitches, @stitches)
}

pub fn Gauge.length_of(self, rows: Count) -> Centimeters {
  claim is_nearest(result, @length, rows, @rows)

  scale(@length, rows, @rows)
}

// It's within half a millimeter of the gauge's extent in proportion, and a half is rounded up.
pub spec fn is_nearest(measure: Centimeters, extent: Extent, count: Int, gauge_count: Int) -> Bool {
  (2 * measure.units - 1) * gauge_count
    <= 2 * extent.units * count
    < (2 * measure.units + 1) * gauge_count
}

// Rounds to the nearest millimeter.
fn scale(extent: Extent, count: Count, gauge_count: Count) -> Centimeters {
  require gauge_count > 0

  Centimeters.units((2 * extent.units * count + gauge_count) / (2 * gauge_count))
}

// Returns how many millimeters the count's measure is above the one that's wanted.
pub spec fn excess(extent: Extent, count: Int, gauge_count: Int, wanted: Extent) -> Int {
  require gauge_count > 0

  (2 * extent.units * count + gauge_count) / (2 * gauge_count) - wanted.units
}

pub spec fn Gauge.width_gap(self, stitches: Int, width: Extent) -> Int {
  excess(@width, stitches, @stitches, width).abs()
}

pub spec fn Gauge.length_gap(self, rows: Int, length: Extent) -> Int {
  excess(@length, rows, @rows, length).abs()
}

// Returns the counts of stitches whose width is within this many millimeters.
pub fn Gauge.stitches_near(self, width: Extent, millimeters: Int) -> Window {
  claim every stitches: Count {
    if @width_gap(stitches, width) <= millimeters { result.has(stitches) }
  }

  counts_near(@width, @stitches, width, millimeters)
}

pub fn Gauge.rows_near(self, length: Extent, millimeters: Int) -> Window {
  claim every rows: Count {
    if @length_gap(rows, length) <= millimeters { result.has(rows) }
  }

  counts_near(@length, @rows, length, millimeters)
}

// Returns how near to the length a shawl can come, if it has some number of these rows.
pub fn Gauge.least_length_gap(self, rows: Window, length: Extent) -> Int {
  claim every count in rows.low..=rows.high { result <= @length_gap(count, length) }
  claim if rows.low == rows.high { result == @length_gap(rows.low, length) }

  (too_long, too_short) = (@length_of(rows.low) - length, length - @length_of(rows.high))
  max(max(too_long.units, too_short.units), 0)
}

pub fn Gauge.least_width_gap(self, stitches: Window, width: Extent) -> Int {
  @sideways().least_length_gap(stitches, width)
}

// This undoes `scale`.
fn counts_near(extent: Extent, gauge_count: Count, wanted: Extent, millimeters: Int) -> Window {
  require gauge_count > 0
  claim every count: Count {
    if excess(extent, count, gauge_count, wanted).abs() <= millimeters { result.has(count) }
  }

  (shortest, longest) = (max(wanted.units - millimeters, 0), wanted.units + millimeters)
  low = max((gauge_count * (2 * shortest - 1)).ceil_div(2 * extent.units), 0)
  past_longest = gauge_count.checked_mul(2 * longest + 1)
    else return Window { low, high: max_count }
  Window { low, high: min((past_longest - 1).floor_div(2 * extent.units), max_count) }
}

// Returns whole meters. Each stitch of the swatch is taken to be one loop.
pub fn Swatch.yarn_for(self, loops: Int) -> i128 {
  require loops >= 0

  // There's enough yarn, and less than a meter to spare. The swatch's yarn is in centimeters here.
  claim 100 * result * @gauge.stitches * @gauge.rows >= loops * @yarn.units
  claim 100 * (result - 1) * @gauge.stitches * @gauge.rows < loops * @yarn.units

  divisor = i128(100 * @gauge.stitches * @gauge.rows)
  (i128(loops) * @yarn.units + divisor - 1) / divisor
}

// Returns whole meters. The yarn grows with a stitch's width or its height, whichever grew more. A
// smaller stitch is given as much as the swatch's.
pub fn Fabric.yarn_for(self, loops: Int) -> i128 {
  require loops >= 0
  claim @is_enough(result, loops) and not @is_enough(result - 1, loops)

  // Whatever the gauge, there's never less than the swatch gives. At its own, there's no more.
  claim result >= @swatch.yarn_for(loops)
  claim if @gauge == @swatch.gauge { result == @swatch.yarn_for(loops) }

  turned = Swatch { ..@swatch, gauge: @swatch.gauge.sideways() }
  by_width = @swatch.yarn_by_width(@gauge, loops)
  by_height = turned.yarn_by_width(@gauge.sideways(), loops)
  max(max(by_width, by_height), @swatch.yarn_for(loops))
}

fn Gauge.sideways(self) -> Gauge {
  Gauge { stitches: @rows, rows: @stitches, width: @length, length: @width }
}

// Returns whole meters, scaled by the width of a stitch at the knitter's gauge.
fn Swatch.yarn_by_width(self, own: Gauge, loops: Int) -> i128 {
  require loops >= 0
  spec needed = loops * @yarn.units * (own.width.units * @gauge.stitches)
  spec narrow = @gauge.width.units * own.stitches
  claim 100 * result * @gauge.stitches * @gauge.rows * narrow >= needed
  claim 100 * (result - 1) * @gauge.stitches * @gauge.rows * narrow < needed
  claim if own == @gauge {
    100 * (result - 1) * @gauge.stitches * @gauge.rows < loops * @yarn.units
  }

  // The swatch's stitches cancel out, between its yarn for a stitch and its width of one.
  divisor = i128(100 * @gauge.rows * own.stitches) * @gauge.width.units
  (i128(loops) * @yarn.units * own.width.units + divisor - 1) / divisor
}

// The meters cover the loops at the swatch's rate, at that rate times the width of a stitch here
// over its width in the swatch, and likewise for its height. Both sides are multiplied out, so that
// nothing is rounded.
pub spec fn Fabric.is_enough(self, meters: i128, loops: Int) -> Bool {
  sample = @swatch.gauge
  (bought, needed) = (100 * meters * sample.stitches * sample.rows, loops * @swatch.yarn.units)
  (wide, as_wide) = (@gauge.width.units * sample.stitches, sample.width.units * @gauge.stitches)
  (tall, as_tall) = (@gauge.length.units * sample.rows, sample.length.units * @gauge.rows)
  bought >= needed and bought * as_wide >= needed * wide and bought * as_tall >= needed * tall
}

test "a swatch gives sizes and yarn" {
  gauge = Gauge { stitches: 21, rows: 28, width: 10.0, length: 10.5 }
  swatch = Swatch { gauge, yarn: 5.88 }
  expect gauge.width_of(21) == 10.0
  expect gauge.width_of(100) == 47.6
  expect gauge.width_of(101) == 48.1
  expect gauge.length_of(2) == 0.8
  expect swatch.yarn_for(10_000) == 100
  expect swatch.yarn_for(10_001) == 101
}

test "no count near a width is negative" {
  fine = Gauge { stitches: 300, rows: 250, width: 10.0, length: 10.0 }
  expect fine.stitches_near(0.1, 5) == Window { low: 0, high: 19 }
  expect fine.stitches_near(0.1, 1 << 60) == Window { low: 0, high: max_count }
}

test "the counts near a width are those that are rounded to near it" (
  stitches: u8,
  width: u8,
  wanted: u8,
  slack: u8,
) {
  gauge = Gauge {
    stitches: 1 + Int(stitches),
    rows: 1,
    width: Centimeters.units(1 + Int(width)),
    length: 1.0,
  }

  (target, millimeters) = (Centimeters.units(1 + Int(wanted)), Int(slack % 9) - 1)
  near = gauge.stitches_near(target, millimeters)
  for count in 0..600 {
    is_near = (gauge.width_of(count) - target).abs().units <= millimeters
    expect is_near == (near.low <= count <= near.high)
  }
}
