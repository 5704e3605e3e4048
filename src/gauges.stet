// Turns stitches and rows into centimeters by a gauge, and back.
import ./reach { Window }
import ./row { Count, max_count }

pub type Centimeters = Decimal(1)

// The upper limit is far past any shawl, and keeps the products below from overflowing.
pub type Extent = Centimeters where 0 < it <= 1_000_000

// This many stitches come to `width`, and this many rows to `length`.
pub data Gauge { stitches: Count, rows: Count, width: Extent, length: Extent }
  where stitches > 0 and rows > 0

pub fn read_extent(text: Str) -> Extent? { Extent.of(try Centimeters.read(text)) }

pub fn Gauge.width_of(self, stitches: Count) -> Centimeters {
  claim is_nearest(result, @width, stitches, @stitches)

  scale(@width, stitches, @stitches)
}

pub fn Gauge.length_of(self, rows: Count) -> Centimeters {
  claim is_nearest(result, @length, rows, @rows)

  scale(@length, rows, @rows)
}

// It's within half a millimeter of the gauge's extent in proportion, and a half is rounded up.
pub spec fn is_nearest(measure: Centimeters, extent: Extent, count: Int, gauge_count: Int) -> Bool {
  (2 * measure.units - 1) * gauge_count
    <= 2 * extent.units * count
    < (2 * measure.units + 1) * gauge_count
}

// Rounds to the nearest millimeter.
fn scale(extent: Extent, count: Count, gauge_count: Count) -> Centimeters {
  require gauge_count > 0

  Centimeters.units((2 * extent.units * count + gauge_count) / (2 * gauge_count))
}

// Returns how many millimeters the count's measure is above the one that's wanted.
pub spec fn excess(extent: Extent, count: Int, gauge_count: Int, wanted: Extent) -> Int {
  require gauge_count > 0

  (2 * extent.units * count + gauge_count) / (2 * gauge_count) - wanted.units
}

pub spec fn Gauge.width_gap(self, stitches: Int, width: Extent) -> Int {
  excess(@width, stitches, @stitches, width).abs()
}

pub spec fn Gauge.length_gap(self, rows: Int, length: Extent) -> Int {
  excess(@length, rows, @rows, length).abs()
}

// Returns the counts of stitches whose width is within this many millimeters.
pub fn Gauge.stitches_near(self, width: Extent, millimeters: Int) -> Window {
  claim every stitches: Count {
    if @width_gap(stitches, width) <= millimeters { result.has(stitches) }
  }

  counts_near(@width, @stitches, width, millimeters)
}

pub fn Gauge.rows_near(self, length: Extent, millimeters: Int) -> Window {
  claim every rows: Count {
    if @length_gap(rows, length) <= millimeters { result.has(rows) }
  }

  counts_near(@length, @rows, length, millimeters)
}

// Returns how near to the length a shawl can come, if it has some number of these rows.
pub fn Gauge.least_length_gap(self, rows: Window, length: Extent) -> Int {
  claim every count in rows.low..=rows.high { result <= @length_gap(count, length) }
  claim if rows.low == rows.high { result == @length_gap(rows.low, length) }

  (too_long, too_short) = (@length_of(rows.low) - length, length - @length_of(rows.high))
  max(max(too_long.units, too_short.units), 0)
}

pub fn Gauge.least_width_gap(self, stitches: Window, width: Extent) -> Int {
  @sideways().least_length_gap(stitches, width)
}

// This undoes `scale`.
fn counts_near(extent: Extent, gauge_count: Count, wanted: Extent, millimeters: Int) -> Window {
  require gauge_count > 0
  claim every count: Count {
    if excess(extent, count, gauge_count, wanted).abs() <= millimeters { result.has(count) }
  }

  (shortest, longest) = (max(wanted.units - millimeters, 0), wanted.units + millimeters)
  low = max((gauge_count * (2 * shortest - 1)).ceil_div(2 * extent.units), 0)
  past_longest = gauge_count.checked_mul(2 * longest + 1)
    else return Window { low, high: max_count }
  Window { low, high: min((past_longest - 1).floor_div(2 * extent.units), max_count) }
}

pub fn Gauge.sideways(self) -> Gauge {
  Gauge { stitches: @rows, rows: @stitches, width: @length, length: @width }
}
