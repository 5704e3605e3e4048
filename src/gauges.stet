// Turns stitches and rows into centimeters by a gauge, and back.
import ./reach { Window }
import ./row { Count, max_count }

pub type Centimeters = Decimal(1)

// The upper limit is far past any shawl, and keeps the products below from overflowing.
pub type Extent = Centimeters where 0 < it <= 1_000_000

// This many stitches come to `width`, and this many rows to `length`.
pub data Gauge { stitches: Count, rows: Count, width: Extent, length: Extent }
  where stitches > 0 and rows > 0

// One direction of a gauge: this many stitches across, or rows along, come to `extent`.
pub data Ruler { count: Count, extent: Extent } where count > 0

pub inline fn Gauge.across(self) -> Ruler { Ruler { count: @stitches, extent: @width } }

pub inline fn Gauge.along(self) -> Ruler { Ruler { count: @rows, extent: @length } }

pub fn read_extent(text: Str) -> Extent? { Extent.of(try Centimeters.read(text)) }

pub fn Gauge.width_of(self, stitches: Count) -> Centimeters {
  claim is_nearest(result, @width, stitches, @stitches)

  @across().measure(stitches)
}

pub fn Gauge.length_of(self, rows: Count) -> Centimeters {
  claim is_nearest(result, @length, rows, @rows)

  @along().measure(rows)
}

// It's within half a millimeter of the gauge's extent in proportion, and a half is rounded up.
pub spec fn is_nearest(measure: Centimeters, extent: Extent, count: Int, gauge_count: Int) -> Bool {
  (2 * measure.units - 1) * gauge_count
    <= 2 * extent.units * count
    < (2 * measure.units + 1) * gauge_count
}

// Returns how many millimeters the count's measure is above the one that's wanted.
pub spec fn excess(extent: Extent, count: Int, gauge_count: Int, wanted: Extent) -> Int {
  require gauge_count > 0

  (2 * extent.units * count + gauge_count) / (2 * gauge_count) - wanted.units
}

pub spec fn Gauge.width_gap(self, stitches: Int, width: Extent) -> Int {
  excess(@width, stitches, @stitches, width).abs()
}

pub spec fn Gauge.length_gap(self, rows: Int, length: Extent) -> Int {
  excess(@length, rows, @rows, length).abs()
}

// Returns the counts of stitches whose width is within this many millimeters.
pub fn Gauge.stitches_near(self, width: Extent, millimeters: Int) -> Window {
  claim every stitches: Count {
    if @width_gap(stitches, width) <= millimeters { result.has(stitches) }
  }

  @across().counts_near(width, millimeters)
}

pub fn Gauge.rows_near(self, length: Extent, millimeters: Int) -> Window {
  claim every rows: Count {
    if @length_gap(rows, length) <= millimeters { result.has(rows) }
  }

  @along().counts_near(length, millimeters)
}

// Returns how near to the length a shawl can come, if it has some number of these rows.
pub fn Gauge.least_length_gap(self, rows: Window, length: Extent) -> Int {
  claim every count in rows.low..=rows.high { result <= @length_gap(count, length) }
  claim if rows.low == rows.high { result == @length_gap(rows.low, length) }

  @along().least_gap(rows, length)
}

// Returns how near to the width a shawl can come, if its widest row has some number of these
// stitches.
pub fn Gauge.least_width_gap(self, stitches: Window, width: Extent) -> Int {
  claim every count in stitches.low..=stitches.high { result <= @width_gap(count, width) }
  claim if stitches.low == stitches.high { result == @width_gap(stitches.low, width) }

  @across().least_gap(stitches, width)
}

// Rounds to the nearest millimeter.
inline fn Ruler.measure(self, count: Count) -> Centimeters {
  Centimeters.units((2 * @extent.units * count + @count) / (2 * @count))
}

// This undoes `measure`.
inline fn Ruler.counts_near(self, wanted: Extent, millimeters: Int) -> Window {
  claim every count: Count {
    if excess(@extent, count, @count, wanted).abs() <= millimeters { result.has(count) }
  }

  (shortest, longest) = (max(wanted.units - millimeters, 0), wanted.units + millimeters)
  low = max((@count * (2 * shortest - 1)).ceil_div(2 * @extent.units), 0)
  past_longest = @count.checked_mul(2 * longest + 1) else return Window { low, high: max_count }
  Window { low, high: min((past_longest - 1).floor_div(2 * @extent.units), max_count) }
}

inline fn Ruler.least_gap(self, counts: Window, wanted: Extent) -> Int {
  (over, under) = (@measure(counts.low) - wanted, wanted - @measure(counts.high))
  max(max(over.units, under.units), 0)
}
