// Turns loops into meters of yarn, by the designer's swatch.
import ./gauges { Gauge, Ruler }
import ./row { Count }

pub type Meters = Decimal(2)

// The upper limit is far past any shawl, and keeps the products below from overflowing.
pub type Yarn = Meters where 0 < it <= 1_000_000

// `gauge` has the whole swatch's counts and extents, and `yarn` is what it took.
pub data Swatch { gauge: Gauge, yarn: Yarn }

// The gauge that a shawl is knitted at, and the swatch that its yarn is worked out from.
pub data Fabric { gauge: Gauge, swatch: Swatch }

pub fn read_yarn(text: Str) -> Yarn? { Yarn.of(try Meters.read(text)) }

// Returns whole meters. Each stitch of the swatch is taken to be one loop.
pub fn Swatch.yarn_for(self, loops: Int) -> i128 {
  require loops >= 0

  // There's enough yarn, and less than a meter to spare. The swatch's yarn is in centimeters here.
  claim 100 * result * @gauge.stitches * @gauge.rows >= loops * @yarn.units
  claim 100 * (result - 1) * @gauge.stitches * @gauge.rows < loops * @yarn.units

  divisor = i128(100 * @gauge.stitches * @gauge.rows)
  (i128(loops) * @yarn.units + divisor - 1) / divisor
}

// Returns whole meters. The yarn grows with a stitch's width or its height, whichever grew more. A
// smaller stitch is given as much as the swatch's.
pub fn Fabric.yarn_for(self, loops: Int) -> i128 {
  require loops >= 0
  claim @is_enough(result, loops) and not @is_enough(result - 1, loops)

  // Whatever the gauge, there's never less than the swatch gives. At its own, there's no more.
  claim result >= @swatch.yarn_for(loops)
  claim if @gauge == @swatch.gauge { result == @swatch.yarn_for(loops) }

  sample = @swatch.gauge
  by_width = scaled_yarn(@swatch.yarn, sample.rows, sample.across(), @gauge.across(), loops)
  by_height = scaled_yarn(@swatch.yarn, sample.stitches, sample.along(), @gauge.along(), loops)
  max(max(by_width, by_height), @swatch.yarn_for(loops))
}

// Returns whole meters, scaled by a stitch's size in one direction: its size by the knitter's `own`
// ruler, over its size by the swatch's. The swatch took `yarn`, and has this many `lines` of
// stitches in that direction, which are its rows for a width and its columns for a height.
fn scaled_yarn(yarn: Yarn, lines: Count, sample: Ruler, own: Ruler, loops: Int) -> i128 {
  require lines > 0 and loops >= 0
  spec needed = loops * yarn.units * (own.extent.units * sample.count)
  spec as_large = sample.extent.units * own.count
  claim 100 * result * sample.count * lines * as_large >= needed
  claim 100 * (result - 1) * sample.count * lines * as_large < needed
  claim if own == sample {
    100 * (result - 1) * sample.count * lines < loops * yarn.units
  }

  // The stitches in a line cancel out, between the swatch's yarn for a stitch and its size of one.
  // Leaving them out keeps the product from overflowing.
  divisor = i128(100 * lines * own.count) * sample.extent.units
  (i128(loops) * yarn.units * own.extent.units + divisor - 1) / divisor
}

// The meters cover the loops at the swatch's rate, at that rate times the width of a stitch here
// over its width in the swatch, and likewise for its height. Both sides are multiplied out, so that
// nothing is rounded.
pub spec fn Fabric.is_enough(self, meters: i128, loops: Int) -> Bool {
  sample = @swatch.gauge
  (bought, needed) = (100 * meters * sample.stitches * sample.rows, loops * @swatch.yarn.units)
  (wide, as_wide) = (@gauge.width.units * sample.stitches, sample.width.units * @gauge.stitches)
  (tall, as_tall) = (@gauge.length.units * sample.rows, sample.length.units * @gauge.rows)
  bought >= needed and bought * as_wide >= needed * wide and bought * as_tall >= needed * tall
}
