// What some rows do to the stitch count of any needle that gets through them, in exact arithmetic.
part proofs/growth

import ./model { Row, Shawl, after, is_live, repeated }
import ./plan
import ./reach { Window }
import ./row { Count, Tally, max_count }

// Rows whose numbers pass these limits have no growth, and get no shortcuts. The limits keep the
// products below from overflowing.
const max_term = 1024
const max_offset = 1 << 41

pub type Term = Int where 0 <= it <= max_term
pub type Offset = Int where -max_offset <= it <= max_offset

// The stitches that come out of the rows for each one that goes in, in lowest terms.
pub data Ratio { makes: Term = 1, uses: Term = 1 } where uses > 0

pub inline fn Ratio.is_one(self) -> Bool { @makes == 1 and @uses == 1 }

// Also returns the factor that was taken out.
inline fn reduced(makes: Int, uses: Int) -> (Ratio, Int)? {
  require makes >= 0, uses > 0
  claim if result is some((ratio, common)) {
    common > 0 and ratio.makes * common == makes and ratio.uses * common == uses
  }

  if makes == uses { return (Ratio {}, uses) }
  if makes == 0 { return (Ratio { makes: 0 }, uses) }
  common = makes.gcd(uses)
  (Ratio { makes: try Term.of(makes / common), uses: try Term.of(uses / common) }, common)
}

pub spec fn is_ratio_of(ratio: Ratio, repeat: plan.Repeat?) -> Bool {
  once = repeat else return ratio.makes == 0
  ratio.makes * once.uses == ratio.uses * once.makes
}

// With no open repeat, a row makes the same stitches from any needle that gets through.
pub inline fn ratio_of(repeat: plan.Repeat?) -> Ratio? {
  claim if result is some(ratio) { is_ratio_of(ratio, repeat) }

  once = repeat else return Ratio { makes: 0 }
  (try reduced(once.makes, once.uses)).0
}

// Ties a number to the one that it comes from: `uses * after` is `makes * before`, and from `least`
// to `most` more.
pub data Band { ratio: Ratio = Ratio {}, least: Offset = 0, most: Offset = 0 }

pub spec fn Band.is_below(self, earlier: Int, later: Int) -> Bool {
  @ratio.makes * earlier + @least <= @ratio.uses * later
}

pub spec fn Band.is_above(self, earlier: Int, later: Int) -> Bool {
  @ratio.uses * later <= @ratio.makes * earlier + @most
}

// Most divisors here are 1, and then there's no division to wait for.
inline fn over(number: Int, divisor: Int) -> Int {
  require divisor > 0
  claim result * divisor <= number < (result + 1) * divisor

  if divisor == 1 { number } else { number.floor_div(divisor) }
}

// Returns the band from before this one to after the later one.
pub inline fn Band.then(self, later: Band) -> Band? {
  claim if result is some(whole) {
    follows(whole, self, later) and is_product(whole.ratio, @ratio, later.ratio)
  }

  (ratio, common) = if later.ratio.is_one() {
    (@ratio, 1)
  } else {
    try reduced(@ratio.makes * later.ratio.makes, @ratio.uses * later.ratio.uses)
  }

  whole = Band {
    ratio,
    least: try Offset.of(over(later.ratio.makes * @least + @ratio.uses * later.least, common)),
    most: try Offset.of(over(later.ratio.makes * @most + @ratio.uses * later.most, common)),
  }

  proof bands_follow(whole, self, later, common)
  whole
}

// Returns a band for the larger of two numbers.
inline fn Band.or_else(self, other: Band) -> Band? {
  claim if result is some(wider) { is_larger(wider, self, other) }

  if @ratio == other.ratio {
    return Band { ratio: @ratio, least: max(@least, other.least), most: max(@most, other.most) }
  }

  is_steeper = @ratio.makes * other.ratio.uses >= other.ratio.makes * @ratio.uses
  (steep, flat) = if is_steeper { (self, other) } else { (other, self) }
  most = try Offset.of(over(flat.most * steep.ratio.uses, flat.ratio.uses))
  Band { ..steep, most: max(steep.most, most) }
}

// A count, or the number just past either end of them.
pub type Bound = Int where -1 <= it <= max_count + 1

// No count below this leads to as many stitches.
pub inline fn Band.fewest_for(self, stitches: Bound) -> Bound {
  claim result >= 0
  claim every start: Count {
    every end: Count {
      if @is_above(start, end) and end >= stitches { start >= result }
    }
  }

  if @ratio.is_one() { return (stitches - @most).clamp(0, max_count + 1) }

  missing = @ratio.uses * stitches - @most
  if missing <= 0 { return 0 }
  if @ratio.makes == 0 { return max_count + 1 }
  min(missing.ceil_div(@ratio.makes), max_count + 1)
}

// No count above this leads to as few stitches.
pub inline fn Band.most_for(self, stitches: Bound) -> Bound {
  claim result <= max_count
  claim every start: Count {
    every end: Count {
      if @is_below(start, end) and end <= stitches { start <= result }
    }
  }

  if @ratio.is_one() { return (stitches - @least).clamp(-1, max_count) }

  spare = @ratio.uses * stitches - @least
  if spare < 0 { return -1 }
  if @ratio.makes == 0 { return max_count }
  min(spare / @ratio.makes, max_count)
}

// From the stitches that a needle starts with, `stitches` gives those that it ends with, and `peak`
// the most that it has on the way. It can only get through if it starts within `fit`.
pub data Growth {
  stitches: Band = Band {},
  peak: Band = Band {},
  fit: Window = Window { low: 0, high: max_count },
}

// The growth is true of these rows, on every needle.
pub spec fn Growth.describes(self, rows: [Row]) -> Bool {
  opaque
  every shawl: Shawl {
    if is_live(shawl) { @allows(shawl, after(shawl, rows)) }
  }
}

pub spec fn Growth.allows(self, start: Shawl, end: Shawl) -> Bool {
  if end.widest != start.widest and not @peak.is_above(start.stitches, end.widest) { return false }
  if end.failing_line is not none { return true }

  @stitches.is_below(start.stitches, end.stitches)
    and @stitches.is_above(start.stitches, end.stitches)
    and @peak.is_below(start.stitches, end.widest)
    and @fit.low <= start.stitches <= @fit.high
}

// `fixed` is all of the row but its open repeats.
pub inline fn of_row(fixed: Tally, ratio: Ratio, has_repeat: Bool) -> Growth? {
  claim if result is some(growth) { is_one_row(growth, fixed, ratio, has_repeat) }

  gain = ratio.uses * fixed.makes - ratio.makes * fixed.uses
  stitches = Band { ratio, least: gain, most: gain }
  Growth {
    stitches,
    peak: try Band {}.or_else(stitches),
    fit: Window { low: max(fixed.uses, 1), high: if has_repeat { max_count } else { fixed.uses } },
  }
}

// Returns the counts that may get through these rows, and end within `ends`.
pub inline fn Growth.starts_for(self, ends: Window) -> Window {
  claim leads_to(result, self, ends)

  Window {
    low: max(@fit.low, @stitches.fewest_for(ends.low)),
    high: min(@fit.high, @stitches.most_for(ends.high)),
  }
}

// Returns the growth of these rows followed by the later ones.
pub inline fn Growth.then(self, later: Growth) -> Growth? {
  claim if result is some(whole) {
    joins(whole, self, later)
      and is_product(whole.stitches.ratio, @stitches.ratio, later.stitches.ratio)
  }

  later_peak = try @stitches.then(later.peak)
  whole = Growth {
    stitches: try @stitches.then(later.stitches),
    peak: try @peak.or_else(later_peak),
    fit: @starts_for(later.fit),
  }

  proof growths_join(whole, self, later, later_peak)
  whole
}

// Returns the growth for any number of passes from `fewest` to `most`.
pub inline fn Growth.repeated(self, fewest: Count, most: Count) -> Growth? {
  require @stitches.ratio.is_one(), most > 0
  claim if result is some(whole) { is_repeat(whole, self, fewest, most) }

  (loss, gain) = (@stitches.least, @stitches.most)
  stitches = Band {
    least: try Offset.of(min(loss * fewest, loss * most)),
    most: try Offset.of(max(gain * fewest, gain * most)),
  }

  // A needle that grows is widest in its last pass.
  Ratio { makes, uses } = @peak.ratio
  highest = try Offset.of(@peak.most + makes * try Offset.of(max(gain, 0) * (most - 1)))
  if fewest == 0 {
    peak = Band { ..@peak, least: min(uses - makes, 0) * max_count, most: highest }
    return Growth { stitches, peak }
  }

  lowest = try Offset.of(@peak.least + makes * try Offset.of(max(loss, 0) * (fewest - 1)))
  Growth {
    stitches,
    peak: Band { ..@peak, least: lowest, most: highest },
    fit: Window { ..@fit, low: min(@fit.low + max(-gain, 0) * (fewest - 1), max_count + 1) },
  }
}

// Returns a count that's sure not to lead to more than `max_count` stitches, nor is any below it.
pub inline fn Growth.most_stitches(self) -> Int {
  claim every start: Count {
    every widest: Number {
      if start <= result and @peak.is_above(start, widest.value) { widest.value <= max_count }
    }
  }

  Band { ..@peak, least: @peak.most }.most_for(max_count)
}
