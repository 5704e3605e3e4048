// What some rows do to any needle that's wide enough, worked out without knitting them.
//
// A needle is *roomy* if it has `room` half stitches on each side of its center, which keeps the
// center inside each row's open repeat. Add whole repeats to a roomy needle, and it fares just as
// it did: it fails on the same row or none, and is as symmetrical. Only `max_count` can stop it.
import ./plan { Shape, Stretch }
import ./row { Count, Tally, max_count }

// The stitches that come out of the rows for each one that goes in, in lowest terms.
pub data Ratio { makes: Int = 1, uses: Int = 1 }

// From `stitches`, the widest row has `slope * stitches` and from `least` to `most` more.
pub data Peak { slope: F64 = 1.0, least: F64 = 0.0, most: F64 = 0.0 }

// A needle can only get through if its stitches are within these.
pub data Fit { fewest: F64 = 0.0, most: F64 = F64.infinity() }

// A needle that gets through has `slope * stitches + gain` stitches, where `slope` is the ratio. If
// it's roomy, each side has at least `slope * half stitches + side_gain`. Whole repeats are a
// multiple of `period` stitches in all, and of `side_period` half stitches on each side.
pub data Trend {
  ratio: Ratio = Ratio {},
  slope: F64 = 1.0,
  gain: F64 = 0.0,
  peak: Peak = Peak {},
  fit: Fit = Fit {},
  room: F64 = 0.0,
  side_gain: F64 = 0.0,
  period: Period = 1,
  side_period: Period = 1,
}

pub type Period = Int where 1 <= it <= endless

// This stands for any period that's too long to fit on a needle.
const endless = 1 << 22

// Rows have no trend if their ratio has a larger term, which keeps the F64s' errors below 0.001.
pub const max_term = 1024
pub const rounding = 0.01

// Returns none if the two sides of a motif grow at different rates.
pub fn of_row(shape: Shape, needs_center: Bool) -> Trend? {
  match shape {
    :across(stretch, shaping) => across(stretch, shaping.lead, needs_center)
    :centered(first, motif, second) => centered(first, motif, second)
  }
}

// With no open repeat, a row makes the same stitches from any needle that gets through.
fn ratio_of(repeat: Tally?) -> Ratio? {
  once = repeat else return Ratio { makes: 0 }
  reduced(once.makes, once.uses)
}

fn reduced(makes: Int, uses: Int) -> Ratio? {
  if makes == uses { return Ratio {} }
  common = makes.gcd(uses)
  ratio = Ratio { makes: makes / common, uses: uses / common }
  if max(ratio.makes, ratio.uses) <= max_term { ratio } else { none }
}

// `uses` and `makes` are for the row's fixed stitches.
fn one_row(ratio: Ratio, uses: Int, makes: Int, has_repeat: Bool) -> Trend {
  slope = F64(ratio.makes) / F64(ratio.uses)
  gain = F64(makes) - slope * F64(uses)
  Trend {
    ratio,
    slope,
    gain,
    peak: Peak {}.or_else(Peak { slope, least: gain, most: gain }),
    fit: Fit {
      fewest: F64(max(uses, 1)),
      most: if has_repeat { F64.infinity() } else { F64(uses) },
    },
  }
}

fn across(stretch: Stretch, lead: Tally, needs_center: Bool) -> Trend? {
  fixed = stretch.fixed
  once: Tally = stretch.repeat else Tally { uses: 1 }
  var trend =
    one_row(try ratio_of(stretch.repeat), fixed.uses, fixed.makes, stretch.repeat is not none)
  trend.room = F64(2 * max(lead.uses, fixed.uses - lead.uses) + 1)
  is_shaped = once.uses != once.makes
  if is_shaped { trend.side_period = 2 * once.uses } else { trend.period = once.uses }

  // A center that's forgotten after each row is back in the middle.
  trend.side_gain = trend.gain
  if needs_center {
    lead_gain = F64(lead.makes) - trend.slope * F64(lead.uses)
    stray = if is_shaped { F64(once.uses + once.makes) } else { 0.0 }
    trend.side_gain = 2.0 * (min(lead_gain, trend.gain - lead_gain) - stray)
    if trend.slope > 0.0 {
      trend.room = max(trend.room, (1.0 - trend.side_gain) / trend.slope)
    }
  }

  trend
}

fn centered(first: Stretch, motif: Tally, second: Stretch) -> Trend? {
  repeat = first.repeat else second.repeat
  ratio = try ratio_of(repeat)
  if second.repeat is not none and ratio_of(second.repeat) != ratio { return none }

  (near, far) = (first.fixed, second.fixed)
  (uses, makes) = (near.uses + motif.uses + far.uses, near.makes + motif.makes + far.makes)
  var trend = one_row(ratio, uses, makes, repeat is not none)
  near_gain = F64(2 * near.makes + motif.makes) - trend.slope * F64(2 * near.uses + motif.uses)
  trend.side_gain = min(near_gain, 2.0 * trend.gain - near_gain)
  trend.room = F64(2 * max(near.uses, far.uses) + motif.uses + 1)
  trend.side_period = both(2 * (first.repeat?.uses else 1), 2 * (second.repeat?.uses else 1))
  trend
}

// Returns the shortest period that's a multiple of each.
pub fn both(one: Period, other: Period) -> Period {
  if other == 1 or other == one { return one }
  if one == 1 { return other }
  min(one / one.gcd(other) * other, endless)
}

// Returns the period before some rows that becomes a multiple of `period` after them.
fn Ratio.period_before(self, period: Period) -> Period {
  if @makes == @uses or period == endless { return period }
  min(@uses * (period / period.gcd(@makes)), endless)
}

// Returns bounds for the wider of two rows.
fn Peak.or_else(self, other: Peak) -> Peak {
  most = max(@most, other.most)
  if @slope == other.slope {
    return Peak { slope: @slope, least: max(@least, other.least), most }
  }

  if @slope > other.slope { Peak { ..self, most } } else { Peak { ..other, most } }
}

// Returns the trend of these rows followed by the later ones.
pub fn Trend.then(self, later: Trend) -> Trend? {
  var trend = self
  trend.peak = @peak.or_else(Peak {
    slope: later.peak.slope * @slope,
    least: later.peak.slope * @gain + later.peak.least,
    most: later.peak.slope * @gain + later.peak.most,
  })

  trend.gain = later.slope * @gain + later.gain
  trend.side_gain = later.slope * @side_gain + later.side_gain

  // Once only the fixed stitches are left, needles that differed by whole repeats are the same.
  if @ratio.makes == 0 { return trend }

  per_stitch = 1.0 / @slope
  trend.fit.fewest = max(@fit.fewest, (later.fit.fewest - @gain) * per_stitch)
  trend.fit.most = min(@fit.most, (later.fit.most - @gain) * per_stitch)
  trend.room = max(@room, (later.room - @side_gain) * per_stitch)
  trend.period = both(@period, @ratio.period_before(later.period))
  trend.side_period = both(@side_period, @ratio.period_before(later.side_period))
  if not later.keeps_scale() {
    trend.ratio = try reduced(@ratio.makes * later.ratio.makes, @ratio.uses * later.ratio.uses)
    trend.slope = F64(trend.ratio.makes) / F64(trend.ratio.uses)
  }

  trend
}

// Returns whether the rows add the same number of stitches to every needle.
pub fn Trend.keeps_scale(self) -> Bool { @ratio.makes == @ratio.uses }

// Returns that number, if there is one.
pub fn Trend.steady_gain(self) -> Int? {
  if @keeps_scale() { @gain.round_half_even().to_int(-max_count, max_count) } else { none }
}

// Returns a trend for any number of passes from `fewest` to `most`. If those differ, its gain and
// peak are only upper bounds, and its fit is unknown.
pub fn Trend.repeated(self, fewest: Count, most: Count) -> Trend? {
  if most == 0 { return Trend {} }
  if fewest == 1 and most == 1 { return self }
  if not @keeps_scale() {
    return if fewest == most { @compounded(most) } else { none }
  }

  // A needle gains whole numbers, so these lose the errors that many passes would add up.
  (gain, side_gain) = (@gain.round_half_even(), (@side_gain - rounding).ceil())
  climb = @peak.slope * max(gain, 0.0) * F64(most - 1)
  Trend {
    ..self,
    gain: max(gain * F64(fewest), gain * F64(most)),
    peak: Peak { ..@peak, least: @peak.least + climb, most: @peak.most + climb },
    fit: if fewest == most { @fit.repeated(gain, most) } else { Fit {} },
    room: @room + max(-side_gain, 0.0) * F64(most - 1),
    side_gain: min(side_gain * F64(fewest), side_gain * F64(most)),
  }
}

// Returns the fit for at least this many passes, which each add `gain` stitches.
pub inline fn Fit.repeated(self, gain: F64, times: Count) -> Fit {
  if times == 0 { return Fit {} }
  Fit { fewest: @fewest + max(-gain, 0.0) * F64(times - 1), most: @most }
}

// Any ratio but 0 passes `max_term` within ten passes, and more than that are rarely written.
fn Trend.compounded(self, times: Count) -> Trend? {
  if times > 10 { return none }
  var trend = self
  for _ in 1..times { trend = try trend.then(self) }
  trend
}

// Returns the fewest half stitches that each side of a roomy needle has.
pub fn Trend.least_side(self) -> F64 { (@room + rounding).ceil() }

// Returns a count that's sure not to lead to more than `max_count` stitches, nor is any below it.
pub fn Trend.most_stitches(self) -> F64 {
  ((F64(max_count) - @peak.most - rounding) / @peak.slope).floor()
}
