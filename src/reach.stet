// Works out which counts could give a shawl of some width, before any of them is knitted.
import ./families { Dial, times_of }
import ./pattern { Range }
import ./plan { Leg }
import ./trend { Fit, Peak, max_term, rounding }

// Whole numbers from `low` to `high`, of which there may be none.
pub data Window { low: Int, high: Int }

pub inline fn Window.empty() -> Window { Window { low: 0, high: -1 } }

pub inline fn Window.is_empty(self) -> Bool { @low > @high }

pub inline fn Window.size(self) -> Int { max(@high - @low + 1, 0) }

// Returns the smallest window that holds both.
pub inline fn Window.spanning(self, other: Window) -> Window {
  if other.is_empty() { return self }
  if @is_empty() {
    other
  } else {
    Window { low: min(@low, other.low), high: max(@high, other.high) }
  }
}

// Returns those of the counts whose widest row may be within `widths`, with any of the dials'
// lengths. It leaves out those that are sure to have too few stitches for a row, or too many.
pub fn counts_for(legs: [Leg], dials: [Dial], widths: Window, counts: Range) -> Window {
  (narrowest, widest) = (F64(widths.low) - rounding, F64(widths.high) + rounding)

  // Some row has to be wide enough, and none too wide. The cast-on counts as one.
  var (low, high) = (narrowest, widest)
  var fewest_to_fit = 0.0

  // A leg starts with `slope * count` stitches, and from `least` to `most` more.
  var slope = 1.0, least = 0.0, most = 0.0
  for leg in legs {
    times = times_of(leg, dials)
    if times.high == 0 { continue }

    growth = growth_of(leg, times) else {
      low = 0.0
      break
    }

    peak = growth.peak
    (lower, upper) = (peak.slope * least + peak.least, peak.slope * most + peak.most)
    if slope > 0.0 {
      low = smaller(low, over(narrowest - upper, peak.slope * slope))
      if times.low > 0 {
        high = smaller(high, over(widest - lower, peak.slope * slope))
      }

      fewest_to_fit = larger(fewest_to_fit, over(growth.fit.fewest - rounding - most, slope))
      high = smaller(high, over(growth.fit.most + rounding - least, slope))
    } else {
      if upper >= narrowest { low = 0.0 }
      if lower > widest and times.low > 0 { high = -1.0 }
    }

    slope *= growth.slope
    (least, most) = (growth.slope * least + growth.least, growth.slope * most + growth.most)

    // Past a trend's own limit, the errors could outgrow `rounding`.
    if slope > F64(max_term) or 0.0 < slope < 1.0 / F64(max_term) {
      low = 0.0
      break
    }
  }

  Window {
    low: larger(low, fewest_to_fit).ceil().to_int_clamped(counts.low, counts.high + 1),
    high: high.floor().to_int_clamped(counts.low - 1, counts.high),
  }
}

// Most slopes are 1, and then there's no division to wait for.
inline fn over(number: F64, slope: F64) -> F64 {
  if slope == 1.0 { number } else { number / slope }
}

// A leg turns `stitches` into `slope * stitches`, and from `least` to `most` more. The peak's
// `least` only holds if the leg is worked at all.
data Growth { slope: F64, least: F64, most: F64, peak: Peak, fit: Fit }

inline fn growth_of(leg: Leg, times: Range) -> Growth? {
  once = try leg.pass.trend
  if not once.keeps_scale() {
    all = if times == Range.single(1) { once } else { try once.repeated(times.low, times.high) }
    return Growth {
      slope: all.slope,
      least: all.gain,
      most: all.gain,
      peak: all.peak,
      fit: all.fit,
    }
  }

  gain = once.gain.round_half_even()
  (fewest, most) = (F64(times.low), F64(times.high))
  climb = once.peak.slope * larger(gain, 0.0)
  Growth {
    slope: 1.0,
    least: smaller(gain * fewest, gain * most),
    most: larger(gain * fewest, gain * most),
    peak: Peak {
      slope: once.peak.slope,
      least: once.peak.least + climb * (fewest - 1.0),
      most: once.peak.most + climb * (most - 1.0),
    },
    fit: once.fit.repeated(gain, times.low),
  }
}

// These are one instruction each, since they needn't handle a NaN.
inline fn larger(a: F64, b: F64) -> F64 {
  if a > b { a } else { b }
}

inline fn smaller(a: F64, b: F64) -> F64 {
  if a < b { a } else { b }
}
