// Works out which counts could give a shawl of some width, before any of them is knitted.
import ./families { Dial, times_of }
import ./growth { Growth }
import ./pattern { Range }
import ./plan { Leg }
import ./row { max_count }

// Whole numbers from `low` to `high`, of which there may be none.
pub data Window { low: Int, high: Int }

pub inline fn Window.empty() -> Window { Window { low: 0, high: -1 } }

pub inline fn Window.is_empty(self) -> Bool { @low > @high }

pub inline fn Window.size(self) -> Int { max(@high - @low + 1, 0) }

// Returns the smallest window that holds both.
pub inline fn Window.spanning(self, other: Window) -> Window {
  if other.is_empty() { return self }
  if @is_empty() {
    other
  } else {
    Window { low: min(@low, other.low), high: max(@high, other.high) }
  }
}

// Returns those of the counts whose widest row may be within `widths`, with any of the dials'
// lengths. It leaves out those that are sure to have too few stitches for a row, or too many.
pub fn counts_for(legs: [Leg], dials: [Dial], widths: Window, counts: Range) -> Window {
  // The cast-on counts as a row.
  any_needle = Window { low: 0, high: widths.high.clamp(-1, max_count) }
  least_widest = widths.low.clamp(0, max_count + 1)

  // These go back from the last leg. A needle can only get through the rest with no row too wide if
  // it's within `through`, and can only come to a row that's wide enough if it has `enough`.
  var through = copy any_needle, enough = least_widest
  for leg in reverse legs {
    times = times_of(leg, dials)
    if times.high == 0 { continue }

    growth = growth_of(leg, times) else {
      (through, enough) = (copy any_needle, 0)
      continue
    }

    through = growth.starts_for(through)
    through.high = min(through.high, growth.peak.most_for(any_needle.high))
    enough = min(growth.stitches.fewest_for(enough), growth.peak.fewest_for(least_widest))
  }

  Window { low: max(max(through.low, enough), counts.low), high: min(through.high, counts.high) }
}

inline fn growth_of(leg: Leg, times: Range) -> Growth? {
  once = try leg.pass.trend
  if times == Range.single(1) { return once.growth }
  if once.keeps_scale() { return once.growth.repeated(times.low, times.high) }
  (try once.repeated(times.low, times.high)).growth
}
