// Works out which counts could give a shawl of some width, before any of them is knitted.
part proofs/reach

import ./families { Dial, are_within, is_worked, times_of }
import ./model { Shawl, after, is_live, repeated }
import ./growth as growth_rules { Band, Growth }
import ./pattern { Range }
import ./plan { Leg, rows_for }
import ./row { Count, max_count }
import ./trend { Trend }

// Whole numbers from `low` to `high`, of which there may be none.
pub data Window { low: Int, high: Int }

pub inline fn Window.empty() -> Window { Window { low: 0, high: -1 } }

pub inline fn Window.is_empty(self) -> Bool { @low > @high }

pub inline fn Window.size(self) -> Int { max(@high - @low + 1, 0) }

pub spec fn Window.has(self, number: Int) -> Bool { @low <= number <= @high }

// Returns none if it's empty. Otherwise it has to hold only counts.
pub inline fn Window.range(self) -> Range? {
  if @is_empty() { none } else { Range { low: @low, high: @high } }
}

// Returns the smallest window that holds both.
pub inline fn Window.spanning(self, other: Window) -> Window {
  claim every number: Int {
    if @has(number) or other.has(number) { result.has(number) }
  }

  if other.is_empty() { return self }
  if @is_empty() {
    other
  } else {
    Window { low: min(@low, other.low), high: max(@high, other.high) }
  }
}

// A count, and the lengths that it's knitted with.
pub spec data Attempt { cast_on: Int, lengths: List<Count> }

pub spec fn Attempt.shawl(self, legs: [Leg]) -> Shawl {
  after(model.cast_on(@cast_on), rows_for(legs, @lengths))
}

// It's among these counts and lengths, and none of its rows fails.
pub spec fn Attempt.works(self, legs: [Leg], dials: [Dial], counts: Range) -> Bool {
  counts.low <= @cast_on <= counts.high
    and are_within(@lengths, dials)
    and @shawl(legs).failing_line is none
}

// Returns those of the counts whose widest row may be within `widths`, with any of the dials'
// lengths. It leaves out those that are sure to have too few stitches for a row, or too many.
pub fn counts_for(legs: [Leg], dials: [Dial], widths: Window, counts: Range) -> Window {
  // No count that gives such a shawl is left out.
  claim every attempt: Attempt {
    if attempt.works(legs, dials, counts) and widths.has(attempt.shawl(legs).widest) {
      result.has(attempt.cast_on)
    }
  }

  claim counts.low <= result.low and result.high <= counts.high

  // The cast-on counts as a row.
  any_needle = Window { low: 0, high: widths.high.clamp(-1, max_count) }
  least_widest = widths.low.clamp(0, max_count + 1)

  // These go back from the last leg. A needle can only get through the rest with no row too wide if
  // it's within `through`, and can only come to a row that's wide enough if it has `enough`.
  var through = copy any_needle, enough = least_widest
  for at, leg in reverse legs {
    // This is the comment above, as the prover reads it.
    invariant bounds_rest(legs[at..], dials, widths, through, enough)

    spec (later_through, later_enough) = (through, enough)

    times = times_of(leg, dials)
    if times.high == 0 { continue }

    growth = growth_of(leg, times) else {
      (through, enough) = (copy any_needle, 0)
      proof bounds_nothing(legs[at..], dials, widths, through)
      continue
    }

    through = growth.starts_for(through)
    through.high = min(through.high, growth.peak.most_for(any_needle.high))
    enough = min(growth.stitches.fewest_for(enough), growth.peak.fewest_for(least_widest))
    proof goes_back(
      legs, at, dials, widths, growth, times, later_through, later_enough, through, enough,
    )
  }

  found = Window {
    low: max(max(through.low, min(enough, least_widest)), counts.low),
    high: min(through.high, counts.high),
  }

  prove every attempt: Attempt {
    if attempt.works(legs, dials, counts) and widths.has(attempt.shawl(legs).widest) {
      found.has(attempt.cast_on)
    }
  } by {
    bound(legs, dials, widths, through, enough, model.cast_on(attempt.cast_on), attempt.lengths)
  }

  found
}

inline fn growth_of(leg: Leg, times: Range) -> Growth? {
  require times.high > 0
  claim if result is some(growth) { grows_by(leg, times, growth) }

  once = try leg.pass.trend

  if times == Range.single(1) { return once.growth }
  if once.keeps_scale() {
    // Passes that keep their count are all alike.
    if times.low > 0 and once.growth.stitches == Band {} {
      proof steady_growth(leg, times, once.growth, once.growth)
      return once.growth
    }

    all = try once.growth.repeated(times.low, times.high)
    return all
  }

  steep = try leg.pass.trend_for(times.low, times.high)
  steep.growth
}
