// Why no count that gives a width is left out.
part of reach

spec fn grows_by(leg: Leg, times: Range, growth: Growth) -> Bool {
  every passes in times.low..=times.high { growth.describes(repeated(leg.pass.written, passes)) }
}

proof fn steady_growth(leg: Leg, times: Range, once: Growth, all: Growth) {
  require once.describes(leg.pass.written), growth_rules.is_repeat(all, once, times.low, times.high)
  claim grows_by(leg, times, all)

  prove every passes in times.low..=times.high {
    all.describes(repeated(leg.pass.written, passes))
  } by {
    growth_rules.repeat(all, once, times.low, times.high, leg.pass.written, passes)
  }
}

// A shawl that's part of the way through, and the lengths for the rest of it.
spec data Midway { shawl: Shawl, lengths: List<Count> }

spec fn bounds_rest(
  legs: [Leg],
  dials: [Dial],
  widths: Window,
  through: Window,
  enough: Int,
) -> Bool {
  opaque
  every midway: Midway { bounds_one(legs, dials, widths, through, enough, midway) }
}

spec fn bounds_one(
  legs: [Leg],
  dials: [Dial],
  widths: Window,
  through: Window,
  enough: Int,
  midway: Midway,
) -> Bool {
  (start, end) = (midway.shawl, after(midway.shawl, rows_for(legs, midway.lengths)))
  if not is_live(start) or not are_within(midway.lengths, dials) { return true }
  if end.failing_line is not none or not widths.has(end.widest) { return true }

  through.has(start.stitches) and (start.widest >= widths.low or start.stitches >= enough)
}

proof fn bound(
  legs: [Leg],
  dials: [Dial],
  widths: Window,
  through: Window,
  enough: Int,
  shawl: Shawl,
  lengths: List<Count>,
) {
  require bounds_rest(legs, dials, widths, through, enough)
  claim bounds_one(legs, dials, widths, through, enough, Midway { shawl, lengths })
}

proof fn bounds_nothing(legs: [Leg], dials: [Dial], widths: Window, through: Window) {
  require through.low <= 0, through.high >= min(widths.high, max_count)
  claim bounds_rest(legs, dials, widths, through, 0)

  prove every midway: Midway { bounds_one(legs, dials, widths, through, 0, midway) } by {
    if is_live(midway.shawl) {
      model.stays_live(midway.shawl, rows_for(legs, midway.lengths))
    }
  }
}

// The bounds before a leg follow from those after it.
spec fn leads_back(
  growth: Growth,
  widths: Window,
  later: Window,
  later_enough: Int,
  through: Window,
  enough: Int,
) -> Bool {
  every start: Count {
    every end: Count {
      every widest: Count {
        if growth.stitches.is_below(start, end)
            and growth.stitches.is_above(start, end)
            and growth.peak.is_below(start, widest)
            and growth.fit.has(start)
            and later.has(end)
            and widest <= widths.high {
          through.has(start)
            and (start >= enough
              or (end < later_enough
                and not (widest >= widths.low and growth.peak.is_above(start, widest))))
        }
      }
    }
  }
}

proof fn goes_back(
  legs: [Leg],
  at: Int,
  dials: [Dial],
  widths: Window,
  growth: Growth,
  times: Range,
  later: Window,
  later_enough: Int,
  through: Window,
  enough: Int,
) {
  require 0 <= at < legs.size, is_worked(legs[at], dials, times), grows_by(legs[at], times, growth)
  require bounds_rest(legs[at + 1..], dials, widths, later, later_enough)
  require leads_back(growth, widths, later, later_enough, through, enough)
  claim bounds_rest(legs[at..], dials, widths, through, enough)

  prove every midway: Midway {
    bounds_one(legs[at..], dials, widths, through, enough, midway)
  } by {
    spec (start, lengths) = (midway.shawl, midway.lengths)
    spec rows = repeated(legs[at].pass.written, model.number(legs[at].times, lengths))
    spec (middle, rest) = (after(start, rows), rows_for(legs[at + 1..], lengths))
    if is_live(start) and are_within(lengths, dials) {
      model.after_both(start, rows, rest)
      model.stays_live(start, rows)
      model.stays_failed(middle, rest)
      if middle.failing_line is none {
        model.stays_live(middle, rest)
        growth_rules.apply(growth, rows, start)
        bound(legs[at + 1..], dials, widths, later, later_enough, middle, lengths)
      }
    }
  }
}
