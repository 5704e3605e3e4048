// Why each way of building a Growth keeps it true of its rows.
part of growth

pub spec data Number { value: Int }

// A number, what some rows make of it, and what the later rows make of that.
pub spec data Three { first: Int, middle: Int, last: Int }

pub spec fn is_product(whole: Ratio, early: Ratio, later: Ratio) -> Bool {
  whole.makes * (early.uses * later.uses) == whole.uses * (early.makes * later.makes)
}

pub spec fn follows(whole: Band, early: Band, later: Band) -> Bool {
  opaque
  every n: Three { follows_at(whole, early, later, n.first, n.middle, n.last) }
}

pub spec fn follows_at(
  whole: Band,
  early: Band,
  later: Band,
  first: Int,
  middle: Int,
  last: Int,
) -> Bool {
  (whole.is_below(first, last)
      or not (early.is_below(first, middle) and later.is_below(middle, last)))
    and (whole.is_above(first, last)
      or not (early.is_above(first, middle) and later.is_above(middle, last)))
}

pub proof fn follow(whole: Band, early: Band, later: Band, first: Int, middle: Int, last: Int) {
  require follows(whole, early, later)
  claim follows_at(whole, early, later, first, middle, last)
}

spec fn is_scaled(whole: Band, early: Band, later: Band, common: Int) -> Bool {
  common > 0
    and whole.ratio.makes * common == early.ratio.makes * later.ratio.makes
    and whole.ratio.uses * common == early.ratio.uses * later.ratio.uses
    and whole.least * common <= later.ratio.makes * early.least + early.ratio.uses * later.least
    and (whole.most + 1) * common > later.ratio.makes * early.most + early.ratio.uses * later.most
}

proof fn bands_follow(whole: Band, early: Band, later: Band, common: Int) {
  require is_scaled(whole, early, later, common)
  claim follows(whole, early, later)

  prove every n: Three { follows_at(whole, early, later, n.first, n.middle, n.last) } by {
    bands_follow_at(whole, early, later, common, n.first, n.middle, n.last)
  }
}

proof fn bands_follow_at(
  whole: Band,
  early: Band,
  later: Band,
  common: Int,
  first: Int,
  middle: Int,
  last: Int,
) {
  require is_scaled(whole, early, later, common)
  claim follows_at(whole, early, later, first, middle, last)

  spec one = early.ratio.uses * middle - early.ratio.makes * first
  spec two = later.ratio.uses * last - later.ratio.makes * middle
  spec both = whole.ratio.uses * last - whole.ratio.makes * first
  prove both * common == later.ratio.makes * one + early.ratio.uses * two
  if early.least <= one and later.least <= two { mul_monotonic(later.least, two, early.ratio.uses) }
}

// The wider band is above all that either is above, and below all that both are below.
pub spec fn is_larger(wider: Band, one: Band, other: Band) -> Bool {
  covers(wider, one)
    and covers(wider, other)
    and ((wider.ratio == one.ratio and wider.least == one.least)
      or (wider.ratio == other.ratio and wider.least == other.least))
}

spec fn covers(wider: Band, band: Band) -> Bool {
  band.ratio.makes * wider.ratio.uses <= wider.ratio.makes * band.ratio.uses
    and band.most * wider.ratio.uses < (wider.most + 1) * band.ratio.uses
}

proof fn stays_above(wider: Band, band: Band, start: Int, end: Int) {
  require covers(wider, band), start >= 0
  claim if band.is_above(start, end) { wider.is_above(start, end) }

  if band.is_above(start, end) {
    mul_monotonic(band.ratio.makes * wider.ratio.uses, wider.ratio.makes * band.ratio.uses, start)
  }
}

pub spec fn leads_to(starts: Window, growth: Growth, ends: Window) -> Bool {
  every start: Count {
    every end: Count {
      if growth.stitches.is_below(start, end)
          and growth.stitches.is_above(start, end)
          and growth.fit.low <= start <= growth.fit.high
          and ends.low <= end <= ends.high {
        starts.low <= start <= starts.high
      }
    }
  }
}

pub proof fn apply(growth: Growth, rows: [Row], shawl: Shawl) {
  require growth.describes(rows), is_live(shawl)
  claim growth.allows(shawl, after(shawl, rows))
}

// Any rows, one after the other.
pub spec data Blocks { first: List<Row>, second: List<Row> }

pub spec fn joins(whole: Growth, early: Growth, later: Growth) -> Bool {
  opaque
  every rows: Blocks {
    if early.describes(rows.first) and later.describes(rows.second) {
      whole.describes(rows.first + rows.second)
    }
  }
}

pub proof fn join(whole: Growth, early: Growth, later: Growth, first: [Row], second: [Row]) {
  require joins(whole, early, later), early.describes(first), later.describes(second)
  claim whole.describes(first + second)

  spec rows = Blocks { first, second }
  unfold joins(whole, early, later)
  prove whole.describes(rows.first + rows.second)
}

proof fn growths_join(whole: Growth, early: Growth, later: Growth, later_peak: Band) {
  require follows(whole.stitches, early.stitches, later.stitches),
    follows(later_peak, early.stitches, later.peak)
  require is_larger(whole.peak, early.peak, later_peak), leads_to(whole.fit, early, later.fit)
  claim joins(whole, early, later)

  prove every rows: Blocks {
    if early.describes(rows.first) and later.describes(rows.second) {
      whole.describes(rows.first + rows.second)
    }
  } by {
    prove every start: Shawl {
      if is_live(start) { whole.allows(start, after(start, rows.first + rows.second)) }
    } by {
      spec middle = after(start, rows.first)
      spec end = after(middle, rows.second)
      model.after_both(start, rows.first, rows.second)
      model.stays_live(start, rows.first)
      model.stays_failed(middle, rows.second)
      apply(early, rows.first, start)
      stays_above(whole.peak, early.peak, start.stitches, middle.widest)
      if middle.failing_line is none {
        model.stays_live(middle, rows.second)
        follow(
          whole.stitches, early.stitches, later.stitches, start.stitches, middle.stitches,
          end.stitches,
        )
        follow(later_peak, early.stitches, later.peak, start.stitches, middle.stitches, end.widest)
      }
    }
  }
}

pub spec fn is_repeat(whole: Growth, once: Growth, fewest: Int, most: Int) -> Bool {
  (loss, gain) = (once.stitches.least, once.stitches.most)
  Ratio { makes, uses } = once.peak.ratio
  once.stitches.ratio.is_one()
    and whole.stitches.ratio.is_one()
    and whole.peak.ratio == once.peak.ratio
    and whole.stitches.least <= min(loss * fewest, loss * most)
    and whole.stitches.most >= max(gain * fewest, gain * most)
    and whole.peak.most >= once.peak.most + makes * (max(gain, 0) * (most - 1))
    and if fewest == 0 {
      whole.peak.least <= min(uses - makes, 0) * max_count
        and whole.fit.low <= 0
        and whole.fit.high >= max_count
    } else {
      whole.peak.least <= once.peak.least + makes * (max(loss, 0) * (fewest - 1))
        and whole.fit.low <= once.fit.low + max(-gain, 0) * (fewest - 1)
        and whole.fit.high >= once.fit.high
    }
}

// Says what exactly this many passes do.
spec fn allows_passes(once: Growth, times: Int, start: Shawl, end: Shawl) -> Bool {
  (loss, gain) = (once.stitches.least, once.stitches.most)
  if times == 0 { return end == start }

  (lowest, highest) = (max(loss, 0) * (times - 1), max(gain, 0) * (times - 1))
  if end.widest != start.widest and not once.peak.is_above(start.stitches + highest, end.widest) {
    return false
  }

  if end.failing_line is not none { return true }

  start.stitches + loss * times <= end.stitches <= start.stitches + gain * times
    and once.peak.is_below(start.stitches + lowest, end.widest)
    and once.fit.low + max(-gain, 0) * (times - 1) <= start.stitches <= once.fit.high
}

proof fn passes_grow(once: Growth, rows: [Row], times: Int, start: Shawl) {
  require once.describes(rows), once.stitches.ratio.is_one(), is_live(start), times >= 0
  claim allows_passes(once, times, start, after(start, repeated(rows, times)))

  if times > 0 {
    spec middle = after(start, repeated(rows, times - 1))
    spec end = after(middle, rows)
    passes_grow(once, rows, times - 1, start)
    model.stays_live(start, repeated(rows, times - 1))
    model.stays_failed(middle, rows)
    if middle.failing_line is none { model.stays_live(middle, rows) }

    one_more_pass(once, times, start, middle, end)
  }
}

proof fn one_more_pass(once: Growth, times: Int, start: Shawl, middle: Shawl, end: Shawl) {
  require times > 0,
    is_live(start),
    once.stitches.ratio.is_one(),
    allows_passes(once, times - 1, start, middle)
  require end.widest >= middle.widest
  require if middle.failing_line is none { once.allows(middle, end) } else { end == middle }
  claim allows_passes(once, times, start, end)
}

pub proof fn repeat(whole: Growth, once: Growth, fewest: Int, most: Int, rows: [Row], times: Int) {
  require is_repeat(whole, once, fewest, most), once.describes(rows), 0 <= fewest <= times <= most
  claim whole.describes(repeated(rows, times))

  prove every start: Shawl {
    if is_live(start) { whole.allows(start, after(start, repeated(rows, times))) }
  } by {
    passes_grow(once, rows, times, start)
    model.stays_live(start, repeated(rows, times))
    passes_are_allowed(whole, once, fewest, most, times, start, after(start, repeated(rows, times)))
  }
}

proof fn passes_are_allowed(
  whole: Growth,
  once: Growth,
  fewest: Int,
  most: Int,
  times: Int,
  start: Shawl,
  end: Shawl,
) {
  require is_repeat(whole, once, fewest, most), 0 <= fewest <= times <= most
  require is_live(start), end.widest >= start.widest, allows_passes(once, times, start, end)
  claim whole.allows(start, end)

  spec (loss, gain) = (once.stitches.least, once.stitches.most)
  spec (makes, uses) = (once.peak.ratio.makes, once.peak.ratio.uses)
  prove min(loss * fewest, loss * most) <= loss * times
  mul_monotonic(times - 1, most - 1, max(gain, 0))
  prove makes * start.stitches + min(uses - makes, 0) * max_count <= uses * start.stitches
}

pub spec fn is_one_row(growth: Growth, fixed: Tally, ratio: Ratio, has_repeat: Bool) -> Bool {
  gain = ratio.uses * fixed.makes - ratio.makes * fixed.uses
  growth.stitches.ratio == ratio
    and growth.stitches.least == gain
    and growth.stitches.most == gain
    and is_larger(growth.peak, Band {}, growth.stitches)
    and growth.fit.low == max(fixed.uses, 1)
    and growth.fit.high == if has_repeat { max_count } else { fixed.uses }
}

// The row's open repeats make stitches in the ratio.
pub spec fn scales(fixed: Tally, ratio: Ratio, has_repeat: Bool, stitches: Int, made: Int) -> Bool {
  stitches >= max(fixed.uses, 1)
    and (has_repeat or stitches == fixed.uses)
    and ratio.uses * (made - fixed.makes) == ratio.makes * (stitches - fixed.uses)
}

pub proof fn one_row_grows(
  growth: Growth,
  fixed: Tally,
  ratio: Ratio,
  has_repeat: Bool,
  next: Row,
  start: Shawl,
) {
  require is_one_row(growth, fixed, ratio, has_repeat), is_live(start)
  require if model.work(next.layout, start.stitches, start.center) is some(made) {
    scales(fixed, ratio, has_repeat, start.stitches, made.stitches)
  }

  claim growth.allows(start, after(start, [next]))

  spec end = model.after_row(start, next)
  stays_above(growth.peak, growth.stitches, start.stitches, end.widest)
  if end.failing_line is none { mul_monotonic(end.stitches, end.widest, ratio.uses) }
}

pub proof fn stays_narrow(growth: Growth, rows: [Row], start: Shawl) {
  require growth.describes(rows), is_live(start), start.stitches <= growth.most_stitches()
  claim after(start, rows).widest <= max_count
}
