// Why a trend stays true of its rows when it's joined to another, or repeated.
part of trend

pub proof fn apply(trend: Trend, rows: [Row], needs_center: Bool, start: Pair) {
  require trend.describes(rows, needs_center)
  claim trend.growth.describes(rows) and suits(rows, needs_center)
  claim trend.holds(start, start.after(rows), rows.size, needs_center)
}

pub proof fn grows(trend: Trend, rows: [Row], needs_center: Bool) {
  require trend.describes(rows, needs_center)
  claim trend.growth.describes(rows) and suits(rows, needs_center)
}

// Needles that are the same stay the same, however narrow they are.
pub proof fn twins_fare_alike(start: Pair, rows: [Row], needs_center: Bool) {
  require suits(rows, needs_center), is_live(start.one), is_live(start.other)
  require start.gaps(needs_center) == (0, 0)

  spec end = start.after(rows)
  claim fare_alike(start, end)
  claim if end.one.failing_line is none { end.gaps(needs_center) == (0, 0) }

  if rows.last() is some(last) {
    spec earlier = rows[..rows.size - 1]
    twins_fare_alike(start, earlier, needs_center)
  }
}

// Any multiple of `before` that goes through the ratio becomes a multiple of `period`.
spec fn leads_to_multiple(before: Int, ratio: Ratio, period: Period) -> Bool {
  before == endless or (before * ratio.makes) % (ratio.uses * period) == 0
}

proof fn still_leads_to_multiple(long: Period, before: Period, ratio: Ratio, period: Period) {
  require is_multiple(long, before), leads_to_multiple(before, ratio, period)
  claim leads_to_multiple(long, ratio, period)
}

proof fn becomes_multiple(before: Period, ratio: Ratio, period: Period, gap: Int, later_gap: Int) {
  require leads_to_multiple(before, ratio, period), gap % before == 0, -endless < gap < endless
  require ratio.uses * later_gap == ratio.makes * gap
  claim later_gap % period == 0

  if before != endless {
    spec factor = before * ratio.makes / (ratio.uses * period)
    prove ratio.uses * later_gap == ratio.uses * (gap / before * factor * period)
  }
}

pub spec fn is_then(whole: Trend, early: Trend, later: Trend) -> Bool {
  growth.joins(whole.growth, early.growth, later.growth)
    and is_product(whole.ratio(), early.ratio(), later.ratio())
    and whole.room >= early.room
    and is_multiple(whole.period, early.period)
    and is_multiple(whole.side_period, early.side_period)
    and (early.ratio().makes == 0 or reaches_later(whole, early, later))
}

spec fn reaches_later(whole: Trend, early: Trend, later: Trend) -> Bool {
  growth.follows(whole.sides(), early.sides(), later.sides())
    and leaves_room(early, whole.room, later.room)
    and leads_to_multiple(whole.period, early.ratio(), later.period)
    and leads_to_multiple(whole.side_period, early.ratio(), later.side_period)
}

proof fn starts_alike(whole: Trend, early: Trend, later: Trend, start: Pair, needs_center: Bool) {
  require is_then(whole, early, later), whole.are_alike(start, needs_center)
  claim early.are_alike(start, needs_center)
}

proof fn goes_on_alike(
  whole: Trend,
  early: Trend,
  later: Trend,
  start: Pair,
  middle: Pair,
  rows: Int,
  needs_center: Bool,
) {
  require reaches_later(whole, early, later),
    whole.are_alike(start, needs_center),
    early.ratio().makes > 0
  require early.carries(start, middle, rows, needs_center),
    is_live(middle.one),
    is_live(middle.other)
  claim later.are_alike(middle, needs_center)

  spec ratio = early.ratio()
  spec (near, far) = start.gaps(needs_center)
  spec (near_after, far_after) = middle.gaps(needs_center)
  becomes_multiple(
    whole.side_period,
    ratio,
    later.side_period,
    if rows % 2 == 0 { near } else { far },
    near_after,
  )
  becomes_multiple(
    whole.side_period,
    ratio,
    later.side_period,
    if rows % 2 == 0 { far } else { near },
    far_after,
  )
  becomes_multiple(
    whole.period,
    ratio,
    later.period,
    start.other.stitches - start.one.stitches,
    middle.other.stitches - middle.one.stitches,
  )
  stays_roomy(
    early,
    whole.room,
    later.room,
    narrower_side(start.one, needs_center),
    narrower_side(middle.one, needs_center),
  )
  stays_roomy(
    early,
    whole.room,
    later.room,
    narrower_side(start.other, needs_center),
    narrower_side(middle.other, needs_center),
  )
}

proof fn stays_roomy(early: Trend, before: Int, room: Int, side: Int, later_side: Int) {
  require leaves_room(early, before, room),
    before <= side < endless,
    early.sides().is_below(side, later_side)
  claim later_side >= room
}

proof fn scales_twice(
  whole: Ratio,
  early: Ratio,
  later: Ratio,
  first: Int,
  middle: Int,
  last: Int,
) {
  require is_product(whole, early, later)
  require early.uses * middle == early.makes * first, later.uses * last == later.makes * middle
  claim whole.uses * last == whole.makes * first

  multiply_both_sides(
    whole.makes * (early.uses * later.uses),
    whole.uses * (early.makes * later.makes),
    first,
  )
}

proof fn carries_twice(
  whole: Trend,
  early: Trend,
  later: Trend,
  start: Pair,
  middle: Pair,
  end: Pair,
  first: Int,
  second: Int,
  needs_center: Bool,
) {
  require is_product(whole.ratio(), early.ratio(), later.ratio()), first >= 0, second >= 0
  require growth.follows(whole.sides(), early.sides(), later.sides()), early.ratio().makes > 0
  require early.carries(start, middle, first, needs_center),
    later.carries(middle, end, second, needs_center)
  claim whole.carries(start, end, first + second, needs_center)

  spec (near, far) = start.gaps(needs_center)
  spec (near_between, far_between) = middle.gaps(needs_center)
  spec (near_after, far_after) = end.gaps(needs_center)
  spec (is_even, ends_even) = ((first + second) % 2 == 0, second % 2 == 0)
  scales_twice(
    whole.ratio(),
    early.ratio(),
    later.ratio(),
    if is_even { near } else { far },
    if ends_even { near_between } else { far_between },
    near_after,
  )
  scales_twice(
    whole.ratio(),
    early.ratio(),
    later.ratio(),
    if is_even { far } else { near },
    if ends_even { far_between } else { near_between },
    far_after,
  )
  keeps_room_twice(whole, early, later, start.one, middle.one, end.one, needs_center)
  keeps_room_twice(whole, early, later, start.other, middle.other, end.other, needs_center)
}

proof fn keeps_room_twice(
  whole: Trend,
  early: Trend,
  later: Trend,
  start: Shawl,
  middle: Shawl,
  end: Shawl,
  needs_center: Bool,
) {
  require is_product(whole.ratio(), early.ratio(), later.ratio())
  require growth.follows(whole.sides(), early.sides(), later.sides()), early.ratio().makes > 0
  require early.keeps_room(start, middle, needs_center), later.keeps_room(middle, end, needs_center)
  claim whole.keeps_room(start, end, needs_center)

  growth.follow(
    whole.sides(),
    early.sides(),
    later.sides(),
    narrower_side(start, needs_center),
    narrower_side(middle, needs_center),
    narrower_side(end, needs_center),
  )
}

// Says how two shawls go through two blocks of rows, one after the other.
proof fn in_two_parts(start: Pair, first: [Row], second: [Row]) {
  require is_live(start.one), is_live(start.other)

  spec middle = start.after(first)
  spec end = middle.after(second)
  claim start.after(first + second) == end
  claim goes_on(middle.one, end.one) and goes_on(middle.other, end.other)

  model.after_both(start.one, first, second)
  model.stays_live(start.one, first)
  model.stays_live(start.other, first)
  model.stays_failed(middle.one, second)
  if middle.one.failing_line is none { model.stays_live(middle.one, second) }
  if middle.other.failing_line is none { model.stays_live(middle.other, second) }
}

spec fn goes_on(middle: Shawl, end: Shawl) -> Bool {
  if middle.failing_line is none {
    is_live(middle) and end.widest >= middle.widest
  } else {
    end == middle
  }
}

pub proof fn holds_for_both(
  whole: Trend,
  early: Trend,
  later: Trend,
  first: [Row],
  second: [Row],
  needs_center: Bool,
  start: Pair,
) {
  require is_then(whole, early, later), later.describes(second, needs_center)
  require early.holds(start, start.after(first), first.size, needs_center)
  claim whole.holds(start, start.after(first + second), (first + second).size, needs_center)

  spec middle = start.after(first)
  spec end = middle.after(second)
  if whole.are_alike(start, needs_center) {
    in_two_parts(start, first, second)
    starts_alike(whole, early, later, start, needs_center)
    if max(end.one.widest, end.other.widest) <= max_count and middle.one.failing_line is none {
      prove fare_alike(start, middle) and early.carries(start, middle, first.size, needs_center)
      if early.ratio().makes == 0 {
        prove whole.ratio().makes == 0
        prove middle.gaps(needs_center) == (0, 0)
        twins_fare_alike(middle, second, needs_center)
      } else {
        goes_on_alike(whole, early, later, start, middle, first.size, needs_center)
        if end.one.failing_line is none {
          carries_twice(
            whole, early, later, start, middle, end, first.size, second.size, needs_center,
          )
        }
      }
    }
  }
}

pub proof fn join(
  whole: Trend,
  early: Trend,
  later: Trend,
  first: [Row],
  second: [Row],
  needs_center: Bool,
) {
  require is_then(whole, early, later),
    early.describes(first, needs_center),
    later.describes(second, needs_center)
  claim whole.describes(first + second, needs_center)

  growth.join(whole.growth, early.growth, later.growth, first, second)
  prove every start: Pair {
    whole.holds(start, start.after(first + second), (first + second).size, needs_center)
  } by {
    holds_for_both(whole, early, later, first, second, needs_center, start)
  }
}

pub spec data Passes { rows: List<Row>, times: Int, needs_center: Bool }

// Whatever rows `once` is true of, `whole` is true of from `fewest` to `most` passes of them.
pub spec fn repeats(whole: Trend, once: Trend, fewest: Int, most: Int) -> Bool {
  opaque
  every passes: Passes { repeats_for(whole, once, fewest, most, passes) }
}

spec fn repeats_for(whole: Trend, once: Trend, fewest: Int, most: Int, passes: Passes) -> Bool {
  if not (fewest <= passes.times <= most and once.describes(passes.rows, passes.needs_center)) {
    return true
  }

  whole.describes(repeated(passes.rows, passes.times), passes.needs_center)
}

pub proof fn repeat(
  whole: Trend,
  once: Trend,
  fewest: Int,
  most: Int,
  rows: [Row],
  times: Int,
  needs_center: Bool,
) {
  require repeats(whole, once, fewest, most),
    fewest <= times <= most,
    once.describes(rows, needs_center)
  claim whole.describes(repeated(rows, times), needs_center)

  unfold repeats(whole, once, fewest, most)
  prove repeats_for(whole, once, fewest, most, Passes { rows, times, needs_center })
}

proof fn one_more_pass(longer: Trend, whole: Trend, once: Trend, done: Int) {
  require repeats(whole, once, done, done), is_then(longer, whole, once), done >= 0
  claim repeats(longer, once, done + 1, done + 1)

  prove every passes: Passes { repeats_for(longer, once, done + 1, done + 1, passes) } by {
    if once.describes(passes.rows, passes.needs_center) {
      repeat(whole, once, done, done, passes.rows, done, passes.needs_center)
      join(longer, whole, once, repeated(passes.rows, done), passes.rows, passes.needs_center)
    }
  }
}

// The needles have room for this many passes that keep their scale.
spec fn has_room_for(once: Trend, times: Int, start: Pair, needs_center: Bool) -> Bool {
  side = min(narrower_side(start.one, needs_center), narrower_side(start.other, needs_center))
  once.are_alike(start, needs_center) and side >= once.room + max(-once.side_gain, 0) * (times - 1)
}

spec fn keeps_gaps(start: Pair, end: Pair, rows: Int, side_gain: Int, needs_center: Bool) -> Bool {
  (near, far) = start.gaps(needs_center)
  end.gaps(needs_center) == (if rows % 2 == 0 { (near, far) } else { (far, near) })
    and narrower_side(end.one, needs_center) >= narrower_side(start.one, needs_center) + side_gain
    and narrower_side(end.other, needs_center)
      >= narrower_side(start.other, needs_center) + side_gain
}

proof fn passes_hold(once: Trend, rows: [Row], times: Int, needs_center: Bool, start: Pair) {
  spec end = start.after(repeated(rows, times))

  require once.describes(rows, needs_center), once.keeps_scale(), times >= 0
  require has_room_for(once, times, start, needs_center),
    max(end.one.widest, end.other.widest) <= max_count

  claim fare_alike(start, end)
  claim if end.one.failing_line is none {
    keeps_gaps(start, end, repeated(rows, times).size, once.side_gain * times, needs_center)
  }

  if times > 0 {
    spec earlier = repeated(rows, times - 1)
    spec middle = start.after(earlier)
    in_two_parts(start, earlier, rows)
    passes_hold(once, rows, times - 1, needs_center, start)
    apply(once, rows, needs_center, middle)
    if middle.one.failing_line is none {
      prove once.are_alike(middle, needs_center)
      if end.one.failing_line is none {
        prove keeps_gaps(middle, end, rows.size, once.side_gain, needs_center)
      }
    }
  }
}

proof fn steady_passes(whole: Trend, once: Trend, fewest: Count, most: Count) {
  require growth.is_repeat(whole.growth, once.growth, fewest, most), most > 0
  require whole.period == once.period, whole.side_period == once.side_period
  require whole.room == min(once.room + max(-once.side_gain, 0) * (most - 1), endless)
  require whole.side_gain == min(once.side_gain * fewest, once.side_gain * most)
  claim repeats(whole, once, fewest, most)

  prove every passes: Passes { repeats_for(whole, once, fewest, most, passes) } by {
    spec (rows, times, needs_center) = (passes.rows, passes.times, passes.needs_center)
    if fewest <= times <= most and once.describes(rows, needs_center) {
      spec all = repeated(rows, times)
      growth.repeat(whole.growth, once.growth, fewest, most, rows, times)
      still_suits(rows, times, needs_center)
      prove whole.side_gain <= once.side_gain * times
      prove every start: Pair { whole.holds(start, start.after(all), all.size, needs_center) } by {
        spec end = start.after(all)
        if whole.are_alike(start, needs_center)
            and max(end.one.widest, end.other.widest) <= max_count {
          passes_hold(once, rows, times, needs_center, start)
        }
      }
    }
  }
}

pub proof fn still_suits(rows: [Row], times: Int, needs_center: Bool) {
  require suits(rows, needs_center)
  claim suits(repeated(rows, times), needs_center)
}
