// Why the trend of a single row is true of it.
part of trend

spec fn leaves_room(trend: Trend, before: Int, room: Int) -> Bool {
  before == endless or trend.ratio().makes * before + trend.side_gain >= trend.ratio().uses * room
}

spec fn is_across(trend: Trend, stretch: Stretch, lead: Tally, needs_center: Bool) -> Bool {
  (fixed, ratio) = (stretch.fixed, trend.ratio())
  once = stretch.repeat else Tally { uses: 1 }
  is_shaped = once.uses != once.makes
  gain = ratio.uses * fixed.makes - ratio.makes * fixed.uses
  lead_gain = ratio.uses * lead.makes - ratio.makes * lead.uses
  stray = if is_shaped { ratio.uses * (once.uses + once.makes) } else { 0 }
  growth.is_ratio_of(ratio, stretch.repeat)
    and growth.is_one_row(trend.growth, fixed, ratio, stretch.repeat is not none)
    and trend.room > 2 * max(lead.uses, fixed.uses - lead.uses)
    and (if is_shaped { trend.side_period == 2 * once.uses } else { trend.period == once.uses })
    and trend.side_gain
      == (if needs_center { 2 * (min(lead_gain, gain - lead_gain) - stray) } else { gain })
    and (not needs_center or ratio.makes == 0 or leaves_room(trend, trend.room, 1))
}

spec fn is_centered(trend: Trend, first: Stretch, motif: Tally, second: Stretch) -> Bool {
  ratio = trend.ratio()
  least_gain = min(side_gain_of(ratio, first, motif), side_gain_of(ratio, second, motif))
  whole_row(first, motif, second) is some(fixed)
    and growth.is_one_row(
      trend.growth,
      fixed,
      ratio,
      first.repeat is not none or second.repeat is not none,
    )
    and is_beside(trend, first, motif)
    and is_beside(trend, second, motif)
    and trend.side_gain == least_gain
}

spec fn whole_row(first: Stretch, motif: Tally, second: Stretch) -> Tally? {
  (try first.fixed.plus(motif)).plus(second.fixed)
}

spec fn side_gain_of(ratio: Ratio, side: Stretch, motif: Tally) -> Int {
  ratio.uses * (2 * side.fixed.makes + motif.makes)
    - ratio.makes * (2 * side.fixed.uses + motif.uses)
}

spec fn is_beside(trend: Trend, side: Stretch, motif: Tally) -> Bool {
  if trend.room <= 2 * side.fixed.uses + motif.uses { return false }
  once = side.repeat else return true
  growth.is_ratio_of(trend.ratio(), side.repeat) and is_multiple(trend.side_period, 2 * once.uses)
}

pub proof fn divides(number: Int, long: Period, short: Period) {
  require is_multiple(long, short), number % long == 0, -endless < number < endless
  claim number % short == 0
}

pub proof fn product_divides(number: Int, factor: Int, period: Int) {
  require period > 0, number == factor * period
  claim number % period == 0 and number / period == factor
}

// The ratio can stand in for the repeat that it came from.
proof fn in_ratio(ratio: Ratio, once: plan.Repeat, made: Int, used: Int) {
  require growth.is_ratio_of(ratio, once)
  claim (once.uses * made >= once.makes * used) == (ratio.uses * made >= ratio.makes * used)
  claim (once.uses * made <= once.makes * used) == (ratio.uses * made <= ratio.makes * used)
}

proof fn repeats_scale(ratio: Ratio, stretch: Stretch, repeats: Int) {
  require stretch.repeat is none or growth.is_ratio_of(ratio, stretch.repeat), repeats >= 0

  spec (used, made) = (needle.uses(stretch, repeats), needle.makes(stretch, repeats))
  claim used >= stretch.fixed.uses and made >= stretch.fixed.makes
  claim ratio.uses * (made - stretch.fixed.makes) == ratio.makes * (used - stretch.fixed.uses)
}

spec fn fits(stretch: Stretch, half_stitches: Int) -> Bool {
  2 * needle.uses(stretch, needle.repeats_in(stretch, half_stitches)) == half_stitches
}

proof fn fit_alike(stretch: Stretch, one: Int, other: Int) {
  require one > 2 * stretch.fixed.uses, other > 2 * stretch.fixed.uses
  require if stretch.repeat is some(once) { (other - one) % (2 * once.uses) == 0 }
  claim fits(stretch, one) == fits(stretch, other)
  claim if fits(stretch, one) { stretch.repeat is not none }

  if stretch.repeat is some(once) {
    spec more = (other - one) / (2 * once.uses)
    spec repeats = needle.repeats_in(stretch, one)
    if fits(stretch, one) {
      product_divides(other - 2 * stretch.fixed.uses, repeats + more, 2 * once.uses)
    }
  }
}

// The center is `into` half stitches past some `whole` repeats.
proof fn gain_in_repeats(once: [model.Stitch], times: Int, whole: Int, into: Int) {
  spec (uses, makes) = (model.uses(once), model.makes(once))

  require model.is_balanced(once), times >= 0, whole >= 0, 0 < into <= 2 * uses

  claim model.gained_before(model.repeated(once, times), 2 * uses * whole + into)
    == 2 * (makes - uses) * min(times, whole)
      + (if times > whole { model.gained_before(once, into) } else { 0 })
      + (if times > whole + 1 { model.gained_before(once, into - 2 * uses) } else { 0 })

  if times > 0 {
    gain_in_repeats(once, times - 1, whole, into)
    model.one_more_repeat(once, times - 1, 2 * uses * whole + into)
    model.gain_limits(once, 2 * uses * whole + into - 2 * uses * (times - 1))
  }
}

// Returns where a row puts the center, before that's kept on the needle.
spec fn moved(stretch: Stretch, shaping: Shaping, stitches: Int, center: Int) -> Int {
  opaque
  center + needle.moved_by(
    shaping,
    center,
    stretch.repeat?.uses else 0,
    needle.repeats_in(stretch, 2 * stitches),
  )
}

spec fn is_inside(stretch: Stretch, lead: Tally, stitches: Int, center: Int) -> Bool {
  fits(stretch, 2 * stitches)
    and center > 2 * lead.uses
    and 2 * stitches - center > 2 * (stretch.fixed.uses - lead.uses)
}

spec fn part_way(once: [model.Stitch], into: Int) -> Int {
  into + model.gained_before(once, into) + model.gained_before(once, into - 2 * model.uses(once))
}

proof fn moved_inside(
  stretch: Stretch,
  once: plan.Repeat,
  shaping: Shaping,
  part: model.Part,
  stitches: Int,
  center: Int,
) {
  require plan.is_stretch(stretch, part), plan.is_shaping(shaping, part), stretch.repeat == once
  require is_inside(stretch, shaping.lead, stitches, center)

  spec offset = center - 2 * shaping.lead.uses
  spec (whole, into) = ((offset - 1) / (2 * once.uses), (offset - 1) % (2 * once.uses) + 1)
  claim moved(stretch, shaping, stitches, center)
    == 2 * shaping.lead.makes
      + if once.uses == once.makes {
        offset
      } else {
        2 * once.makes * whole + part_way(part.repeat, into)
      }

  spec repeats = needle.repeats_in(stretch, 2 * stitches)
  spec in_tail = center - 2 * once.uses * repeats
  adds_at([], shaping.tail, part.tail, 2 * shaping.lead.uses, in_tail)
  model.gain_limits(part.head, center)
  model.gain_limits(part.tail, in_tail - 2 * shaping.lead.uses)
  if once.uses != once.makes {
    runs_stretch(shaping.repeat, part.repeat, 2 * shaping.lead.uses, repeats, center)
    prove offset == 2 * once.uses * whole + into and offset < 2 * once.uses * repeats
    gain_in_repeats(part.repeat, repeats, whole, into)
    model.gain_limits(part.repeat, into - 2 * once.uses)
  }
}

// The center strays from its share of the repeats by no more than one repeat's stitches.
proof fn move_limits(
  ratio: Ratio,
  stretch: Stretch,
  once: plan.Repeat,
  shaping: Shaping,
  part: model.Part,
  stitches: Int,
  center: Int,
) {
  require plan.is_stretch(stretch, part), plan.is_shaping(shaping, part), stretch.repeat == once
  require is_inside(stretch, shaping.lead, stitches, center), growth.is_ratio_of(ratio, once)

  spec offset = center - 2 * shaping.lead.uses
  spec made = moved(stretch, shaping, stitches, center) - 2 * shaping.lead.makes
  spec stray = if once.uses == once.makes { 0 } else { 2 * (once.uses + once.makes) }
  claim ratio.uses * (made - stray) <= ratio.makes * offset <= ratio.uses * (made + stray)

  spec (whole, into) = ((offset - 1) / (2 * once.uses), (offset - 1) % (2 * once.uses) + 1)
  moved_inside(stretch, once, shaping, part, stitches, center)
  if once.uses != once.makes {
    model.gain_limits(part.repeat, into)
    model.gain_limits(part.repeat, into - 2 * once.uses)
    stray_limits(once, whole, into, part_way(part.repeat, into))
    multiply_both_sides(offset, 2 * once.uses * whole + into, once.makes)
  }

  in_ratio(ratio, once, made - stray, offset)
  in_ratio(ratio, once, made + stray, offset)
}

proof fn stray_limits(once: plan.Repeat, whole: Int, into: Int, partial: Int) {
  require 0 < into <= 2 * once.uses, -2 * once.uses <= partial
  require partial <= 2 * once.uses + (if into == 2 * once.uses { 3 } else { 2 }) * once.makes

  spec (made, stray) = (2 * once.makes * whole + partial, 2 * (once.uses + once.makes))
  claim once.uses * (made - stray)
    <= once.makes * (2 * once.uses * whole + into)
    <= once.uses * (made + stray)
}

proof fn move_alike(
  ratio: Ratio,
  stretch: Stretch,
  once: plan.Repeat,
  shaping: Shaping,
  part: model.Part,
  pair: Pair,
) {
  spec (one, other) = (pair.one, pair.other)

  require plan.is_stretch(stretch, part), plan.is_shaping(shaping, part), stretch.repeat == once
  require is_inside(stretch, shaping.lead, one.stitches, one.center),
    growth.is_ratio_of(ratio, once)
  require is_inside(stretch, shaping.lead, other.stitches, other.center)
  require once.uses == once.makes or (other.center - one.center) % (2 * once.uses) == 0

  spec gap = moved(stretch, shaping, other.stitches, other.center)
    - moved(stretch, shaping, one.stitches, one.center)
  claim ratio.uses * gap == ratio.makes * (other.center - one.center)

  moved_inside(stretch, once, shaping, part, one.stitches, one.center)
  moved_inside(stretch, once, shaping, part, other.stitches, other.center)
  if once.uses != once.makes {
    spec more = (other.center - one.center) / (2 * once.uses)
    whole_steps(
      one.center - 2 * shaping.lead.uses - 1,
      other.center - 2 * shaping.lead.uses - 1,
      2 * once.uses,
      more,
    )
  }
}

proof fn whole_steps(one: Int, other: Int, step: Int, more: Int) {
  require one >= 0, other >= 0, step > 0, other == one + more * step
  claim other / step == one / step + more and other % step == one % step
}

spec fn made_by(stretch: Stretch, half_stitches: Int) -> Int {
  needle.makes(stretch, needle.repeats_in(stretch, half_stitches))
}

// Says how a shawl ends a row that fits, given its new stitches and center.
spec fn ends_row(
  start: Shawl,
  end: Shawl,
  line: Int,
  is_fit: Bool,
  stitches: Int,
  center: Int,
) -> Bool {
  if end.widest > max_count { return true }
  if end.rows != start.rows + 1 { return false }
  if not is_fit {
    return end.failing_line == line and end.is_symmetrical == start.is_symmetrical
  }

  end.failing_line is none
    and end.stitches == stitches
    and end.center == 2 * stitches - center
    and end.is_symmetrical == (start.is_symmetrical and center == stitches)
}

proof fn ends_across(next: Row, stretch: Stretch, shaping: Shaping, start: Shawl) {
  require plan.stands_for(:across(stretch, shaping), next.layout),
    is_live(start),
    start.stitches > 0

  spec made = made_by(stretch, 2 * start.stitches)
  spec center = max(min(moved(stretch, shaping, start.stitches, start.center), 2 * made), 0)
  claim ends_row(
    start,
    after(start, [next]),
    next.line,
    fits(stretch, 2 * start.stitches),
    made,
    center,
  )

  needle.work_in_numbers(:across(stretch, shaping), next.layout, start.stitches, start.center)
}

proof fn across_keeps_room(
  trend: Trend,
  stretch: Stretch,
  once: plan.Repeat,
  shaping: Shaping,
  part: model.Part,
  start: Shawl,
) {
  require plan.is_stretch(stretch, part), plan.is_shaping(shaping, part), stretch.repeat == once
  require is_across(trend, stretch, shaping.lead, true),
    is_live(start),
    fits(stretch, 2 * start.stitches)
  require narrower_side(start, true) >= trend.room, trend.ratio().makes > 0

  spec near = moved(stretch, shaping, start.stitches, start.center)
  spec far = 2 * made_by(stretch, 2 * start.stitches) - near
  claim trend.sides().is_below(narrower_side(start, true), min(near, far))
  claim near > 0 and far > 0

  spec ratio = trend.ratio()
  move_limits(ratio, stretch, once, shaping, part, start.stitches, start.center)
  repeats_scale(ratio, stretch, needle.repeats_in(stretch, 2 * start.stitches))
  prove ratio.uses * near >= ratio.makes * start.center + trend.side_gain
  prove ratio.uses * far >= ratio.makes * (2 * start.stitches - start.center) + trend.side_gain
  mul_monotonic(trend.room, narrower_side(start, true), ratio.makes)
}

proof fn across_fits_alike(
  trend: Trend,
  stretch: Stretch,
  lead: Tally,
  needs_center: Bool,
  start: Pair,
) {
  require is_across(trend, stretch, lead, needs_center), trend.are_alike(start, needs_center)

  spec (one, other) = (2 * start.one.stitches, 2 * start.other.stitches)
  claim fits(stretch, one) == fits(stretch, other)
  claim if fits(stretch, one) { stretch.repeat is not none }

  fit_alike(stretch, one, other)
}

// The stitches and the center that a row makes of each of two needles.
spec data Results { stitches: Int, center: Int, other_stitches: Int, other_center: Int }

spec fn are_in_scale(trend: Trend, start: Pair, made: Results, needs_center: Bool) -> Bool {
  (one, other) = (start.one, start.other)
  Ratio { makes, uses } = trend.ratio()
  uses * (made.other_stitches - made.stitches) == makes * (other.stitches - one.stitches)
    and (not needs_center
      or uses * (made.other_center - made.center) == makes * (other.center - one.center))
    and (not (one.is_symmetrical and other.is_symmetrical)
      or (made.center == made.stitches) == (made.other_center == made.other_stitches))
    and has_room(trend, one, made.stitches, made.center, needs_center)
    and has_room(trend, other, made.other_stitches, made.other_center, needs_center)
}

spec fn has_room(
  trend: Trend,
  start: Shawl,
  stitches: Int,
  center: Int,
  needs_center: Bool,
) -> Bool {
  side = if needs_center { min(center, 2 * stitches - center) } else { stitches }
  trend.ratio().makes == 0 or trend.sides().is_below(narrower_side(start, needs_center), side)
}

proof fn row_holds(
  trend: Trend,
  start: Pair,
  end: Pair,
  line: Int,
  is_fit: Bool,
  made: Results,
  needs_center: Bool,
) {
  require ends_row(start.one, end.one, line, is_fit, made.stitches, made.center)
  require ends_row(start.other, end.other, line, is_fit, made.other_stitches, made.other_center)
  require not is_fit or are_in_scale(trend, start, made, needs_center)
  claim trend.holds(start, end, 1, needs_center)
}

spec fn made_across(stretch: Stretch, shaping: Shaping, start: Pair) -> Results {
  (one, other) = (start.one, start.other)
  (stitches, other_stitches) =
    (made_by(stretch, 2 * one.stitches), made_by(stretch, 2 * other.stitches))
  Results {
    stitches,
    center: max(min(moved(stretch, shaping, one.stitches, one.center), 2 * stitches), 0),
    other_stitches,
    other_center: max(
      min(moved(stretch, shaping, other.stitches, other.center), 2 * other_stitches),
      0,
    ),
  }
}

proof fn across_in_scale(
  trend: Trend,
  stretch: Stretch,
  once: plan.Repeat,
  shaping: Shaping,
  part: model.Part,
  needs_center: Bool,
  start: Pair,
) {
  spec (one, other, ratio) = (start.one, start.other, trend.ratio())

  require plan.is_stretch(stretch, part), plan.is_shaping(shaping, part), stretch.repeat == once
  require is_across(trend, stretch, shaping.lead, needs_center),
    trend.are_alike(start, needs_center)
  require fits(stretch, 2 * one.stitches), fits(stretch, 2 * other.stitches)

  claim are_in_scale(trend, start, made_across(stretch, shaping, start), needs_center)

  spec made = made_across(stretch, shaping, start)
  spec center = moved(stretch, shaping, one.stitches, one.center)
  spec other_center = moved(stretch, shaping, other.stitches, other.center)
  repeats_scale(ratio, stretch, needle.repeats_in(stretch, 2 * one.stitches))
  prove ratio.uses * (made.other_stitches - made.stitches)
    == ratio.makes * (other.stitches - one.stitches)
  prove ratio.makes == 0 or (made.stitches > 0 and made.other_stitches > 0)
  prove ratio.makes > 0 or made.stitches == made.other_stitches
  if needs_center or (one.is_symmetrical and other.is_symmetrical) {
    move_alike(ratio, stretch, once, shaping, part, start)
    prove ratio.makes > 0 or center == other_center
    prove if one.is_symmetrical and other.is_symmetrical {
      other_center - center == made.other_stitches - made.stitches
    }
  }

  if needs_center and ratio.makes > 0 {
    across_keeps_room(trend, stretch, once, shaping, part, one)
    across_keeps_room(trend, stretch, once, shaping, part, other)
  }
}

proof fn across_holds(
  trend: Trend,
  next: Row,
  stretch: Stretch,
  shaping: Shaping,
  part: model.Part,
  needs_center: Bool,
  start: Pair,
) {
  require next.layout == :across(part),
    plan.is_stretch(stretch, part),
    plan.is_shaping(shaping, part)
  require is_across(trend, stretch, shaping.lead, needs_center),
    trend.are_alike(start, needs_center)
  claim trend.holds(start, start.after([next]), 1, needs_center)

  spec is_fit = fits(stretch, 2 * start.one.stitches)
  ends_across(next, stretch, shaping, start.one)
  ends_across(next, stretch, shaping, start.other)
  across_fits_alike(trend, stretch, shaping.lead, needs_center, start)
  if is_fit and stretch.repeat is some(once) {
    across_in_scale(trend, stretch, once, shaping, part, needs_center, start)
  }

  row_holds(
    trend,
    start,
    start.after([next]),
    next.line,
    is_fit,
    made_across(stretch, shaping, start),
    needs_center,
  )
}

// Returns the half stitches that one side makes, with its half of the motif.
spec fn side_made(side: Stretch, motif: Tally, half_stitches: Int) -> Int {
  2 * made_by(side, half_stitches - motif.uses) + motif.makes
}

proof fn ends_centered(next: Row, first: Stretch, motif: Tally, second: Stretch, start: Shawl) {
  require plan.stands_for(:centered(first, motif, second), next.layout),
    is_live(start),
    start.stitches > 0

  spec (near, far) = (start.center, 2 * start.stitches - start.center)
  spec is_fit = fits(first, near - motif.uses) and fits(second, far - motif.uses)
  spec made = made_by(first, near - motif.uses) + motif.makes + made_by(second, far - motif.uses)
  claim ends_row(
    start,
    after(start, [next]),
    next.line,
    is_fit,
    made,
    side_made(first, motif, near),
  )

  needle.work_in_numbers(:centered(first, motif, second), next.layout, start.stitches, start.center)
}

proof fn sides_alike(trend: Trend, side: Stretch, motif: Tally, one: Int, other: Int) {
  require is_beside(trend, side, motif), (other - one) % trend.side_period == 0
  require trend.room <= one <= 2 * max_count, trend.room <= other <= 2 * max_count

  spec (ratio, gain) = (trend.ratio(), side_gain_of(trend.ratio(), side, motif))
  claim fits(side, one - motif.uses) == fits(side, other - motif.uses)
  claim if fits(side, one - motif.uses) {
    ratio.uses * side_made(side, motif, one) == ratio.makes * one + gain
      and ratio.uses * side_made(side, motif, other) == ratio.makes * other + gain
  }

  fit_alike(side, one - motif.uses, other - motif.uses)
  repeats_scale(ratio, side, needle.repeats_in(side, one - motif.uses))
}

spec fn made_centered(first: Stretch, motif: Tally, second: Stretch, start: Pair) -> Results {
  (near, far) = (start.one.center, far_side(start.one, true))
  (other_near, other_far) = (start.other.center, far_side(start.other, true))
  Results {
    stitches: made_by(first, near - motif.uses) + motif.makes + made_by(second, far - motif.uses),
    center: side_made(first, motif, near),
    other_stitches: made_by(first, other_near - motif.uses)
      + motif.makes
      + made_by(second, other_far - motif.uses),
    other_center: side_made(first, motif, other_near),
  }
}

proof fn sides_in_scale(trend: Trend, start: Pair, made: Results, near_gain: Int, far_gain: Int) {
  spec (one, other) = (start.one, start.other)
  spec (makes, uses) = (trend.ratio().makes, trend.ratio().uses)

  require is_live(one), is_live(other), trend.side_gain == min(near_gain, far_gain)
  require uses * made.center == makes * one.center + near_gain
  require uses * made.other_center == makes * other.center + near_gain
  require uses * (2 * made.stitches - made.center) == makes * far_side(one, true) + far_gain
  require uses * (2 * made.other_stitches - made.other_center)
    == makes * far_side(other, true) + far_gain

  claim are_in_scale(trend, start, made, true)
}

proof fn centered_holds(
  trend: Trend,
  next: Row,
  first: Stretch,
  motif: Tally,
  second: Stretch,
  start: Pair,
) {
  require plan.stands_for(:centered(first, motif, second), next.layout)
  require is_centered(trend, first, motif, second), trend.are_alike(start, true)
  claim trend.holds(start, start.after([next]), 1, true)

  spec (one, other, ratio) = (start.one, start.other, trend.ratio())
  spec is_fit =
    fits(first, one.center - motif.uses) and fits(second, far_side(one, true) - motif.uses)
  spec made = made_centered(first, motif, second, start)
  ends_centered(next, first, motif, second, one)
  ends_centered(next, first, motif, second, other)
  sides_alike(trend, first, motif, one.center, other.center)
  sides_alike(trend, second, motif, far_side(one, true), far_side(other, true))
  if is_fit {
    sides_in_scale(
      trend,
      start,
      made,
      side_gain_of(ratio, first, motif),
      side_gain_of(ratio, second, motif),
    )
  }

  row_holds(trend, start, start.after([next]), next.line, is_fit, made, true)
}

spec fn is_of_row(trend: Trend, shape: plan.Shape, needs_center: Bool) -> Bool {
  match shape {
    :across(stretch, shaping) => is_across(trend, stretch, shaping.lead, needs_center)
    :centered(first, motif, second) => needs_center and is_centered(trend, first, motif, second)
  }
}

proof fn row_grows(trend: Trend, planned: PlannedRow, needs_center: Bool, start: Shawl) {
  require is_of_row(trend, planned.shape, needs_center), is_live(start)
  claim trend.growth.allows(start, after(start, [planned.written]))

  spec ratio = trend.ratio()
  needle.work_in_numbers(planned.shape, planned.written.layout, start.stitches, start.center)
  if planned.shape is :across(stretch, _) {
    repeats_scale(ratio, stretch, needle.repeats_in(stretch, 2 * start.stitches))
    growth.one_row_grows(
      trend.growth,
      stretch.fixed,
      ratio,
      stretch.repeat is not none,
      planned.written,
      start,
    )
  }

  if planned.shape is :centered(first, motif, second)
      and whole_row(first, motif, second) is some(fixed) {
    repeats_scale(ratio, first, needle.repeats_in(first, start.center - motif.uses))
    repeats_scale(
      ratio,
      second,
      needle.repeats_in(second, 2 * start.stitches - start.center - motif.uses),
    )
    growth.one_row_grows(
      trend.growth,
      fixed,
      ratio,
      first.repeat is not none or second.repeat is not none,
      planned.written,
      start,
    )
  }
}

proof fn describes_row(trend: Trend, planned: PlannedRow, needs_center: Bool) {
  require is_of_row(trend, planned.shape, needs_center)
  claim trend.describes([planned.written], needs_center)

  spec next = planned.written
  prove every start: Shawl {
    if is_live(start) { trend.growth.allows(start, after(start, [next])) }
  } by {
    row_grows(trend, planned, needs_center, start)
  }

  prove every start: Pair {
    if trend.are_alike(start, needs_center) {
      trend.holds(start, start.after([next]), 1, needs_center)
    }
  } by {
    if planned.shape is :across(stretch, shaping) and next.layout is :across(part) {
      across_holds(trend, next, stretch, shaping, part, needs_center, start)
    }

    if planned.shape is :centered(first, motif, second) {
      centered_holds(trend, next, first, motif, second, start)
    }
  }
}
