// What some rows do to any needle that's wide enough, worked out without knitting them.
//
// A needle is *roomy* if it has `room` half stitches on each side of its center, which keeps the
// center inside each row's open repeat. Add whole repeats to a roomy needle, and it fares just as
// it did: it fails on the same row or none, and is as symmetrical. Only `max_count` can stop it.
part proofs/trend_rows, proofs/trend_passes

import ./model { Row, Shawl, after, is_live, repeated }
import ./needle
import ./growth { Band, Growth, Offset, Ratio, is_product, ratio_of }
import ./plan { PlannedRow, Shaping, Stretch }
import ./row { Count, Tally, max_count }
import ./shaping { adds_at, runs_stretch }

// `side_gain` is the least that the narrower side of a roomy needle gains, as in a Band. Whole
// repeats are a multiple of `period` stitches in all, and of `side_period` half stitches on each
// side.
pub data Trend {
  growth: Growth = Growth {},
  room: Room = 0,
  side_gain: Offset = 0,
  period: Period = 1,
  side_period: Period = 1,
}

pub type Period = Int where 1 <= it <= endless
pub type Room = Int where 0 <= it <= endless

// This stands for any period or room that's too long to fit on a needle.
pub const endless = 1 << 22

// Where no motif is to come, the center is taken to be in the middle.
pub spec fn near_side(shawl: Shawl, needs_center: Bool) -> Int {
  if needs_center { shawl.center } else { shawl.stitches }
}

pub spec fn far_side(shawl: Shawl, needs_center: Bool) -> Int {
  2 * shawl.stitches - near_side(shawl, needs_center)
}

pub spec fn narrower_side(shawl: Shawl, needs_center: Bool) -> Int {
  min(near_side(shawl, needs_center), far_side(shawl, needs_center))
}

pub spec fn suits(rows: [Row], needs_center: Bool) -> Bool {
  needs_center or every next in rows { next.layout is :across(_) }
}

pub spec data Pair { one: Shawl, other: Shawl }

pub spec fn Pair.after(self, rows: [Row]) -> Pair {
  Pair { one: after(@one, rows), other: after(@other, rows) }
}

// Returns how many more half stitches the other shawl has on each side.
pub spec fn Pair.gaps(self, needs_center: Bool) -> (Int, Int) {
  (
    near_side(@other, needs_center) - near_side(@one, needs_center),
    far_side(@other, needs_center) - far_side(@one, needs_center),
  )
}

// The trend is true of these rows, on every needle and every two needles.
pub spec fn Trend.describes(self, rows: [Row], needs_center: Bool) -> Bool {
  opaque
  @growth.describes(rows)
    and suits(rows, needs_center)
    and every start: Pair { @holds(start, start.after(rows), rows.size, needs_center) }
}

pub spec fn Trend.holds(self, start: Pair, end: Pair, rows: Int, needs_center: Bool) -> Bool {
  if not @are_alike(start, needs_center) { return true }
  if max(end.one.widest, end.other.widest) > max_count { return true }

  fare_alike(start, end)
    and (end.one.failing_line is not none or @carries(start, end, rows, needs_center))
}

// Both needles are roomy, and they're whole repeats apart.
pub spec fn Trend.are_alike(self, pair: Pair, needs_center: Bool) -> Bool {
  (near, far) = pair.gaps(needs_center)
  is_live(pair.one)
    and is_live(pair.other)
    and narrower_side(pair.one, needs_center) >= @room
    and narrower_side(pair.other, needs_center) >= @room
    and (pair.other.stitches - pair.one.stitches) % @period == 0
    and near % @side_period == 0
    and far % @side_period == 0
}

// They fail on the same row or none, and stay as symmetrical as each other.
pub spec fn fare_alike(start: Pair, end: Pair) -> Bool {
  end.one.failing_line == end.other.failing_line
    and end.one.rows - start.one.rows == end.other.rows - start.other.rows
    and (start.one.is_symmetrical != start.other.is_symmetrical
      or end.one.is_symmetrical == end.other.is_symmetrical)
}

// The gaps between the needles grow by the ratio, and change sides with each row.
pub spec fn Trend.carries(self, start: Pair, end: Pair, rows: Int, needs_center: Bool) -> Bool {
  Ratio { makes, uses } = @ratio()
  (near, far) = start.gaps(needs_center)
  (near_after, far_after) = end.gaps(needs_center)
  uses * near_after == makes * (if rows % 2 == 0 { near } else { far })
    and uses * far_after == makes * (if rows % 2 == 0 { far } else { near })
    and @keeps_room(start.one, end.one, needs_center)
    and @keeps_room(start.other, end.other, needs_center)
}

pub spec fn Trend.keeps_room(self, start: Shawl, end: Shawl, needs_center: Bool) -> Bool {
  @ratio().makes == 0
    or @sides().is_below(narrower_side(start, needs_center), narrower_side(end, needs_center))
}

// Returns none if the two sides of a motif grow at different rates.
pub fn of_row(planned: PlannedRow, needs_center: Bool) -> Trend? {
  claim if result is some(trend) and suits([planned.written], needs_center) {
    trend.describes([planned.written], needs_center)
  }

  found = match planned.shape {
    :across(stretch, shaping) => across(stretch, shaping.lead, needs_center)
    :centered(first, motif, second) => centered(first, motif, second)
  }

  proof if found is some(trend) and suits([planned.written], needs_center) {
    describes_row(trend, planned, needs_center)
  }

  found
}

inline fn across(stretch: Stretch, lead: Tally, needs_center: Bool) -> Trend? {
  claim if result is some(trend) { is_across(trend, stretch, lead, needs_center) }

  (fixed, ratio) = (stretch.fixed, try ratio_of(stretch.repeat))
  once: Tally = stretch.repeat else Tally { uses: 1 }
  var trend = Trend { growth: try growth.of_row(fixed, ratio, stretch.repeat is not none) }
  trend.room = 2 * max(lead.uses, fixed.uses - lead.uses) + 1
  is_shaped = once.uses != once.makes
  if is_shaped { trend.side_period = 2 * once.uses } else { trend.period = once.uses }

  // A center that's forgotten after each row is back in the middle.
  gain = trend.growth.stitches.least
  trend.side_gain = gain
  if needs_center {
    lead_gain = ratio.uses * lead.makes - ratio.makes * lead.uses
    stray = if is_shaped { ratio.uses * (once.uses + once.makes) } else { 0 }
    trend.side_gain = 2 * (min(lead_gain, gain - lead_gain) - stray)
    if ratio.makes > 0 { trend.room = max(trend.room, trend.room_for(1)) }
  }

  trend
}

inline fn centered(first: Stretch, motif: Tally, second: Stretch) -> Trend? {
  claim if result is some(trend) { is_centered(trend, first, motif, second) }

  repeat = first.repeat else second.repeat
  ratio = try ratio_of(repeat)
  if second.repeat is not none and ratio_of(second.repeat) != ratio { return none }

  (near, far) = (first.fixed, second.fixed)
  grown = try growth.of_row(near.add(motif).add(far), ratio, repeat is not none)
  near_gain =
    ratio.uses * (2 * near.makes + motif.makes) - ratio.makes * (2 * near.uses + motif.uses)
  Trend {
    growth: grown,
    room: 2 * max(near.uses, far.uses) + motif.uses + 1,
    side_gain: min(near_gain, 2 * grown.stitches.least - near_gain),
    side_period: both(2 * (first.repeat?.uses else 1), 2 * (second.repeat?.uses else 1)),
  }
}

pub spec fn is_multiple(long: Int, short: Period) -> Bool { long == endless or long % short == 0 }

// Returns the shortest period that's a multiple of each.
pub fn both(one: Period, other: Period) -> Period {
  claim is_multiple(result, one) and is_multiple(result, other)

  if other == 1 or other == one { return one }
  if one == 1 { return other }
  min(one / one.gcd(other) * other, endless)
}

// Returns the period before some rows that becomes a multiple of `period` after them.
inline fn period_before(ratio: Ratio, period: Period) -> Period {
  require ratio.makes > 0
  claim leads_to_multiple(result, ratio, period)

  if ratio.is_one() or period == endless { return period }
  common = period.gcd(ratio.makes)
  min(ratio.uses * (period / common), endless)
}

inline fn period_for_both(early: Period, ratio: Ratio, later: Period) -> Period {
  require ratio.makes > 0
  claim is_multiple(result, early) and leads_to_multiple(result, ratio, later)

  before = period_before(ratio, later)
  whole = both(early, before)
  proof still_leads_to_multiple(whole, before, ratio, later)
  whole
}

inline fn Trend.ratio(self) -> Ratio { @growth.stitches.ratio }

inline fn Trend.sides(self) -> Band {
  Band { ratio: @ratio(), least: @side_gain, most: @side_gain }
}

// Returns the half stitches that each side needs, to have `room` of them after these rows.
inline fn Trend.room_for(self, room: Room) -> Room {
  require @ratio().makes > 0
  claim leaves_room(self, result, room)

  missing = @ratio().uses * room - @side_gain
  (if @keeps_scale() { missing } else { missing.ceil_div(@ratio().makes) }).clamp(0, endless)
}

// Returns the trend of these rows followed by the later ones.
pub fn Trend.then(self, later: Trend) -> Trend? {
  claim if result is some(whole) { is_then(whole, self, later) }

  var trend = Trend { ..self, growth: try @growth.then(later.growth) }

  // Once only the fixed stitches are left, needles that differed by whole repeats are the same.
  if @ratio().makes == 0 { return trend }

  trend.side_gain = (try @sides().then(later.sides())).least
  trend.room = max(@room, @room_for(later.room))
  trend.period = period_for_both(@period, @ratio(), later.period)
  trend.side_period = period_for_both(@side_period, @ratio(), later.side_period)
  trend
}

// Returns whether the rows add the same number of stitches to every needle.
pub inline fn Trend.keeps_scale(self) -> Bool { @ratio().is_one() }

// Returns that number, if there is one.
pub fn Trend.steady_gain(self) -> Int? {
  Band { least, most, .. } = @growth.stitches
  if @keeps_scale() and least == most and most.abs() <= max_count { most } else { none }
}

// Returns a trend for any number of passes from `fewest` to `most`.
pub inline fn Trend.repeated(self, fewest: Count, most: Count) -> Trend? {
  claim if result is some(whole) { repeats(whole, self, fewest, most) }

  if most == 0 { return Trend {} }
  if fewest == 1 and most == 1 { return self }
  if not @keeps_scale() {
    return if fewest == most { @compounded(most) } else { none }
  }

  whole = Trend {
    ..self,
    growth: try @growth.repeated(fewest, most),
    room: min(@room + max(-@side_gain, 0) * (most - 1), endless),
    side_gain: try Offset.of(min(@side_gain * fewest, @side_gain * most)),
  }

  proof steady_passes(whole, self, fewest, most)
  whole
}

// Any ratio but 0 gets too steep within ten passes, and more than that are rarely written.
fn Trend.compounded(self, times: Count) -> Trend? {
  require times > 0
  claim if result is some(whole) { repeats(whole, self, times, times) }

  if times > 10 { return none }
  var trend = self
  for done in 1..times {
    longer = try trend.then(self)
    proof one_more_pass(longer, trend, self, done)
    trend = longer
  }

  trend
}
