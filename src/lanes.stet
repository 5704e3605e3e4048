// Works rows on many needles at once, one in each SIMD lane. It's the vector form of
// src/needle.stet.
//
// The lanes count in F32s, because vectors can divide those and can't divide integers. An F32 holds
// every whole number up to 2^24 exactly, and a needle of at most `max_count` stitches keeps all
// the numbers here well below that. The exception is a row that makes too many stitches, and a
// rounded count is then still too many. src/lanes.tests tries the divisions at every multiple.
import masks
import ./plan { Pass, PlannedRow, Shaping, Stretch }
import ./row { Count, Tally, max_count }
import ./shaping { Run }
import ./trend { Trend, endless }

pub const width = 16

pub type Vector = [F32; width]

// `origin` is a number by which the caller knows a lane. `center` is as in a Needle, and `lean` is
// the furthest that it has been from the needle's middle. `rows` is how many the lane got through.
pub data Block {
  origin: [i32; width] = [0; width],
  stitches: Vector = [failed; width],
  center: Vector = [0.0; width],
  widest: Vector = [0.0; width],
  lean: Vector = [0.0; width],
  rows: Vector = [0.0; width],
}

// A lane's `stitches` are set to this when a row fails, and are this if it isn't in use.
const failed: F32 = -1.0

// A stretch with no open repeat is given this one, which is too wide ever to be worked.
const no_repeat: F32 = 4_194_304.0

// Returns a bit for each lane that hasn't failed.
pub inline fn Block.live(self) -> u16 { masks.bitmask_x16(k => @stitches[k] != failed) }

// Takes the other lanes out of use.
pub inline fn Block.keep_first(edit self, lanes: Size) {
  var stitches = @stitches
  for k in 0..width {
    stitches[k] = if F32(k) < F32(lanes) { stitches[k] } else { failed }
  }

  @stitches = stitches
}

// `test` is given a lane's stitches, its widest row and whether it's symmetrical.
pub inline fn Block.fail_where(edit self, test: fn(F32, F32, Bool) -> Bool) {
  var stitches = @stitches
  for k in 0..width {
    stitches[k] = if test(stitches[k], @widest[k], @lean[k] == 0.0) { failed } else { stitches[k] }
  }

  @stitches = stitches
}

// Works each lane through the pass as many times as `times` has for that lane. Returns how many
// passes couldn't be skipped.
pub simd fn Block.work_repeat(edit self, pass: Pass, times: Vector) -> ignorable Int {
  // Forgetting the center mustn't be taken for a shift that each pass makes.
  if not pass.needs_center { @center = @stitches }

  // An odd number of rows swaps the sides, so it takes two passes to see how the center moves.
  stride: Count = if pass.needs_center and pass.rows % 2 == 1 { 2 } else { 1 }
  var left = times, worked = 0
  while @has_passes(left) {
    before = copy self
    for _ in 0..stride {
      unworked = copy self
      @work_pass(pass)
      worked += 1
      @restore_finished(unworked, left)
      for k in 0..width { left[k] = larger(left[k] - 1.0, 0.0) }
      if not @has_passes(left) { return worked }
    }

    if stride == 1 and @has_settled(before) {
      @count_rows(pass, left)
      return worked
    }

    @skip_strides(before, pass, stride, edit left)
  }

  worked
}

inline fn Block.has_passes(self, left: Vector) -> Bool {
  masks.bitmask_x16(k => (@stitches[k] != failed) & (left[k] > 0.0)) != 0
}

inline fn Block.has_settled(self, before: Block) -> Bool {
  masks.bitmask_x16(
    k => (@stitches[k] != failed)
      & ((@stitches[k] != before.stitches[k]) | (@center[k] != before.center[k]))
  ) == 0
}

inline fn Block.count_rows(edit self, pass: Pass, times: Vector) {
  var rows = @rows
  for k in 0..width {
    rows[k] += if @stitches[k] == failed { 0.0 } else { times[k] * F32(pass.rows) }
  }

  @rows = rows
}

// Takes a pass back from the lanes that had none left.
inline fn Block.restore_finished(edit self, before: Block, left: Vector) {
  @stitches = where_positive(left, @stitches, before.stitches)
  @center = where_positive(left, @center, before.center)
  @widest = where_positive(left, @widest, before.widest)
  @lean = where_positive(left, @lean, before.lean)
  @rows = where_positive(left, @rows, before.rows)
}

inline fn where_positive(test: Vector, chosen: Vector, otherwise: Vector) -> Vector {
  var blend = [F32(0); width]
  for k in 0..width {
    blend[k] = if test[k] > 0.0 { chosen[k] } else { otherwise[k] }
  }

  blend
}

// Skips the strides of passes that would do just what the last one did to the needles `before` it.
// A needle that it left alone has settled, as in the body of a rectangle. One that it changed by
// whole repeats goes on changing by as much, for as long as it's roomy.
inline fn Block.skip_strides(
  edit self,
  before: Block,
  pass: Pass,
  stride: Count,
  edit left: Vector,
) {
  steady = if stride == 1 { Steady.of(pass.trend) } else { Steady.of(pass.trend?.repeated(2, 2)) }
  (passes, per_pass) = (F32(stride), 1.0 / F32(stride))
  var (stitches, center, rows) = (@stitches, @center, @rows)
  for k in 0..width {
    (gain, shift) = (stitches[k] - before.stitches[k], center[k] - before.center[k])

    // The last pass of a needle that grows is worked, since it has the widest row.
    wanted = ((if gain > 0.0 { left[k] - 1.0 } else { left[k] }) * per_pass).floor()
    sure = steady.strides(before.stitches[k], before.center[k], gain, shift)
    alike = if (gain == 0.0) & (shift == 0.0) { wanted } else { larger(smaller(sure, wanted), 0.0) }
    skipped = if stitches[k] == failed { 0.0 } else { alike }
    stitches[k] += skipped * gain
    center[k] += skipped * shift
    rows[k] += skipped * passes * F32(pass.rows)
    left[k] -= skipped * passes
  }

  (@stitches, @center, @rows) = (stitches, center, rows)
}

// The Trend of a stride, in the lanes' own numbers.
data Steady { least_side: F32, most_stitches: F32, period: F32, side_period: F32 }

inline fn Steady.of(trend: Trend?) -> Steady {
  // No needle is roomy for rows that have no trend, or that multiply its stitches.
  known = if trend is some(found) and found.keeps_scale() { found } else { Trend { room: endless } }

  Steady {
    least_side: F32(known.room),
    most_stitches: F32(known.growth.most_stitches()),
    period: F32(known.period),
    side_period: F32(known.side_period),
  }
}

// A stride added `gain` stitches to this needle, and `shift` half stitches before its center.
// Returns how many more are sure to do the same, or a number below 1 if none is.
inline fn Steady.strides(self, stitches: F32, center: F32, gain: F32, shift: F32) -> F32 {
  far_shift = 2.0 * gain - shift
  (near, far) = (center - @least_side, 2.0 * stitches - center - @least_side)
  is_steady = (near >= 0.0)
    & (far >= 0.0)
    & divides(@period, gain)
    & divides(@side_period, shift)
    & divides(@side_period, far_shift)
  roomy = smaller(steps_within(near, -shift), steps_within(far, -far_shift))
  below_limit = steps_within(@most_stitches - stitches, gain)
  if is_steady & (stitches <= @most_stitches) { smaller(roomy, below_limit) } else { 0.0 }
}

inline fn divides(period: F32, number: F32) -> Bool { (number / period).floor() * period == number }

inline fn steps_within(spare: F32, step: F32) -> F32 {
  if step > 0.0 { (spare / step).floor() } else { F32(max_count) }
}

// Works the rows in every lane, and turns the work after each.
pub simd fn Block.work_pass(edit self, pass: Pass) {
  for stage in pass.stages {
    match stage {
      :row(PlannedRow { shape: :across(stretch, shaping), .. }) => {
        if shaping.is_empty() and stretch.repeat?.uses == 1 {
          @work_plain(F32(max(stretch.fixed.uses, 1)))
        } else {
          @work_across(Fitter.of(stretch), shaping)
        }

        // Forgetting the center lets a lopsided lane settle.
        if not pass.needs_center { @center = @stitches }
      }
      :row(PlannedRow { shape: :centered(first, motif, second), .. }) =>
        @work_centered(Fitter.of(first), motif, Fitter.of(second))
      :repeat(inner, times) => @work_repeat(inner, [F32(times); width])
    }

    if @live() == 0 { return }
  }
}

// A Stretch, in the lanes' own numbers.
data Fitter { fixed_uses: F32, fixed_makes: F32, repeat_uses: F32, repeat_makes: F32, inverse: F32 }

inline fn Fitter.of(stretch: Stretch) -> Fitter {
  repeat_uses = if stretch.repeat is some(once) { F32(once.uses) } else { no_repeat }
  Fitter {
    fixed_uses: F32(stretch.fixed.uses),
    fixed_makes: F32(stretch.fixed.makes),
    repeat_uses,
    repeat_makes: F32(stretch.repeat?.makes else 0),
    inverse: 1.0 / repeat_uses,
  }
}

// Returns the number of repeats, if any number fits. The product is off by less than a quarter, so
// rounding finds an exact quotient, and `fits` rejects all others.
inline fn Fitter.repeats(self, available: F32) -> F32 {
  ((available - @fixed_uses) * @inverse).round_half_even()
}

inline fn Fitter.fits(self, available: F32, repeats: F32) -> Bool {
  (repeats >= 0.0) & (@fixed_uses + repeats * @repeat_uses == available)
}

inline fn Fitter.makes(self, repeats: F32) -> F32 { @fixed_makes + repeats * @repeat_makes }

// These are one instruction each, since they needn't handle a NaN.
inline fn larger(a: F32, b: F32) -> F32 {
  if a > b { a } else { b }
}

inline fn smaller(a: F32, b: F32) -> F32 {
  if a < b { a } else { b }
}

inline fn within(x: F32, high: F32) -> F32 { larger(smaller(x, high), 0.0) }

// This needs a true division. Multiplying by an inverse could land just beside a whole number.
inline fn gain_before(run: Run, times: F32, center: F32) -> F32 {
  passed = (center - F32(run.first)) / F32(run.spacing)
  F32(run.gain) * (within(passed.ceil(), times) + within(passed.floor() + 1.0, times))
}

// A row such as `k3, *p1*, k3` only needs enough stitches, and half of a shawl's rows are like
// that.
inline fn Block.work_plain(edit self, fewest: F32) {
  var (stitches, center, rows) = (@stitches, @center, @rows)
  for k in 0..width {
    passed = stitches[k] >= fewest
    center[k] = 2.0 * stitches[k] - center[k]
    stitches[k] = if passed { stitches[k] } else { failed }
    rows[k] = if passed { rows[k] + 1.0 } else { rows[k] }
  }

  (@stitches, @center, @rows) = (stitches, center, rows)
}

inline fn Block.work_across(edit self, fitter: Fitter, shaping: Shaping) {
  (stitches, center) = (@stitches, @center)
  var repeats = [F32(0); width], made = [F32(0); width], moved = copy center
  var fits = [false; width], in_tail = [F32(0); width]
  for k in 0..width {
    repeats[k] = fitter.repeats(stitches[k])
    fits[k] = fitter.fits(stitches[k], repeats[k])
    made[k] = fitter.makes(repeats[k])
    in_tail[k] = center[k] - 2.0 * fitter.repeat_uses * repeats[k]
  }

  for run in shaping.repeat {
    for k in 0..width { moved[k] += gain_before(run, repeats[k], center[k]) }
  }

  // The center is nearly always inside the open repeats, with all of the head before it.
  head_end = F32(2 * shaping.lead.uses)
  outside = masks.bitmask_x16(k => fits[k] & ((center[k] <= head_end) | (in_tail[k] >= head_end)))
  if outside == 0 {
    for k in 0..width {
      moved[k] += F32(2 * (shaping.lead.makes - shaping.lead.uses))
    }
  } else {
    for run in shaping.head {
      for k in 0..width { moved[k] += gain_before(run, F32(run.times), center[k]) }
    }

    for run in shaping.tail {
      for k in 0..width { moved[k] += gain_before(run, F32(run.times), in_tail[k]) }
    }
  }

  for k in 0..width { moved[k] = within(moved[k], 2.0 * made[k]) }
  @finish_row(fits, made, moved)
}

inline fn Block.work_centered(edit self, first: Fitter, motif: Tally, second: Fitter) {
  (motif_uses, motif_makes) = (F32(motif.uses), F32(motif.makes))
  (stitches, center) = (@stitches, @center)
  var fits = [false; width], made = [F32(0); width], moved = [F32(0); width]
  for k in 0..width {
    // If the motif's edge would split a stitch, this ends in a half, and nothing fits it.
    before = 0.5 * (center[k] - motif_uses)
    after = stitches[k] - motif_uses - before
    (near, far) = (first.repeats(before), second.repeats(after))
    fits[k] = first.fits(before, near) & second.fits(after, far)
    made[k] = first.makes(near) + motif_makes + second.makes(far)
    moved[k] = 2.0 * first.makes(near) + motif_makes
  }

  @finish_row(fits, made, moved)
}

inline fn Block.finish_row(edit self, fits: [Bool; width], made: Vector, center: Vector) {
  var (stitches, widest, lean, turned, rows) = (@stitches, @widest, @lean, center, @rows)
  for k in 0..width {
    passed = (stitches[k] > 0.0) & (made[k] <= F32(max_count)) & fits[k]
    stitches[k] = if passed { made[k] } else { failed }
    rows[k] = if passed { rows[k] + 1.0 } else { rows[k] }
    turned[k] = 2.0 * made[k] - center[k]
    widest[k] = larger(widest[k], made[k])
    lean[k] = larger(lean[k], (center[k] - made[k]).abs())
  }

  (@stitches, @center, @widest, @lean, @rows) = (stitches, turned, widest, lean, rows)
}
