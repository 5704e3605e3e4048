// Why the passes that a trial skips would each do what the last one did.
part of trial

spec fn stays_within(spare: Int, step: Int, steps: Int) -> Bool {
  steps == 0 or (spare >= 0 and steps * max(step, 0) <= spare)
}

spec fn are_alike(pass: Pass, needle: Needle, gain: Int, shift: Int, passes: Int) -> Bool {
  if passes == 0 or (gain == 0 and shift == 0) { return true }

  steady = pass.trend else return false
  far_shift = 2 * gain - shift
  steady.keeps_scale()
    and (pass.rows % 2 == 0 or shift == far_shift)
    and gain % steady.period == 0
    and shift % steady.side_period == 0
    and far_shift % steady.side_period == 0
    and stays_within(needle.center - steady.room, -shift, passes)
    and stays_within(2 * needle.stitches - needle.center - steady.room, -far_shift, passes)
    and stays_within(steady.growth.most_stitches() - needle.stitches, gain, passes)
}

// `end` is `start` after this many passes that each did the same.
spec fn is_later(start: Shawl, end: Shawl, pass: Pass, gain: Int, shift: Int, passes: Int) -> Bool {
  is_live(end)
    and end.stitches == start.stitches + passes * gain
    and near_side(end, pass.needs_center) == near_side(start, pass.needs_center) + passes * shift
    and end.rows == start.rows + passes * pass.rows
}

proof fn skips_alike(
  pass: Pass,
  start: Shawl,
  needle: Needle,
  gain: Int,
  shift: Int,
  alike: Int,
  skipped: Int,
) {
  spec first = after(start, pass.written)
  spec end = after(first, repeated(pass.written, skipped))

  require is_live(start),
    needle.stitches == start.stitches,
    needle.center == near_side(start, pass.needs_center)
  require is_live(first), first.stitches == start.stitches + gain
  require near_side(first, pass.needs_center) == needle.center + shift
  require are_alike(pass, needle, gain, shift, alike), 0 <= skipped <= alike

  claim is_later(first, end, pass, gain, shift, skipped)
    and end.is_symmetrical == first.is_symmetrical

  if skipped > 0 {
    spec before = after(first, repeated(pass.written, skipped - 1))
    spec pair = Pair { one: start, other: before }
    skips_alike(pass, start, needle, gain, shift, alike, skipped - 1)
    model.after_pass(first, pass.written, skipped - 1, skipped)
    model.stays_live(start, pass.written)
    model.stays_live(before, pass.written)
    if gain == 0 and shift == 0 {
      trend.twins_fare_alike(pair, pass.written, pass.needs_center)
    } else if pass.trend is some(steady) {
      stays_alike(pass, steady, pair, needle, gain, shift, alike, skipped)
      trend.apply(steady, pass.written, pass.needs_center, pair)
      growth.stays_narrow(steady.growth, pass.written, before)
    }
  }
}

proof fn stays_alike(
  pass: Pass,
  steady: trend.Trend,
  pair: Pair,
  needle: Needle,
  gain: Int,
  shift: Int,
  alike: Int,
  passes: Int,
) {
  require is_live(pair.one), is_live(pair.other), needle.stitches == pair.one.stitches
  require needle.center == near_side(pair.one, pass.needs_center)
  require pair.other.stitches == needle.stitches + passes * gain
  require near_side(pair.other, pass.needs_center) == needle.center + passes * shift
  require pass.trend == steady, gain != 0 or shift != 0
  require are_alike(pass, needle, gain, shift, alike), 0 < passes <= alike
  claim steady.are_alike(pair, pass.needs_center)
  claim pair.other.stitches <= steady.growth.most_stitches()

  spec far_shift = 2 * gain - shift
  many_multiples(shift, steady.side_period, passes)
  many_multiples(far_shift, steady.side_period, passes)
  mul_monotonic(passes, alike, max(gain, 0))
  mul_monotonic(passes, alike, max(-shift, 0))
  mul_monotonic(passes, alike, max(-far_shift, 0))
}

proof fn many_multiples(step: Int, period: Int, steps: Int) {
  require period > 0, step % period == 0
  claim (steps * step) % period == 0
}
