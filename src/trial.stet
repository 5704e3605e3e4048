// Knits one count again with the integer code, to check a verdict and find the reason for it.
// Unlike src/knitting.stet, it keeps no record, and it skips the passes that are proved to be
// alike.
part proofs/trial

import ./growth
import ./knitting { Failure, fails_at }
import ./model { Shawl, after, is_live, repeated }
import ./needle { Needle }
import ./plan { Leg, Pass, PlannedRow, rows_for, rows_in }
import ./row { Count, max_count }
import ./trend { Pair, near_side }

// `by_hand` is the same shawl, as the model has knitted it with no pass skipped.
type Trial { needle: Needle, rows: Int = 0, is_symmetrical: Bool = true, by_hand: ProofOnly<Shawl> }

spec fn Trial.keeps_up(self, needs_center: Bool) -> Bool {
  is_live(@by_hand)
    and @needle.stitches == @by_hand.stitches
    and @needle.center == near_side(@by_hand, needs_center)
    and @rows == @by_hand.rows
    and @is_symmetrical == @by_hand.is_symmetrical
}

// Returns whether the shawl is symmetrical.
pub fn knit(legs: [Leg], lengths: [Count], cast_on: Count) -> Bool {
  spec start = model.cast_on(cast_on)
  spec by_hand = after(start, rows_for(legs, lengths))
  proved require plan.are_in_order(legs)
  claim if succeeds {
    by_hand.failing_line is none and result == by_hand.is_symmetrical
  }

  claim if fails failure { fails_at(by_hand, failure) }

  var trial = Trial { needle: Needle.cast_on(cast_on), by_hand: proof_only(start) }
  for at, leg in legs {
    invariant trial.by_hand == after(start, rows_for(legs[..at], lengths))
    invariant trial.keeps_up(at == 0 or legs[at - 1].pass.needs_center)

    proof plan.after_leg(start, legs, at, lengths)

    if not leg.pass.needs_center { trial.needle = Needle.cast_on(trial.needle.stitches) }
    trial.work_repeat(leg.pass, leg.times.given(lengths))
  }

  trial.is_symmetrical
}

fn Trial.work_repeat(edit self, pass: Pass, times: Count) fails Failure {
  spec start = old @by_hand
  proved require @keeps_up(pass.needs_center)
  claim if succeeds {
    @keeps_up(pass.needs_center) and @by_hand == after(start, repeated(pass.written, times))
  }

  claim if fails failure {
    fails_at(after(start, repeated(pass.written, times)), failure)
  }

  var left = times
  while left > 0 {
    // After each skip, the needle is where knitting every pass would have left it.
    invariant 0 <= left <= times and @keeps_up(pass.needs_center)
    invariant @by_hand == after(start, repeated(pass.written, times - left))

    proof model.after_pass(start, pass.written, times - left, times)
    spec earlier = @by_hand

    before = copy @needle
    @work_pass(pass)
    left -= 1
    if left == 0 { return }

    (gain, shift) = (@needle.stitches - before.stitches, @needle.center - before.center)
    alike = passes_alike(pass, before, gain, shift)
    skipped = min(alike, left)
    proof skips_alike(pass, earlier, before, gain, shift, alike, skipped)
    proof model.more_passes(start, pass.written, times - left, skipped)

    @needle = Needle {
      stitches: @needle.stitches + skipped * gain,
      center: @needle.center + skipped * shift,
    }

    @rows += skipped * pass.rows
    @by_hand = proof_only(after(@by_hand, repeated(pass.written, skipped)))
    left -= skipped
  }
}

fn Trial.work_pass(edit self, pass: Pass) fails Failure {
  spec start = old @by_hand
  proved require @keeps_up(pass.needs_center)
  claim if succeeds {
    @keeps_up(pass.needs_center) and @by_hand == after(start, pass.written)
  }

  claim if fails failure { fails_at(after(start, pass.written), failure) }

  for at, stage in pass.stages {
    invariant @keeps_up(pass.needs_center) and @by_hand == after(start, rows_in(pass.stages[..at]))

    proof plan.after_stage(start, pass.stages, at)

    match stage {
      :row(planned) => @work_row(planned, pass.needs_center)
      :repeat(inner, times) => @work_repeat(inner, times)
    }
  }
}

inline fn Trial.work_row(edit self, planned: PlannedRow, needs_center: Bool) {
  spec next = model.after_row(old @by_hand, planned.written)
  proved require @keeps_up(needs_center), needs_center or planned.written.layout is :across(_)
  claim if succeeds { @keeps_up(needs_center) and @by_hand == next }
  claim if fails failure { fails_at(next, failure) }

  @rows += 1
  worked = @needle.work(planned) catch reason {
    fail Failure { row: @rows, line: planned.line, reason }
  }

  made = worked.made
  if made.center != made.stitches { @is_symmetrical = false }
  @needle = if needs_center { made.turned() } else { Needle.cast_on(made.stitches) }
  @by_hand = proof_only(model.after_row(@by_hand, planned.written))
}

// A pass added `gain` stitches to the needle, and `shift` half stitches before its center. Returns
// how many more are sure to do the same.
fn passes_alike(pass: Pass, needle: Needle, gain: Int, shift: Int) -> Int {
  claim result >= 0 and are_alike(pass, needle, gain, shift, result)

  if gain == 0 and shift == 0 { return max_count }

  steady = pass.trend else return 0
  far_shift = 2 * gain - shift
  if not steady.keeps_scale() or (pass.rows % 2 == 1 and shift != far_shift) { return 0 }
  if gain % steady.period != 0 { return 0 }
  if shift % steady.side_period != 0 or far_shift % steady.side_period != 0 { return 0 }

  roomy = min(
    steps_within(needle.center - steady.room, -shift),
    steps_within(needle.turned().center - steady.room, -far_shift),
  )
  min(roomy, steps_within(steady.growth.most_stitches() - needle.stitches, gain))
}

fn steps_within(spare: Int, step: Int) -> Int {
  claim result >= 0 and stays_within(spare, step, result)

  if spare < 0 { 0 } else if step > 0 { spare / step } else { max_count }
}
