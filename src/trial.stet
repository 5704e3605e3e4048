// Knits one count again with the integer code, to check a verdict and find the reason for it.
// Unlike src/knitting.stet, it keeps no record, and it skips the passes that the lanes would.
import ./knitting { Failure }
import ./needle { Needle }
import ./plan { Leg, Pass }
import ./row { Count, max_count }

type Trial { needle: Needle, rows: Int = 0, is_symmetrical: Bool = true }

// Returns whether the shawl is symmetrical.
pub fn knit(legs: [Leg], lengths: [Count], cast_on: Count) -> Bool {
  var trial = Trial { needle: Needle.cast_on(cast_on) }
  for leg in legs { trial.work_repeat(leg.pass, leg.times.given(lengths)) }
  trial.is_symmetrical
}

fn Trial.work_repeat(edit self, pass: Pass, times: Count) fails Failure {
  if not pass.needs_center { @needle = Needle.cast_on(@needle.stitches) }

  var left = times
  while left > 0 {
    before = copy @needle
    @work_pass(pass)
    left -= 1
    if left == 0 { return }

    (gain, shift) = (@needle.stitches - before.stitches, @needle.center - before.center)
    skipped = min(passes_alike(pass, before, gain, shift), left)
    @needle = Needle {
      stitches: @needle.stitches + skipped * gain,
      center: @needle.center + skipped * shift,
    }

    @rows += skipped * pass.rows
    left -= skipped
  }
}

fn Trial.work_pass(edit self, pass: Pass) fails Failure {
  for stage in pass.stages {
    match stage {
      :row(planned) => {
        @rows += 1
        made = (@needle.work(planned) catch reason {
          fail Failure { row: @rows, line: planned.line, reason }
        }).made

        if made.center != made.stitches { @is_symmetrical = false }
        @needle = if pass.needs_center { made.turned() } else { Needle.cast_on(made.stitches) }
      }
      :repeat(inner, times) => @work_repeat(inner, times)
    }
  }
}

// A pass added `gain` stitches to the needle, and `shift` half stitches before its center. Returns
// how many more are sure to do the same.
fn passes_alike(pass: Pass, needle: Needle, gain: Int, shift: Int) -> Int {
  if gain == 0 and shift == 0 { return max_count }

  trend = pass.trend else return 0
  far_shift = 2 * gain - shift
  if not trend.keeps_scale() or (pass.rows % 2 == 1 and shift != far_shift) { return 0 }
  if gain % trend.period != 0 { return 0 }
  if shift % trend.side_period != 0 or far_shift % trend.side_period != 0 { return 0 }

  roomy = min(
    steps_within(needle.center - trend.room, -shift),
    steps_within(needle.turned().center - trend.room, -far_shift),
  )
  min(roomy, steps_within(trend.growth.most_stitches() - needle.stitches, gain))
}

fn steps_within(spare: Int, step: Int) -> Int {
  if spare < 0 { 0 } else if step > 0 { spare / step } else { max_count }
}
