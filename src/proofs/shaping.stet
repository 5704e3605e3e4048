// Why the runs move the center just as the written stitches do.
part of shaping

// Returns the gain of several copies of the runs, each `spacing` further on.
spec fn copies(runs: [Run], spacing: Int, times: Int, center: Int) -> Int {
  if times <= 0 { return 0 }
  copies(runs, spacing, times - 1, center) + gain_of(runs, center - (times - 1) * spacing)
}

// Counts the halves passed in all the copies of a run's first few stitches.
spec fn grid(run: Run, stitches: Int, spacing: Int, times: Int, center: Int) -> Int {
  if stitches <= 0 { return 0 }
  grid(run, stitches - 1, spacing, times, center)
    + halves_passed(run.first + (stitches - 1) * run.spacing, spacing, times, center)
}

proof fn grid_by_copy(run: Run, stitches: Int, spacing: Int, times: Int, center: Int) {
  claim if times <= 0 { grid(run, stitches, spacing, times, center) == 0 }
  claim if times > 0 {
    grid(run, stitches, spacing, times, center)
      == grid(run, stitches, spacing, times - 1, center)
        + halves_passed(run.first, run.spacing, stitches, center - (times - 1) * spacing)
  }

  if stitches > 0 { grid_by_copy(run, stitches - 1, spacing, times, center) }
}

proof fn copies_of_one_more(runs: [Run], at: Int, spacing: Int, times: Int, center: Int) {
  require 0 <= at < runs.size
  claim copies(runs[..at + 1], spacing, times, center)
    == copies(runs[..at], spacing, times, center)
      + runs[at].gain * grid(runs[at], runs[at].times, spacing, times, center)

  grid_by_copy(runs[at], runs[at].times, spacing, times, center)
  if times > 0 { copies_of_one_more(runs, at, spacing, times - 1, center) }
}

pub proof fn adds_at(earlier: [Run], runs: [Run], stitches: [Stitch], start: Int, center: Int) {
  require adds(earlier, runs, stitches, start)
  claim gain_of(runs, center) == gain_of(earlier, center) + gained_before(stitches, center - start)
}

proof fn copies_are_repeats(runs: [Run], stitches: [Stitch], start: Int, times: Int, center: Int) {
  require adds([], runs, stitches, start)

  spec spacing = 2 * model.uses(stitches)
  claim copies(runs, spacing, times, center)
    == gained_before(repeated(stitches, times), center - start)

  if times > 0 {
    copies_are_repeats(runs, stitches, start, times - 1, center)
    model.one_more_repeat(stitches, times - 1, center - start)
  }
}

// Returns the gain if each run is `times` long.
pub spec fn gain_of_repeats(runs: [Run], times: Int, center: Int) -> Int {
  runs.sum(run => run.gain * halves_passed(run.first, run.spacing, times, center))
}

proof fn one_more_of_each(runs: [Run], spacing: Int, times: Int, center: Int) {
  require every run in runs { run.spacing == spacing and run.times == 1 }
  claim if times <= 0 { gain_of_repeats(runs, times, center) == 0 }
  claim if times > 0 {
    gain_of_repeats(runs, times, center)
      == gain_of_repeats(runs, times - 1, center) + gain_of(runs, center - (times - 1) * spacing)
  }

  if runs.size > 0 {
    one_more_of_each(runs[..runs.size - 1], spacing, times, center)
  }
}

// The runs of an open repeat suit any number of repeats.
pub proof fn runs_stretch(runs: [Run], stitches: [Stitch], start: Int, times: Int, center: Int) {
  require adds([], runs, stitches, start)
  require every run in runs { run.spacing == 2 * model.uses(stitches) and run.times == 1 }
  claim gain_of_repeats(runs, times, center)
    == gained_before(repeated(stitches, times), center - start)

  spec spacing = 2 * model.uses(stitches)
  one_more_of_each(runs, spacing, times, center)
  if times > 0 {
    runs_stretch(runs, stitches, start, times - 1, center)
    model.one_more_repeat(stitches, times - 1, center - start)
  }
}

proof fn adds_stitch(earlier: [Run], runs: [Run], name: Name, tally: Tally, start: Int) {
  spec gain = tally.makes - tally.uses

  require if gain == 0 {
    runs == earlier
  } else {
    runs.size > 0
      and runs[..runs.size - 1] == earlier
      and is_single(runs[runs.size - 1], start + tally.uses, gain)
  }

  claim adds(earlier, runs, [Stitch { name, tally, is_lace: false }], start)
}

spec fn is_single(run: Run, position: Int, gain: Int) -> Bool {
  run.first == position and run.times == 1 and run.gain == gain
}

pub proof fn adds_lace(runs: [Run], stitches: [Stitch], times: Int, start: Int) {
  require model.uses(stitches) == model.makes(stitches)
  claim adds(runs, runs, as_repeat(stitches), start)
  claim adds(runs, runs, repeated(as_repeat(stitches), times), start)

  prove every center: Position {
    gained_before(as_repeat(stitches), center.at - start) == 0
      and gained_before(repeated(as_repeat(stitches), times), center.at - start) == 0
  } by {
    model.lace_gains_nothing(stitches, times, center.at - start)
  }
}

proof fn adds_in_one_place(
  earlier: [Run],
  runs: [Run],
  pieces: [Piece],
  times: Int,
  start: Int,
  lengths: [Count],
) {
  spec once = write_out(pieces, lengths)

  require times >= 0, model.uses(once) == 0, runs.size > 0, runs[..runs.size - 1] == earlier
  require is_single(runs[runs.size - 1], start, model.makes(once) * times)

  claim adds(earlier, runs, repeated(once, times), start)

  model.is_written_balanced(pieces, lengths)
  model.repeat_is_balanced(once, times)
  model.repeated_totals(once, times)
  prove model.is_balanced(repeated(once, times))
  prove every center: Position {
    gain_of(runs, center.at)
      == gain_of(earlier, center.at) + gained_before(repeated(once, times), center.at - start)
  } by {
    model.gain_in_one_place(repeated(once, times), center.at - start)
  }
}

proof fn adds_both(
  earliest: [Run],
  earlier: [Run],
  runs: [Run],
  first: [Stitch],
  second: [Stitch],
  start: Int,
) {
  require adds(earliest, earlier, first, start)
  require adds(earlier, runs, second, start + 2 * model.uses(first))
  claim adds(earliest, runs, first + second, start)

  prove every center: Position {
    gain_of(runs, center.at)
      == gain_of(earliest, center.at) + gained_before(first + second, center.at - start)
  } by {
    model.gains_join(first, second, center.at - start)
  }
}
