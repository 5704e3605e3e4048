// Works one row on one needle, and says why if it can't be done.
part proofs/needle

import ./model { Made }
import ./plan { PlannedRow, Shape, Shaping, Stretch }
import ./row { Count, Tally, max_count }
import ./shaping { Position, Run, adds_at, runs_stretch, gain_of, gain_of_repeats, halves_passed }

// `center` is in half stitches from where the next row starts.
pub data Needle { stitches: Count, center: Int } where 0 <= center <= 2 * stitches

// `repeats` is how often each open repeat was worked, in the order written. `made` is the needle
// before the work is turned, so its center is measured from where this row started.
pub data Worked { used: Int, made: Needle, repeats: (Count, Count), loops: Int }

pub type Part = whole_row | before_center | after_center

pub type Reason =
  | empty_needle
  | misfit(part: Part, available: Int, fixed: Int, repeat: Int?)
  | off_center(half_stitches: Int)
  | no_room_for_motif
  | too_many_stitches

// The cast-on is taken to be symmetrical.
pub fn Needle.cast_on(stitches: Count) -> Needle { Needle { stitches, center: stitches } }

pub fn Needle.turned(self) -> Needle {
  Needle { stitches: @stitches, center: 2 * @stitches - @center }
}

pub spec fn uses(stretch: Stretch, repeats: Int) -> Int {
  stretch.fixed.uses + if stretch.repeat is some(once) { once.uses * repeats } else { 0 }
}

pub spec fn makes(stretch: Stretch, repeats: Int) -> Int {
  stretch.fixed.makes + if stretch.repeat is some(once) { once.makes * repeats } else { 0 }
}

// Returns how many repeats use up exactly the available stitches.
inline fn fit(stretch: Stretch, available: Int) -> Count? {
  require -max_count <= available <= max_count
  claim if result is some(repeats) { uses(stretch, repeats) == available }
  claim if result is none {
    every repeats: Count { uses(stretch, repeats) != available }
  }

  claim every repeats: Count {
    if uses(stretch, repeats) == available {
      result is some(found) and makes(stretch, found) == makes(stretch, repeats)
    }
  }

  claim if result is some(repeats) { repeats == repeats_in(stretch, 2 * available) }
  claim if result is none {
    uses(stretch, repeats_in(stretch, 2 * available)) != available
  }

  spare = available - stretch.fixed.uses
  once = stretch.repeat else return if spare == 0 { 0 } else { none }
  if spare < 0 { return none }
  if once.uses == 1 { return spare }
  if spare % once.uses == 0 { spare / once.uses } else { none }
}

data Total { uses: Int, makes: Int, loops: Int }

inline fn total(stretch: Stretch, repeats: Count) -> Total {
  once: Tally = stretch.repeat else Tally {}
  Total {
    uses: stretch.fixed.uses + once.uses * repeats,
    makes: stretch.fixed.makes + once.makes * repeats,
    loops: stretch.fixed.loops + once.loops * repeats,
  }
}

// It's just what knitting the row by hand does on a needle with these stitches and this center.
pub spec fn is_by_hand(worked: Worked, layout: model.Layout, stitches: Int, center: Int) -> Bool {
  made = Made { stitches: worked.made.stitches, center: worked.made.center, loops: worked.loops }
  repeats = model.Repeats { near: worked.repeats.0, far: worked.repeats.1 }
  worked.used == stitches
    and model.work(layout, stitches, center) == made
    and model.repeats_for(layout, stitches, center) == repeats
}

pub inline fn Needle.work(self, planned: PlannedRow) -> Worked {
  spec shape = planned.shape
  spec by_hand = model.work(planned.written.layout, @stitches, @center)

  // It accepts the same rows as knitting the written stitches one at a time, and ends with the same
  // stitches, center and loops.
  claim succeeds == (by_hand is some(made) and made.stitches <= max_count)
  claim if succeeds {
    by_hand
      == Made { stitches: result.made.stitches, center: result.made.center, loops: result.loops }
  }

  claim if succeeds {
    is_by_hand(result, planned.written.layout, @stitches, @center)
  }

  // A row that fits is accepted, however many repeats that takes.
  claim every repeats: Count {
    if @stitches > 0
        and shape is :across(stretch, _)
        and uses(stretch, repeats) == @stitches
        and makes(stretch, repeats) <= max_count {
      succeeds
    }
  }

  claim every near: Count {
    every far: Count {
      if @stitches > 0
          and shape is :centered(first, motif, second)
          and 2 * uses(first, near) + motif.uses == @center
          and uses(first, near) + motif.uses + uses(second, far) == @stitches
          and makes(first, near) + motif.makes + makes(second, far) <= max_count {
        succeeds
      }
    }
  }

  // No stitch is left on the needle, and none is worked that isn't there.
  claim if succeeds { result.used == @stitches }

  // The counts are those of the row's own stitches, with its repeats worked as often as it says.
  claim if succeeds and shape is :across(stretch, _) {
    result.used == uses(stretch, result.repeats.0)
      and result.made.stitches == makes(stretch, result.repeats.0)
  }

  claim if succeeds and shape is :centered(first, motif, second) {
    result.used == uses(first, result.repeats.0) + motif.uses + uses(second, result.repeats.1)
      and result.made.stitches
        == makes(first, result.repeats.0) + motif.makes + makes(second, result.repeats.1)
  }

  // The middle of a motif is on the old center, and becomes the new one.
  claim if succeeds and shape is :centered(first, motif, _) {
    2 * uses(first, result.repeats.0) + motif.uses == @center
      and 2 * makes(first, result.repeats.0) + motif.makes == result.made.center
  }

  proof work_in_numbers(planned.shape, planned.written.layout, @stitches, @center)
  if @stitches == 0 { fail Reason.empty_needle }
  match planned.shape {
    :across(stretch, shaping) => @work_across(stretch, shaping)
    :centered(first, motif, second) => @work_centered(first, motif, second)
  }
}

inline fn Needle.work_across(self, stretch: Stretch, shaping: Shaping) -> Worked {
  proved require parts_at_lead(shaping)

  repeats = fit(stretch, @stitches) else fail misfit(:whole_row, stretch, @stitches)
  all = total(stretch, repeats)
  stitches = Count.of(all.makes) else fail Reason.too_many_stitches

  // When all of one side has been decreased away, the center stays at that edge.
  moved = center_move(shaping, @center, stretch.repeat?.uses else 0, repeats)
  made = Needle { stitches, center: (@center + moved).clamp(0, 2 * stitches) }
  Worked { used: all.uses, made, repeats: (repeats, 0), loops: all.loops }
}

// Returns how many half stitches the row gains before its center.
inline fn center_move(shaping: Shaping, center: Int, repeat_uses: Count, repeats: Count) -> Int {
  proved require parts_at_lead(shaping)
  claim result == moved_by(shaping, center, repeat_uses, repeats)

  in_repeats = shaping.repeat.sum(run => gain_before(Run { ..run, times: repeats }, center))

  // The center is nearly always inside the open repeats, with all of the head before it.
  lead = shaping.lead
  if 0 < center - 2 * lead.uses < 2 * repeat_uses * repeats {
    return 2 * (lead.makes - lead.uses) + in_repeats
  }

  shaping.head.sum(run => gain_before(run, center))
    + in_repeats
    + shaping.tail.sum(run => gain_before(run, center - 2 * repeat_uses * repeats))
}

// The gain is in half stitches. A stitch that's exactly on the center gives half to each side.
fn gain_before(run: Run, center: Int) -> Int {
  claim result == run.gain * halves_passed(run.first, run.spacing, run.times, center)

  proof halves_by_division(run.first, run.spacing, run.times, center)

  distance = center - run.first
  if distance < 0 { return 0 }

  before_or_on = min(distance / run.spacing + 1, run.times)
  before = min(distance / run.spacing + Int(distance % run.spacing > 0), run.times)
  run.gain * (before + before_or_on)
}

inline fn Needle.work_centered(self, first: Stretch, motif: Tally, second: Stretch) -> Worked {
  (before, after) = @beside(motif) else fail @why_not_centered(first, motif, second)
  first_repeats = fit(first, before) else fail @why_not_centered(first, motif, second)
  second_repeats = fit(second, after) else fail @why_not_centered(first, motif, second)

  (near, far) = (total(first, first_repeats), total(second, second_repeats))
  stitches = Count.of(near.makes + motif.makes + far.makes) else fail Reason.too_many_stitches
  Worked {
    used: near.uses + motif.uses + far.uses,
    made: Needle { stitches, center: 2 * near.makes + motif.makes },
    repeats: (first_repeats, second_repeats),
    loops: near.loops + motif.loops + far.loops,
  }
}

// Returns the stitches on each side of a centered motif, or none if its edges would split a stitch.
inline fn Needle.beside(self, motif: Tally) -> (Int, Int)? {
  if (@center - motif.uses) % 2 != 0 { return none }
  before = (@center - motif.uses) / 2
  (before, @stitches - motif.uses - before)
}

fn misfit(part: Part, stretch: Stretch, available: Int) -> Reason {
  :misfit(part, available, stretch.fixed.uses, stretch.repeat?.uses)
}

// Describes the trouble as a knitter would meet it.
fn Needle.why_not_centered(self, first: Stretch, motif: Tally, second: Stretch) -> Reason {
  // With at most one open repeat, the count alone decides where the motif lands.
  if first.repeat is none or second.repeat is none {
    fixed = first.fixed.uses + motif.uses + second.fixed.uses
    repeat = first.repeat else second.repeat
    whole = Stretch { fixed: Tally { uses: fixed }, repeat }
    repeats = fit(whole, @stitches) else return misfit(:whole_row, whole, @stitches)
    return :off_center((2 * total(first, repeats).uses + motif.uses - @center).abs())
  }

  (before, after) = @beside(motif) else return :off_center(1)
  if before < 0 or after < 0 { return :no_room_for_motif }
  if fit(first, before) is none {
    misfit(:before_center, first, before)
  } else {
    misfit(:after_center, second, after)
  }
}
