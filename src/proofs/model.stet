// Facts about the model that the other modules' proofs use.
part of model

pub proof fn repeated_totals(stitches: [Stitch], times: Int) {
  require times >= 0
  claim uses(repeated(stitches, times)) == times * uses(stitches)
  claim makes(repeated(stitches, times)) == times * makes(stitches)
  claim loops(repeated(stitches, times)) == times * loops(stitches)
}

pub proof fn repeats_add<T: Exact>(items: [T], times: Int, more: Int) {
  require times >= 0, more >= 0
  claim repeated(items, times + more) == repeated(items, times) + repeated(items, more)

  if more > 0 { repeats_add(items, times, more - 1) }
}

pub proof fn repeats_multiply<T: Exact>(items: [T], count: Int, times: Int) {
  require count >= 0, times >= 0
  claim repeated(items, count * times) == repeated(repeated(items, count), times)

  if times > 0 {
    repeats_multiply(items, count, times - 1)
    repeats_add(items, count * (times - 1), count)
  }
}

pub proof fn repeats_nothing<T: Exact>(items: [T], times: Int) {
  claim if items.is_empty() { repeated(items, times).is_empty() }

  if times > 0 { repeats_nothing(items, times - 1) }
}

pub proof fn repeat_totals(stitches: [Stitch]) {
  claim uses(as_repeat(stitches)) == uses(stitches)
  claim makes(as_repeat(stitches)) == makes(stitches)
  claim loops(as_repeat(stitches)) == loops(stitches)
}

pub proof fn one_more_piece(pieces: [Piece], at: Int, lengths: [Count]) {
  require 0 <= at < pieces.size
  claim write_out(pieces[..at + 1], lengths)
    == write_out(pieces[..at], lengths) + write_piece(pieces[at], lengths)
}

pub proof fn one_more_step(steps: [Step], at: Int, lengths: [Count]) {
  require 0 <= at < steps.size
  claim all_rows(steps[..at + 1], lengths)
    == all_rows(steps[..at], lengths) + rows_of(steps[at], lengths)
}

pub proof fn repeated_size<T: Exact>(rows: [T], times: Int) {
  require times >= 0
  claim repeated(rows, times).size == times * rows.size
}

// Lengthening sections never takes away all of a shawl's rows.
pub proof fn keeps_a_row(steps: [Step], shorter: [Count], longer: [Count]) {
  require shorter.size == longer.size, every i, length in shorter { length <= longer[i] }
  claim if all_rows(steps, shorter).size > 0 { all_rows(steps, longer).size > 0 }

  if steps.last() is some(last) {
    keeps_a_row(steps[..steps.size - 1], shorter, longer)
    one_more_step(steps, steps.size - 1, longer)
    if last is :repeat(body, amount) {
      keeps_a_row(body, shorter, longer)
      repeated_size(all_rows(body, shorter), number(amount, shorter))
    }
  }
}

pub proof fn group_totals(inner: [Piece], times: Int, lengths: [Count]) {
  require times >= 0

  spec once = write_out(inner, lengths)
  claim uses(repeated(as_repeat(once), times)) == times * uses(once)
  claim makes(repeated(as_repeat(once), times)) == times * makes(once)
  claim loops(repeated(as_repeat(once), times)) == times * loops(once)

  repeated_totals(as_repeat(once), times)
}

// The lace among these stitches neither gains nor loses.
pub spec fn is_balanced(stitches: [Stitch]) -> Bool {
  stitches.sum(stitch => gain(stitch)) == makes(stitches) - uses(stitches)
}

pub proof fn repeat_is_balanced(stitches: [Stitch], times: Int) {
  require is_balanced(stitches)
  claim is_balanced(as_repeat(stitches))
  claim is_balanced(repeated(stitches, times))
  claim is_balanced(repeated(as_repeat(stitches), times))

  repeat_totals(stitches)
  if times > 0 { repeat_is_balanced(stitches, times - 1) }
}

pub proof fn is_written_balanced(pieces: [Piece], lengths: [Count]) {
  claim is_balanced(write_out(pieces, lengths))

  prove every piece in pieces { is_balanced(write_piece(piece, lengths)) } by {
    if piece is :group(inner, amount) {
      is_written_balanced(inner, lengths)
      repeat_is_balanced(write_out(inner, lengths), number(amount, lengths))
    }
  }

  prove every at in 0..=pieces.size { is_balanced(write_out(pieces[..at], lengths)) } by {
    if at > 0 { one_more_piece(pieces, at - 1, lengths) }
  }
}

pub proof fn gains_join(first: [Stitch], second: [Stitch], center: Int) {
  claim gained_before(first + second, center)
    == gained_before(first, center) + gained_before(second, center - 2 * uses(first))

  if second.size > 0 { gains_join(first, second[..second.size - 1], center) }
}

pub proof fn gain_limits(stitches: [Stitch], center: Int) {
  claim if center < 0 { gained_before(stitches, center) == 0 }
  claim if center == 0 { 0 <= gained_before(stitches, center) <= makes(stitches) }
  claim if center > 2 * uses(stitches) {
    gained_before(stitches, center) == 2 * stitches.sum(stitch => gain(stitch))
  }

  claim -2 * uses(stitches) <= gained_before(stitches, center) <= 2 * makes(stitches)

  if stitches.size > 0 { gain_limits(stitches[..stitches.size - 1], center) }
}

pub proof fn lace_gains_nothing(stitches: [Stitch], times: Int, center: Int) {
  require uses(stitches) == makes(stitches)
  claim gained_before(as_repeat(stitches), center) == 0
  claim gained_before(repeated(as_repeat(stitches), times), center) == 0

  only_lace(as_repeat(stitches), center)
  if times > 0 {
    lace_gains_nothing(stitches, times - 1, center)
    spec earlier = repeated(as_repeat(stitches), times - 1)
    gains_join(earlier, as_repeat(stitches), center)
  }
}

proof fn only_lace(stitches: [Stitch], center: Int) {
  require every stitch in stitches { stitch.is_lace }
  claim gained_before(stitches, center) == 0
}

// Stitches that use nothing are all made in one place.
pub proof fn gain_in_one_place(stitches: [Stitch], center: Int) {
  require uses(stitches) == 0
  claim gained_before(stitches, center)
    == stitches.sum(stitch => gain(stitch)) * halves_before(0, center)

  if stitches.size > 0 { gain_in_one_place(stitches[..stitches.size - 1], center) }
}

pub proof fn one_more_repeat(stitches: [Stitch], times: Int, center: Int) {
  require times >= 0
  claim gained_before(repeated(stitches, times + 1), center)
    == gained_before(repeated(stitches, times), center)
      + gained_before(stitches, center - 2 * uses(stitches) * times)

  repeated_totals(stitches, times)
  gains_join(repeated(stitches, times), stitches, center)
}

pub proof fn after_both(shawl: Shawl, first: [Row], second: [Row]) {
  claim after(shawl, first + second) == after(after(shawl, first), second)

  if second.size > 0 { after_both(shawl, first, second[..second.size - 1]) }
}

pub proof fn stays_failed(shawl: Shawl, rows: [Row]) {
  claim if shawl.failing_line is not none { after(shawl, rows) == shawl }
}

// Says what one more pass does, and that if it fails, so does the whole repeat.
pub proof fn after_pass(shawl: Shawl, rows: [Row], done: Int, times: Int) {
  require 0 <= done < times

  spec next = after(after(shawl, repeated(rows, done)), rows)
  claim after(shawl, repeated(rows, done + 1)) == next
  claim if next.failing_line is not none { after(shawl, repeated(rows, times)) == next }

  if times > done + 1 {
    after_pass(shawl, rows, done, times - 1)
    after_both(shawl, repeated(rows, times - 1), rows)
    stays_failed(next, rows)
  }
}

pub proof fn work_stays_on_needle(layout: Layout, stitches: Int, center: Int) {
  claim if work(layout, stitches, center) is some(made) { 0 <= made.center <= 2 * made.stitches }
}

pub proof fn stays_live(shawl: Shawl, rows: [Row]) {
  require is_live(shawl)

  spec end = after(shawl, rows)
  claim end.widest >= shawl.widest
  claim if end.failing_line is none { is_live(end) and end.rows == shawl.rows + rows.size }
  claim if end.is_symmetrical { shawl.is_symmetrical }

  if rows.last() is some(last) {
    spec before = after(shawl, rows[..rows.size - 1])
    stays_live(shawl, rows[..rows.size - 1])
    work_stays_on_needle(last.layout, before.stitches, before.center)
  }
}

pub proof fn more_passes(shawl: Shawl, rows: [Row], done: Int, more: Int) {
  require done >= 0, more >= 0
  claim after(shawl, repeated(rows, done + more))
    == after(after(shawl, repeated(rows, done)), repeated(rows, more))

  if more > 0 {
    more_passes(shawl, rows, done, more - 1)
    after_pass(after(shawl, repeated(rows, done)), rows, more - 1, more)
  }
}
