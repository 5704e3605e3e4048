// Why the choices in a family have the same rows, and why one trend holds for them all.
part of families

spec fn in_amount(section: Int, amount: Amount) -> Bool {
  amount is :section(index) and index == section
}

spec fn in_pieces(section: Int, pieces: [Piece]) -> Bool {
  any piece in pieces { in_piece(section, piece) }
}

spec fn in_piece(section: Int, piece: Piece) -> Bool {
  piece is :group(inner, amount) and (in_amount(section, amount) or in_pieces(section, inner))
}

spec fn in_span(section: Int, span: Span) -> Bool {
  in_pieces(section, span.head)
    or in_pieces(section, span.tail)
    or (span.repeat is some(pieces) and in_pieces(section, pieces))
}

spec fn in_steps(section: Int, steps: [Step]) -> Bool {
  any step in steps { in_step(section, step) }
}

spec fn in_step(section: Int, step: Step) -> Bool {
  match step {
    :row(_, :across(span)) => in_span(section, span)
    :row(_, :centered(first, motif, second)) =>
      in_span(section, first) or in_pieces(section, motif) or in_span(section, second)
    :repeat(body, amount) => in_amount(section, amount) or in_steps(section, body)
  }
}

spec fn differ_where(is_open: [Bool], one: [Count], other: [Count]) -> Bool {
  one.size == other.size and every i in 0..one.size { one[i] == other[i] or is_open.get(i) == true }
}

proof fn same_stitches(pieces: [Piece], one: [Count], other: [Count]) {
  require one.size == other.size,
    every i in 0..one.size { one[i] == other[i] or not in_pieces(i, pieces) }
  claim write_out(pieces, one) == write_out(pieces, other)

  prove every piece in pieces {
    model.write_piece(piece, one) == model.write_piece(piece, other)
  } by {
    prove every i in 0..one.size { one[i] == other[i] or not in_piece(i, piece) }
    if piece is :group(inner, _) { same_stitches(inner, one, other) }
  }
}

proof fn same_part(span: Span, one: [Count], other: [Count]) {
  require one.size == other.size,
    every i in 0..one.size { one[i] == other[i] or not in_span(i, span) }
  claim model.part_of(span, one) == model.part_of(span, other)

  same_stitches(span.head, one, other)
  same_stitches(span.tail, one, other)
  if span.repeat is some(pieces) { same_stitches(pieces, one, other) }
}

proof fn same_layout(step: Step, one: [Count], other: [Count]) {
  require one.size == other.size,
    every i in 0..one.size { one[i] == other[i] or not in_step(i, step) }
  claim if step is :row(_, written) {
    model.layout_of(written, one) == model.layout_of(written, other)
  }

  if step is :row(_, :across(span)) { same_part(span, one, other) }
  if step is :row(_, :centered(first, motif, second)) {
    same_part(first, one, other)
    same_stitches(motif, one, other)
    same_part(second, one, other)
  }
}

proof fn same_rows(steps: [Step], one: [Count], other: [Count]) {
  require one.size == other.size,
    every i in 0..one.size { one[i] == other[i] or not in_steps(i, steps) }
  claim all_rows(steps, one) == all_rows(steps, other)

  prove every step in steps { model.rows_of(step, one) == model.rows_of(step, other) } by {
    same_layout(step, one, other)
    if step is :repeat(body, _) { same_rows(body, one, other) }
  }
}

proof fn open_sections_share_rows(all: Families, one: [Count], other: [Count]) {
  require differ_where(all.is_open, one, other)
  claim share_rows(all.pattern.steps, one, other)

  prove every step in all.pattern.steps { plan.shares_rows(step, one, other) } by {
    if step is :repeat(body, _) {
      same_rows(body, one, other)
    } else {
      same_layout(step, one, other)
    }
  }
}

spec fn needs_center_after(legs: [Leg]) -> Bool { legs.last()?.pass.needs_center else true }

// The trend is true of any two counts, with any of the dials' lengths.
pub spec fn holds_from_cast_on(whole: Trend, legs: [Leg], dials: [Dial]) -> Bool {
  opaque
  every twins: Twins {
    if are_within(twins.lengths, dials) { holds_for(whole, legs, twins) }
  }
}

pub spec fn holds_for(whole: Trend, legs: [Leg], twins: Twins) -> Bool {
  (start, rows) = (twins.cast_on(), rows_for(legs, twins.lengths))
  whole.growth.describes(rows)
    and whole.holds(start, start.after(rows), rows.size, needs_center_after(legs))
}

pub proof fn apply(whole: Trend, legs: [Leg], dials: [Dial], twins: Twins) {
  require holds_from_cast_on(whole, legs, dials), are_within(twins.lengths, dials)
  claim holds_for(whole, legs, twins)
}

// Both sides of a cast-on are the same, so their gaps stay the same, wherever the center goes.
proof fn forgets_center(whole: Trend, twins: Twins, end: Pair, rows: Int) {
  require whole.holds(twins.cast_on(), end, rows, true)
  claim whole.holds(twins.cast_on(), end, rows, false)
}

pub spec fn is_worked(leg: Leg, dials: [Dial], times: Range) -> Bool {
  match leg.times {
    :exactly(count) => times.low == count and times.high == count
    :section(index) => dials.get(index)?.lengths == times
  }
}

proof fn one_more_leg(
  longer: Trend,
  whole: Trend,
  added: Trend,
  legs: [Leg],
  at: Int,
  dials: [Dial],
  times: Range,
) {
  require 0 <= at < legs.size, are_in_order(legs), is_worked(legs[at], dials, times)
  require holds_from_cast_on(whole, legs[..at], dials), trend.is_then(longer, whole, added)

  spec pass = legs[at].pass

  require every passes in times.low..=times.high {
    added.describes(repeated(pass.written, passes), pass.needs_center)
  }

  claim holds_from_cast_on(longer, legs[..at + 1], dials)

  prove every twins: Twins {
    if are_within(twins.lengths, dials) { holds_for(longer, legs[..at + 1], twins) }
  } by {
    if are_within(twins.lengths, dials) {
      spec (start, first) = (twins.cast_on(), rows_for(legs[..at], twins.lengths))
      spec second = repeated(pass.written, model.number(legs[at].times, twins.lengths))
      if needs_center_after(legs[..at]) {
        forgets_center(whole, twins, start.after(first), first.size)
      }

      growth.join(longer.growth, whole.growth, added.growth, first, second)
      trend.holds_for_both(longer, whole, added, first, second, pass.needs_center, start)
    }
  }
}
