// Ties a planned row's numbers to its written stitches.
part of plan

proof fn span_facts(span: Span, lengths: [Count]) {
  spec part = model.part_of(span, lengths)
  claim model.is_balanced(part.head) and model.is_balanced(part.repeat)
  claim if span.repeat is some(pieces) {
    once = model.write_out(pieces, lengths)
    model.uses(part.repeat) == model.uses(once)
      and model.makes(part.repeat) == model.makes(once)
      and model.loops(part.repeat) == model.loops(once)
      and repeated(once, 1) == once
  }

  claim if model.uses(part.repeat) == model.makes(part.repeat) {
    adds([], [], part.repeat, 2 * model.uses(part.head))
  }

  model.is_written_balanced(span.head, lengths)
  if span.repeat is some(pieces) {
    spec once = model.write_out(pieces, lengths)
    model.repeat_is_balanced(once, 1)
    model.repeat_totals(once)
    if model.uses(once) == model.makes(once) { adds_lace([], once, 1, 2 * model.uses(part.head)) }
  }
}

// Says what one more stage does, and that if it fails, so do they all.
pub proof fn after_stage(shawl: model.Shawl, stages: [Stage], at: Int) {
  require 0 <= at < stages.size

  spec before = model.after(shawl, rows_in(stages[..at]))
  spec next = model.after(before, rows_of(stages[at]))
  claim model.after(shawl, rows_in(stages[..at + 1])) == next
  claim if next.failing_line is not none { model.after(shawl, rows_in(stages)) == next }
  claim if stages[at] is :row(planned) { next == model.after_row(before, planned.written) }

  prove rows_in(stages) == rows_in(stages[..at + 1]) + rows_in(stages[at + 1..])
  model.after_both(shawl, rows_in(stages[..at]), rows_of(stages[at]))
  model.after_both(shawl, rows_in(stages[..at + 1]), rows_in(stages[at + 1..]))
  model.stays_failed(next, rows_in(stages[at + 1..]))
}

proof fn adds_repeat(earlier: [Leg], legs: [Leg], steps: [Step], at: Int, lengths: [Count]) {
  require 0 <= at < steps.size, are_legs_of(earlier, steps[..at], lengths), are_in_order(legs)
  require steps[at] is :repeat(body, times)
    and if all_rows(body, lengths).is_empty() {
      identical(legs, earlier)
    } else {
      ends_with(legs, earlier, all_rows(body, lengths), times)
    }

  claim are_legs_of(legs, steps[..at + 1], lengths)

  prove every other: List<Count> {
    if share_rows(steps[..at + 1], lengths, other) {
      rows_for(legs, other) == all_rows(steps[..at + 1], other)
    }
  } by {
    if steps[at] is :repeat(body, times) {
      model.repeated_size(all_rows(body, other), model.number(times, other))
    }
  }
}

spec fn ends_with(legs: [Leg], earlier: [Leg], rows: [model.Row], times: Amount) -> Bool {
  legs.last() is some(last)
    and identical(legs, earlier + [last])
    and last.pass.written == rows
    and last.times == times
}

proof fn adds_rows(
  earlier: [Leg],
  legs: [Leg],
  steps: [Step],
  start: Int,
  end: Int,
  lengths: [Count],
) {
  require 0 <= start <= end <= steps.size,
    are_legs_of(earlier, steps[..start], lengths),
    are_in_order(legs)
  require every step in steps[start..end] { step is :row(_, _) }
  require ends_with(legs, earlier, all_rows(steps[start..end], lengths), :exactly(1))
  claim are_legs_of(legs, steps[..end], lengths)

  prove every other: List<Count> {
    if share_rows(steps[..end], lengths, other) {
      rows_for(legs, other) == all_rows(steps[..end], other)
    }
  } by {
    prove every step in steps[start..end] {
      model.rows_of(step, lengths) == model.rows_of(step, other)
    }

    prove all_rows(steps[start..end], lengths) == all_rows(steps[start..end], other)
    prove repeated(all_rows(steps[start..end], other), 1) == all_rows(steps[start..end], other)
  }
}

// Says what one more leg does, and that if it fails, so do they all.
pub proof fn after_leg(shawl: model.Shawl, legs: [Leg], at: Int, lengths: [Count]) {
  require 0 <= at < legs.size

  spec rows = repeated(legs[at].pass.written, model.number(legs[at].times, lengths))
  spec next = model.after(model.after(shawl, rows_for(legs[..at], lengths)), rows)
  claim rows_for(legs[..at + 1], lengths) == rows_for(legs[..at], lengths) + rows
  claim model.after(shawl, rows_for(legs[..at + 1], lengths)) == next
  claim if next.failing_line is not none { model.after(shawl, rows_for(legs, lengths)) == next }

  prove rows_for(legs, lengths)
    == rows_for(legs[..at + 1], lengths) + rows_for(legs[at + 1..], lengths)
  model.after_both(shawl, rows_for(legs[..at + 1], lengths), rows_for(legs[at + 1..], lengths))
  model.stays_failed(next, rows_for(legs[at + 1..], lengths))
}
