// Ties a planned row's numbers to its written stitches.
part of plan

proof fn span_facts(span: Span, lengths: [Count]) {
  spec part = model.part_of(span, lengths)
  claim model.is_balanced(part.head) and model.is_balanced(part.repeat)
  claim if span.repeat is some(pieces) {
    once = model.write_out(pieces, lengths)
    model.uses(part.repeat) == model.uses(once)
      and model.makes(part.repeat) == model.makes(once)
      and model.loops(part.repeat) == model.loops(once)
      and repeated(once, 1) == once
  }

  claim if model.uses(part.repeat) == model.makes(part.repeat) {
    adds([], [], part.repeat, 2 * model.uses(part.head))
  }

  model.is_written_balanced(span.head, lengths)
  if span.repeat is some(pieces) {
    spec once = model.write_out(pieces, lengths)
    model.is_written_balanced(pieces, lengths)
    model.repeat_is_balanced(once, 1)
    model.repeat_totals(once)
    if model.uses(once) == model.makes(once) { adds_lace([], once, 1, 2 * model.uses(part.head)) }
  }
}

// Says what one more stage does, and that if it fails, so do they all.
pub proof fn after_stage(shawl: model.Shawl, stages: [Stage], at: Int) {
  require 0 <= at < stages.size

  spec before = model.after(shawl, rows_in(stages[..at]))
  spec next = model.after(before, rows_of(stages[at]))
  claim model.after(shawl, rows_in(stages[..at + 1])) == next
  claim if next.failing_line is not none { model.after(shawl, rows_in(stages)) == next }
  claim if stages[at] is :row(planned) { next == model.after_row(before, planned.written) }

  prove rows_in(stages[..at + 1]) == rows_in(stages[..at]) + rows_of(stages[at])
  prove rows_in(stages) == rows_in(stages[..at + 1]) + rows_in(stages[at + 1..])
  model.after_both(shawl, rows_in(stages[..at]), rows_of(stages[at]))
  model.after_both(shawl, rows_in(stages[..at + 1]), rows_in(stages[at + 1..]))
  model.stays_failed(next, rows_in(stages[at + 1..]))
}
