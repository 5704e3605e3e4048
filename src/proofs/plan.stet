// Ties a planned row's numbers to its written stitches.
part of plan

proof fn span_facts(span: Span, lengths: [Count]) {
  spec part = model.part_of(span, lengths)
  claim model.is_balanced(part.head) and model.is_balanced(part.repeat)
  claim if span.repeat is some(pieces) {
    once = model.write_out(pieces, lengths)
    model.uses(part.repeat) == model.uses(once)
      and model.makes(part.repeat) == model.makes(once)
      and model.loops(part.repeat) == model.loops(once)
      and repeated(once, 1) == once
  }

  claim if model.uses(part.repeat) == model.makes(part.repeat) {
    adds([], [], part.repeat, 2 * model.uses(part.head))
  }

  model.is_written_balanced(span.head, lengths)
  if span.repeat is some(pieces) {
    spec once = model.write_out(pieces, lengths)
    model.is_written_balanced(pieces, lengths)
    model.repeat_is_balanced(once, 1)
    model.repeat_totals(once)
    if model.uses(once) == model.makes(once) { adds_lace([], once, 1, 2 * model.uses(part.head)) }
  }
}
