// A pattern with its section lengths chosen, and each row boiled down to a few numbers.
part proofs/plan

import ./model { Layout, Part, adds_up, all_rows, repeated }
import ./pattern { Pattern, Step }
import ./row { Amount, Count, Row, Span, Tally, total_of }
import ./shaping { Run, add_repeated_runs, add_runs, adds, adds_lace }
import ./trend { Trend, suits }

// A span's fixed stitches, and one time through its open repeat.
pub data Stretch { fixed: Tally, repeat: Repeat? }

pub type Repeat = Tally where it.uses > 0

// The increases and decreases that move the center, in a row that has no motif. Those in `repeat`
// come once in each open repeat, however many there are, so their `times` is unused. Those in
// `tail` are placed as if there were no repeats. `lead` is all that comes before the open repeat.
pub data Shaping { lead: Tally, head: List<Run>, repeat: List<Run>, tail: List<Run> }

pub inline fn Shaping.is_empty(self) -> Bool { @head.size + @repeat.size + @tail.size == 0 }

pub type Shape = across(Stretch, Shaping) | centered(first: Stretch, motif: Tally, second: Stretch)

// The proofs keep the row's written stitches beside its numbers.
pub type PlannedRow {
  pub readonly line: Int,
  pub readonly shape: Shape,
  pub readonly written: ProofOnly<model.Row>,
}
  claim @line == @written.line and stands_for(@shape, @written.layout)

pub spec fn stands_for(shape: Shape, layout: Layout) -> Bool {
  match shape {
    :across(stretch, shaping) =>
      layout is :across(part) and is_stretch(stretch, part) and is_shaping(shaping, part)
    :centered(first, motif, second) => layout is :centered(before, middle, after)
      and is_stretch(first, before)
      and adds_up(motif, middle)
      and is_stretch(second, after)
  }
}

pub spec fn is_stretch(stretch: Stretch, part: Part) -> Bool {
  adds_up(stretch.fixed, part.head + part.tail)
    and if stretch.repeat is some(once) {
      adds_up(once, part.repeat)
    } else {
      part.repeat.is_empty()
    }
}

pub spec fn is_shaping(shaping: Shaping, part: Part) -> Bool {
  start = 2 * shaping.lead.uses
  adds_up(shaping.lead, part.head)
    and adds([], shaping.head, part.head, 0)
    and adds([], shaping.repeat, part.repeat, start)
    and adds([], shaping.tail, part.tail, start)
    and (every run in shaping.repeat {
      run.spacing == 2 * model.uses(part.repeat) and run.times == 1
    })
    and (shaping.repeat.is_empty() or model.uses(part.repeat) != model.makes(part.repeat))
    and model.is_balanced(part.head)
    and model.is_balanced(part.repeat)
}

// A repeat that would knit no rows is left out.
pub type Stage = row(PlannedRow) | repeat(Pass, times: Count)

// Returns the written rows that the stages knit.
pub spec fn rows_in(stages: [Stage]) -> [model.Row] { stages.flat_map(stage => rows_of(stage)) }

pub spec fn rows_of(stage: Stage) -> [model.Row] {
  match stage {
    :row(planned) => [planned.written]
    :repeat(pass, times) => repeated(pass.written, times)
  }
}

// One time through a block of rows. It `needs_center` if a motif may come during or after it. If
// none does, all that matters about the center is whether it has ever left the middle.
pub type Pass {
  pub readonly stages: List<Stage>,
  pub readonly rows: Count,
  pub readonly needs_center: Bool,
  pub readonly trend: Trend?,
  pub readonly written: ProofOnly<List<model.Row>>,
}
  claim @written == rows_in(@stages) and @rows == @written.size
  claim suits(@written, @needs_center)
  claim every stage in @stages {
    if stage is :repeat(inner, _) { inner.needs_center == @needs_center }
  }
  // The shortcuts rest on this.
  claim if @trend is some(known) { known.describes(@written, @needs_center) }

// An outermost repeat, or the rows between two of those. How often it's worked is still open.
pub data Leg { pass: Pass, times: Amount }

pub fn plan(pattern: Pattern, lengths: [Count]) -> List<Stage> {
  claim rows_in(result) == all_rows(pattern.steps, lengths)

  pass_of(pattern.steps, lengths, true).stages
}

// Returns the written rows that the legs knit with these lengths.
pub spec fn rows_for(legs: [Leg], lengths: [Count]) -> [model.Row] {
  legs.flat_map(leg => repeated(leg.pass.written, model.number(leg.times, lengths)))
}

// A center that's been forgotten isn't needed again.
pub spec fn are_in_order(legs: [Leg]) -> Bool {
  every at in 1..legs.size {
    legs[at - 1].pass.needs_center or not legs[at].pass.needs_center
  }
}

// The two choices differ at most in how often they work the outermost repeats.
pub spec fn share_rows(steps: [Step], one: [Count], other: [Count]) -> Bool {
  every step in steps { shares_rows(step, one, other) }
}

pub spec fn shares_rows(step: Step, one: [Count], other: [Count]) -> Bool {
  match step {
    :row(_, written) => model.layout_of(written, one) == model.layout_of(written, other)
    :repeat(body, _) => all_rows(body, one) == all_rows(body, other)
  }
}

// The legs knit the pattern's rows with any choice that shares its rows with this one.
pub spec fn are_legs_of(legs: [Leg], steps: [Step], lengths: [Count]) -> Bool {
  are_in_order(legs) and every other: List<Count> {
    if share_rows(steps, lengths, other) { rows_for(legs, other) == all_rows(steps, other) }
  }
}

// The legs also suit any other lengths of the sections that only count outermost repeats.
pub fn legs(pattern: Pattern, lengths: [Count]) -> List<Leg> {
  claim are_legs_of(result, pattern.steps, lengths)

  steps = pattern.steps
  last_motif = steps.find_last_where(has_motif) else -1
  var legs = List<Leg>(), start: Size = 0
  legs.reserve_exact(min(steps.size, 8))
  while start < steps.size {
    // The legs so far knit the steps so far.
    invariant start <= steps.size and are_legs_of(legs, steps[..start], lengths)
    invariant start > last_motif or every leg in legs { leg.pass.needs_center }

    spec (earlier, first) = (legs, start)

    needs_center = start <= last_motif
    if steps[start] is :repeat(body, times) {
      pass = pass_of(body, lengths, needs_center)
      if pass.rows > 0 { legs.push(Leg { pass, times }) }
      start += 1
      proof adds_repeat(earlier, legs, steps, first, lengths)
    } else {
      end = start
        + (steps[start..].find_where(step => step is :repeat(_, _)) else steps.size - start)
      legs.push(Leg { pass: pass_of(steps[start..end], lengths, needs_center), times: :exactly(1) })
      start = end
      proof adds_rows(earlier, legs, steps, first, end, lengths)
    }
  }

  legs
}

spec fn has_center(step: Step) -> Bool {
  match step {
    :row(_, written) => written is :centered(_, _, _)
    :repeat(body, _) => any inner in body { has_center(inner) }
  }
}

fn has_motif(step: Step) -> Bool {
  claim result == has_center(step)

  match step {
    :row(_, written) => written is :centered(_, _, _)
    :repeat(body, _) => body.any(has_motif)
  }
}

fn pass_of(steps: [Step], lengths: [Count], needs_center: Bool) -> Pass {
  proved require needs_center or every step in steps { not has_center(step) }
  claim result.written == all_rows(steps, lengths) and result.needs_center == needs_center

  var stages = List<Stage>(), rows: Count = 0, whole: Trend? = Trend {}
  stages.reserve_exact(steps.size)
  for at, step in steps {
    invariant rows_in(stages) == all_rows(steps[..at], lengths) and rows == rows_in(stages).size
    invariant suits(rows_in(stages), needs_center)

    // The trend so far is true of the rows so far.
    invariant if whole is some(known) { known.describes(rows_in(stages), needs_center) }

    proof model.one_more_step(steps, at, lengths)
    spec earlier = rows_in(stages)

    match step {
      :row(line, written) => {
        planned = plan_row(line, written, lengths)
        added = trend.of_row(planned, needs_center)
        whole = joined(
          whole,
          rows,
          added,
          proof_only(Blocks { earlier, added: [planned.written], needs_center }),
        )
        rows += 1
        stages.push(:row(planned))
      }
      :repeat(body, amount) => {
        times = amount.given(lengths)
        inner = pass_of(body, lengths, needs_center)
        proof model.repeated_size(inner.written, times)
        if times == 0 or inner.rows == 0 { continue }

        added = inner.trend_for(times, times)
        proof trend.still_suits(inner.written, times, needs_center)
        whole = joined(
          whole,
          rows,
          added,
          proof_only(Blocks { earlier, added: repeated(inner.written, times), needs_center }),
        )
        rows += times * inner.rows
        stages.push(:repeat(inner, times))
      }
    }
  }

  Pass { stages, rows, needs_center, trend: whole, written: proof_only(all_rows(steps, lengths)) }
}

// Returns a trend for any number of passes from `fewest` to `most`.
pub inline fn Pass.trend_for(self, fewest: Count, most: Count) -> Trend? {
  claim if result is some(whole) {
    every times in fewest..=most { whole.describes(repeated(@written, times), @needs_center) }
  }

  once = try @trend
  whole = try once.repeated(fewest, most)
  prove every times in fewest..=most {
    whole.describes(repeated(@written, times), @needs_center)
  } by {
    trend.repeat(whole, once, fewest, most, @written, times, @needs_center)
  }

  whole
}

spec data Blocks { earlier: List<model.Row>, added: List<model.Row>, needs_center: Bool }

inline fn joined(
  earlier: Trend?,
  earlier_rows: Count,
  added: Trend?,
  rows: ProofOnly<Blocks>,
) -> Trend? {
  proved require earlier_rows == rows.earlier.size
  proved require if earlier is some(known) { known.describes(rows.earlier, rows.needs_center) }
  proved require if added is some(known) { known.describes(rows.added, rows.needs_center) }
  claim if result is some(whole) {
    whole.describes(rows.earlier + rows.added, rows.needs_center)
  }

  if earlier_rows == 0 { return added }
  (first, later) = (try earlier, try added)
  whole = try first.then(later)
  proof trend.join(whole, first, later, rows.earlier, rows.added, rows.needs_center)
  whole
}

inline fn plan_row(line: Int, written: Row, lengths: [Count]) -> PlannedRow {
  claim result.written == model.Row { line, layout: model.layout_of(written, lengths) }

  PlannedRow {
    line,
    shape: shape_of(written, lengths),
    written: proof_only(model.Row { line, layout: model.layout_of(written, lengths) }),
  }
}

inline fn shape_of(written: Row, lengths: [Count]) -> Shape {
  claim stands_for(result, model.layout_of(written, lengths))

  match written {
    :across(span) => across(span, lengths)
    :centered(first, motif, second) =>
      :centered(stretch_of(first, lengths), total_of(motif, lengths), stretch_of(second, lengths))
  }
}

inline fn stretch_of(span: Span, lengths: [Count]) -> Stretch {
  claim is_stretch(result, model.part_of(span, lengths))

  fixed = total_of(span.head, lengths).add(total_of(span.tail, lengths))
  repeat = span.repeat else return Stretch { fixed, repeat: none }
  Stretch { fixed, repeat: total_of(repeat, lengths) }
}

inline fn across(span: Span, lengths: [Count]) -> Shape {
  claim stands_for(result, :across(model.part_of(span, lengths)))

  proof span_facts(span, lengths)

  var head = List<Run>(), runs = List<Run>(), tail = List<Run>(), repeat: Repeat? = none
  lead = add_runs(edit head, span.head, 0, lengths)
  if span.repeat is some(pieces) {
    once = total_of(pieces, lengths)
    if once.makes != once.uses {
      add_repeated_runs(edit runs, pieces, once, 1, 2 * lead.uses, lengths)
    }

    repeat = once
  }

  fixed = lead.add(add_runs(edit tail, span.tail, 2 * lead.uses, lengths))
  :across(Stretch { fixed, repeat }, Shaping { lead, head, repeat: runs, tail })
}
