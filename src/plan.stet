// A pattern with its section lengths chosen, and each row boiled down to a few numbers.
import ./pattern { Pattern, Step }
import ./row { Amount, Count, Row, Span, Tally, total_of }
import ./shaping { Run, add_repeated_runs, add_runs }
import ./trend { Trend }

// A span's fixed stitches, and one time through its open repeat.
pub data Stretch { fixed: Tally, repeat: Repeat? }

pub type Repeat = Tally where it.uses > 0

// The increases and decreases that move the center, in a row that has no motif. Those in `repeat`
// come once in each open repeat, however many there are, so their `times` is unused. Those in
// `tail` are placed as if there were no repeats. `lead` is all that comes before the open repeat.
pub data Shaping { lead: Tally, head: List<Run>, repeat: List<Run>, tail: List<Run> }

pub inline fn Shaping.is_empty(self) -> Bool { @head.size + @repeat.size + @tail.size == 0 }

pub type Shape = across(Stretch, Shaping) | centered(first: Stretch, motif: Tally, second: Stretch)

// A repeat that would knit no rows is left out.
pub type Stage = row(line: Int, Shape) | repeat(Pass, times: Count)

// One time through a block of rows. It `needs_center` if a motif may come during or after it. If
// none does, all that matters about the center is whether it has ever left the middle.
pub data Pass { stages: List<Stage>, rows: Count, needs_center: Bool, trend: Trend? }

// An outermost repeat, or the rows between two of those. How often it's worked is still open.
pub data Leg { pass: Pass, times: Amount }

pub fn plan(pattern: Pattern, lengths: [Count]) -> List<Stage> {
  pass_of(pattern.steps, lengths, true).stages
}

// The legs also suit any other lengths of the sections that only count outermost repeats.
pub fn legs(pattern: Pattern, lengths: [Count]) -> List<Leg> {
  steps = pattern.steps
  last_motif = steps.find_last_where(has_motif) else -1
  var legs = List<Leg>(), start: Size = 0
  legs.reserve_exact(min(steps.size, 8))
  while start < steps.size {
    needs_center = start <= last_motif
    if steps[start] is :repeat(body, times) {
      pass = pass_of(body, lengths, needs_center)
      if pass.rows > 0 { legs.push(Leg { pass, times }) }
      start += 1
    } else {
      end = start
        + (steps[start..].find_where(step => step is :repeat(_, _)) else steps.size - start)
      legs.push(Leg { pass: pass_of(steps[start..end], lengths, needs_center), times: :exactly(1) })
      start = end
    }
  }

  legs
}

fn has_motif(step: Step) -> Bool {
  match step {
    :row(_, written) => written is :centered(_, _, _)
    :repeat(body, _) => body.any(has_motif)
  }
}

fn pass_of(steps: [Step], lengths: [Count], needs_center: Bool) -> Pass {
  var pass = Pass { stages: [], rows: 0, needs_center, trend: Trend {} }
  pass.stages.reserve_exact(steps.size)
  for step in steps {
    match step {
      :row(line, written) => {
        shape = shape_of(written, lengths)
        pass.add_rows(1, trend.of_row(shape, needs_center))
        pass.stages.push(:row(line, shape))
      }
      :repeat(body, amount) => {
        times = amount.given(lengths)
        inner = pass_of(body, lengths, needs_center)
        if times == 0 or inner.rows == 0 { continue }

        pass.add_rows(times * inner.rows, inner.trend?.repeated(times, times))
        pass.stages.push(:repeat(inner, times))
      }
    }
  }

  pass
}

inline fn Pass.add_rows(edit self, rows: Count, added: Trend?) {
  @trend = if @rows > 0 and added is some(later) { @trend?.then(later) } else { added }
  @rows += rows
}

inline fn shape_of(written: Row, lengths: [Count]) -> Shape {
  match written {
    :across(span) => across(span, lengths)
    :centered(first, motif, second) =>
      :centered(stretch_of(first, lengths), total_of(motif, lengths), stretch_of(second, lengths))
  }
}

inline fn stretch_of(span: Span, lengths: [Count]) -> Stretch {
  fixed = total_of(span.head, lengths).add(total_of(span.tail, lengths))
  repeat = span.repeat else return Stretch { fixed, repeat: none }
  Stretch { fixed, repeat: total_of(repeat, lengths) }
}

inline fn across(span: Span, lengths: [Count]) -> Shape {
  var head = List<Run>(), runs = List<Run>(), tail = List<Run>(), repeat: Repeat? = none
  lead = add_runs(edit head, span.head, 0, lengths)
  if span.repeat is some(pieces) {
    once = total_of(pieces, lengths)
    if once.makes != once.uses {
      add_repeated_runs(edit runs, pieces, once, 1, 2 * lead.uses, lengths)
    }

    repeat = once
  }

  fixed = lead.add(add_runs(edit tail, span.tail, 2 * lead.uses, lengths))
  :across(Stretch { fixed, repeat }, Shaping { lead, head, repeat: runs, tail })
}
