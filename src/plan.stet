// A pattern with its section lengths chosen, and each row boiled down to a few numbers.
//
// Positions along a row are in half stitches from where the row starts, so that the middle of a
// stitch and the gap between two stitches are both whole numbers.
import ./pattern { Pattern, Step }
import ./row { Amount, Count, Piece, Row, Span, Tally }
import ./trend { Trend }

// A span's fixed stitches, and one time through its open repeat.
pub data Stretch { fixed: Tally, repeat: Repeat? }

pub type Repeat = Tally where it.uses > 0

// Evenly spaced increases or decreases. `first` is the position of the middle of the first one, and
// `gain` is what each adds to the stitch count.
pub data Run { first: Int, spacing: Int, times: Count, gain: Int } where spacing > 0

// The increases and decreases that move the center, in a row that has no motif. Those in `repeat`
// come once in each open repeat, however many there are, so their `times` is unused. Those in
// `tail` are placed as if there were no repeats. `lead` is all that comes before the open repeat.
pub data Shaping { lead: Tally, head: List<Run>, repeat: List<Run>, tail: List<Run> }

pub inline fn Shaping.is_empty(self) -> Bool { @head.size + @repeat.size + @tail.size == 0 }

pub type Shape = across(Stretch, Shaping) | centered(first: Stretch, motif: Tally, second: Stretch)

// A repeat that would knit no rows is left out.
pub type Stage = row(line: Int, Shape) | repeat(Pass, times: Count)

// One time through a block of rows. It `needs_center` if a motif may come during or after it. If
// none does, all that matters about the center is whether it has ever left the middle.
pub data Pass { stages: List<Stage>, rows: Count, needs_center: Bool, trend: Trend? }

// An outermost repeat, or the rows between two of those. How often it's worked is still open.
pub data Leg { pass: Pass, times: Amount }

pub fn plan(pattern: Pattern, lengths: [Count]) -> List<Stage> {
  pass_of(pattern.steps, lengths, true).stages
}

// The legs also suit any other lengths of the sections that only count outermost repeats.
pub fn legs(pattern: Pattern, lengths: [Count]) -> List<Leg> {
  steps = pattern.steps
  last_motif = steps.find_last_where(has_motif) else -1
  var legs = List<Leg>(), start: Size = 0
  legs.reserve_exact(min(steps.size, 8))
  while start < steps.size {
    needs_center = start <= last_motif
    if steps[start] is :repeat(body, times) {
      pass = pass_of(body, lengths, needs_center)
      if pass.rows > 0 { legs.push(Leg { pass, times }) }
      start += 1
    } else {
      end = start
        + (steps[start..].find_where(step => step is :repeat(_, _)) else steps.size - start)
      legs.push(Leg { pass: pass_of(steps[start..end], lengths, needs_center), times: :exactly(1) })
      start = end
    }
  }

  legs
}

fn has_motif(step: Step) -> Bool {
  match step {
    :row(_, written) => written is :centered(_, _, _)
    :repeat(body, _) => body.any(has_motif)
  }
}

fn pass_of(steps: [Step], lengths: [Count], needs_center: Bool) -> Pass {
  var pass = Pass { stages: [], rows: 0, needs_center, trend: Trend {} }
  pass.stages.reserve_exact(steps.size)
  for step in steps {
    match step {
      :row(line, written) => {
        shape = shape_of(written, lengths)
        pass.add_rows(1, trend.of_row(shape, needs_center))
        pass.stages.push(:row(line, shape))
      }
      :repeat(body, amount) => {
        times = amount.given(lengths)
        inner = pass_of(body, lengths, needs_center)
        if times == 0 or inner.rows == 0 { continue }

        pass.add_rows(times * inner.rows, inner.trend?.repeated(times, times))
        pass.stages.push(:repeat(inner, times))
      }
    }
  }

  pass
}

inline fn Pass.add_rows(edit self, rows: Count, added: Trend?) {
  @trend = if @rows > 0 and added is some(later) { @trend?.then(later) } else { added }
  @rows += rows
}

inline fn shape_of(written: Row, lengths: [Count]) -> Shape {
  match written {
    :across(span) => across(span, lengths)
    :centered(first, motif, second) =>
      :centered(stretch_of(first, lengths), tally(motif, lengths), stretch_of(second, lengths))
  }
}

inline fn plus(total: Tally, other: Tally, times: Count = 1) -> Tally {
  total.plus(other, times) else panic("a row's size is checked as it's read")
}

// Most lists are a stitch or two, such as `k2, k edge`, and those are added up without a call.
inline fn tally(pieces: [Piece], lengths: [Count]) -> Tally {
  var total = Tally {}
  for piece in pieces {
    total = match piece {
      :stitch(stitch) => plus(total, stitch)
      :group(inner, amount) => plus(total, tally_of_group(inner, lengths), amount.given(lengths))
    }
  }

  total
}

inline fn tally_of_group(pieces: [Piece], lengths: [Count]) -> Tally {
  if pieces is [:stitch(stitch)] { return stitch }
  row.tally(pieces, lengths) else panic("a row's size is checked as it's read")
}

inline fn stretch_of(span: Span, lengths: [Count]) -> Stretch {
  fixed = plus(tally(span.head, lengths), tally(span.tail, lengths))
  repeat = span.repeat else return Stretch { fixed, repeat: none }
  Stretch { fixed, repeat: tally(repeat, lengths) }
}

inline fn across(span: Span, lengths: [Count]) -> Shape {
  var head = List<Run>(), runs = List<Run>(), tail = List<Run>(), repeat: Repeat? = none
  lead = add_runs(edit head, span.head, 0, lengths)
  if span.repeat is some(pieces) {
    once = tally(pieces, lengths)
    if once.makes != once.uses {
      add_repeated_runs(edit runs, pieces, once, 1, 2 * lead.uses, lengths)
    }

    repeat = once
  }

  fixed = plus(lead, add_runs(edit tail, span.tail, 2 * lead.uses, lengths))
  :across(Stretch { fixed, repeat }, Shaping { lead, head, repeat: runs, tail })
}

// Adds the shaping in pieces that begin at `start`, and returns their tally.
fn add_runs(edit runs: List<Run>, pieces: [Piece], start: Int, lengths: [Count]) -> Tally {
  var total = Tally {}
  for piece in pieces {
    position = start + 2 * total.uses
    match piece {
      :stitch(stitch) => {
        gain = stitch.makes - stitch.uses
        if gain != 0 {
          if runs.is_empty() { runs.reserve_exact(pieces.size) }
          runs.push(Run { first: position + stitch.uses, spacing: 1, times: 1, gain })
        }

        total = plus(total, stitch)
      }
      :group(inner, amount) => {
        once = tally_of_group(inner, lengths)
        times = amount.given(lengths)

        // A repeat that keeps its stitch count is lace and not shaping, so it leaves the center
        // alone.
        if once.makes != once.uses {
          add_repeated_runs(edit runs, inner, once, times, position, lengths)
        }

        total = plus(total, once, times)
      }
    }
  }

  total
}

fn add_repeated_runs(
  edit runs: List<Run>,
  pieces: [Piece],
  once: Tally,
  times: Count,
  start: Int,
  lengths: [Count],
) {
  if times == 0 { return }

  if once.uses == 0 {
    runs.push(Run { first: start, spacing: 1, times: 1, gain: once.makes * times })
    return
  }

  var inner = List<Run>()
  _ = add_runs(edit inner, pieces, start, lengths)
  for run in inner {
    for i in 0..run.times {
      runs.push(Run { ..run, first: run.first + i * run.spacing, spacing: 2 * once.uses, times })
    }
  }
}
