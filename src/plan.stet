// A pattern with its section lengths chosen, and each row boiled down to a few numbers.
//
// Positions along a row are in half stitches from where the row starts, so that the middle of a
// stitch and the gap between two stitches are both whole numbers.
import ./pattern { Pattern, Step }
import ./row { Count, Piece, Row, Span, Tally }

// A span's fixed stitches, and one time through its open repeat.
pub data Stretch { fixed: Tally, repeat: Repeat? }

pub type Repeat = Tally where it.uses > 0

// Evenly spaced increases or decreases. `first` is the position of the middle of the first one, and
// `gain` is what each adds to the stitch count.
pub data Run { first: Int, spacing: Int, times: Count, gain: Int } where spacing > 0

// The increases and decreases that move the center, in a row that has no motif. Those in `repeat`
// come once in each open repeat, however many there are, so their `times` is unused. Those in
// `tail` are placed as if there were no repeats.
pub data Shaping { head: List<Run>, repeat: List<Run>, tail: List<Run> }

pub type Shape = across(Stretch, Shaping) | centered(first: Stretch, motif: Tally, second: Stretch)

// A repeat that would knit no rows is left out.
pub type Stage = row(line: Int, Shape) | repeat(List<Stage>, times: Count)

pub fn plan(pattern: Pattern, lengths: [Count]) -> List<Stage> { stages_of(pattern.steps, lengths) }

fn stages_of(steps: [Step], lengths: [Count]) -> List<Stage> {
  var stages = List<Stage>()
  for step in steps {
    match step {
      :row(line, written) => stages.push(:row(line, shape_of(written, lengths)))
      :repeat(body, amount) => {
        times = amount.given(lengths)
        inner = stages_of(body, lengths)
        if times > 0 and not inner.is_empty() { stages.push(:repeat(inner, times)) }
      }
    }
  }

  stages
}

fn shape_of(written: Row, lengths: [Count]) -> Shape {
  match written {
    :across(span) => :across(stretch_of(span, lengths), shaping_of(span, lengths))
    :centered(first, motif, second) =>
      :centered(stretch_of(first, lengths), tally(motif, lengths), stretch_of(second, lengths))
  }
}

fn tally(pieces: [Piece], lengths: [Count]) -> Tally {
  row.tally(pieces, lengths) else panic("a row's size is checked as it's read")
}

fn stretch_of(span: Span, lengths: [Count]) -> Stretch {
  fixed = tally(span.head, lengths).plus(tally(span.tail, lengths))
    else panic("a row's size is checked as it's read")
  repeat = span.repeat else return Stretch { fixed, repeat: none }
  Stretch { fixed, repeat: tally(repeat, lengths) }
}

fn shaping_of(span: Span, lengths: [Count]) -> Shaping {
  var shaping = Shaping { head: [], repeat: [], tail: [] }
  head_end = add_runs(edit shaping.head, span.head, 0, lengths)
  if span.repeat is some(repeat) {
    add_repeated_runs(edit shaping.repeat, repeat, tally(repeat, lengths), 1, head_end, lengths)
  }

  _ = add_runs(edit shaping.tail, span.tail, head_end, lengths)
  shaping
}

// Adds the shaping in pieces that begin at `start`, and returns the position where they end.
fn add_runs(edit runs: List<Run>, pieces: [Piece], start: Int, lengths: [Count]) -> Int {
  var position = start
  for piece in pieces {
    match piece {
      :stitch(stitch) => {
        gain = stitch.makes - stitch.uses
        if gain != 0 {
          runs.push(Run { first: position + stitch.uses, spacing: 1, times: 1, gain })
        }

        position += 2 * stitch.uses
      }
      :group(inner, amount) => {
        once = tally(inner, lengths)
        times = amount.given(lengths)
        add_repeated_runs(edit runs, inner, once, times, position, lengths)
        position += 2 * once.uses * times
      }
    }
  }

  position
}

fn add_repeated_runs(
  edit runs: List<Run>,
  pieces: [Piece],
  once: Tally,
  times: Count,
  start: Int,
  lengths: [Count],
) {
  // A repeat that keeps its stitch count is lace and not shaping, so it leaves the center alone.
  if once.makes == once.uses or times == 0 { return }

  if once.uses == 0 {
    runs.push(Run { first: start, spacing: 1, times: 1, gain: once.makes * times })
    return
  }

  var inner = List<Run>()
  _ = add_runs(edit inner, pieces, start, lengths)
  for run in inner {
    for i in 0..run.times {
      runs.push(Run { ..run, first: run.first + i * run.spacing, spacing: 2 * once.uses, times })
    }
  }
}

pub fn row_count(stages: [Stage]) -> Int {
  stages.sum(stage => match stage {
    :row(_, _) => 1
    :repeat(body, times) => times * row_count(body)
  })
}
