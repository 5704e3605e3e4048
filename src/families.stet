// Sorts the choices of lengths into families. Those in one family have the same rows, and differ
// only in how often they work the outermost repeats, so they share one plan and much of the
// knitting.
import ./pattern { Pattern, Range, Step }
import ./plan { Leg }
import ./row { Amount, Count, Piece, Span }
import ./trend { Trend }

// The lengths that a section may have. Each one more adds `weight` to the number of the choice.
pub data Dial { lengths: Range, weight: Int }

// `dials` has an item for each section, and `first_choice` has them all at their shortest.
pub data Family { legs: List<Leg>, dials: List<Dial>, first_choice: Int }

// A section `is_open` if it varies within a family.
pub type Families { dials: List<Dial>, is_open: List<Bool>, pub readonly size: Int }

// The choices in a family are numbered less than this far from its first.
pub const max_spread = 1 << 40

pub fn Families.of(pattern: Pattern) -> Families {
  var is_open = List.filled(pattern.sections.size, true)
  for step in pattern.steps {
    match step {
      :row(_, _) => close_steps(edit is_open, [step])
      :repeat(body, _) => close_steps(edit is_open, body)
    }
  }

  var dials = List<Dial>(), weight = 1, size = 1
  for index, section in reverse pattern.sections {
    dials.push(Dial { lengths: section.lengths, weight })
    weight *= section.lengths.size()
    if weight > max_spread { is_open[index] = false }
    if not is_open[index] { size *= section.lengths.size() }
  }

  dials.reverse()
  Families { dials, is_open, size }
}

fn close_steps(edit is_open: [Bool], steps: [Step]) {
  for step in steps {
    match step {
      :row(_, :across(span)) => close_span(edit is_open, span)
      :row(_, :centered(first, motif, second)) => {
        close_span(edit is_open, first)
        close_pieces(edit is_open, motif)
        close_span(edit is_open, second)
      }
      :repeat(body, amount) => {
        close(edit is_open, amount)
        close_steps(edit is_open, body)
      }
    }
  }
}

fn close_span(edit is_open: [Bool], span: Span) {
  close_pieces(edit is_open, span.head)
  if span.repeat is some(repeat) { close_pieces(edit is_open, repeat) }
  close_pieces(edit is_open, span.tail)
}

fn close_pieces(edit is_open: [Bool], pieces: [Piece]) {
  for piece in pieces {
    :group(inner, amount) = piece else continue
    close(edit is_open, amount)
    close_pieces(edit is_open, inner)
  }
}

fn close(edit is_open: [Bool], amount: Amount) {
  if amount is :section(index) { is_open[index] = false }
}

// Families are numbered from 0, in the order of their first choices.
pub fn Families.get(self, pattern: Pattern, number: Int) -> Family {
  require number >= 0

  var dials = copy @dials, rest = number, first_choice = 0
  for index in reverse 0..dials.size {
    if @is_open[index] { continue }

    edit dial = dials[index]
    turns = rest % dial.lengths.size()
    rest /= dial.lengths.size()
    first_choice += turns * dial.weight
    dial.lengths = Range.single(dial.lengths.low + turns)
  }

  shortest: List<Count> = dials.map(dial => dial.lengths.low)
  Family { legs: plan.legs(pattern, shortest), dials, first_choice }
}

// Sets `lengths` to those of the choice, and returns the first choice in its family.
pub fn Families.locate(self, choice: Int, edit lengths: List<Count>) -> Int {
  lengths.clear()
  var rest = choice, first_choice = 0
  for index, dial in @dials {
    turns = rest / dial.weight
    rest -= turns * dial.weight
    lengths.push(dial.lengths.low + turns)
    if not @is_open[index] { first_choice += turns * dial.weight }
  }

  first_choice
}

// Returns how often a leg may be worked.
pub inline fn times_of(leg: Leg, dials: [Dial]) -> Range {
  match leg.times {
    :exactly(count) => Range.single(count)
    :section(index) => dials[index].lengths
  }
}

// Returns a trend that holds for every choice.
pub fn Family.trend(self) -> Trend? {
  var whole = Trend {}
  for leg in @legs {
    times = times_of(leg, @dials)
    whole = try whole.then(try (try leg.pass.trend).repeated(times.low, times.high))
  }

  whole
}
