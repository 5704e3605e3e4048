// Sorts the choices of lengths into families. Those in one family have the same rows, and differ
// only in how often they work the outermost repeats, so they share one plan and much of the
// knitting.
part proofs/families

import ./growth
import ./model { all_rows, repeated, write_out }
import ./pattern { Pattern, Range, Step }
import ./plan { Leg, are_in_order, rows_for, share_rows }
import ./reach { Window }
import ./row { Amount, Count, Piece, Span }
import ./trend { Pair, Trend }

// The lengths that a section may have. Each one more adds `weight` to the number of the choice, and
// `rows` to the legs that the dial is for.
pub data Dial { lengths: Range, weight: Int, rows: Int = 0 }

// Returns the lengths that can bring the rows that a shawl may have within those that are `wanted`.
pub inline fn Dial.lengths_for(self, shawl_rows: Window, wanted: Window) -> Window {
  require @rows > 0
  claim every length in @lengths.low..=@lengths.high {
    fewest = shawl_rows.low + (length - @lengths.low) * @rows
    most = shawl_rows.high - (@lengths.high - length) * @rows
    result.has(length) or most < wanted.low or fewest > wanted.high
  }

  Window {
    low: max(@lengths.low, @lengths.high - (shawl_rows.high - wanted.low).floor_div(@rows)),
    high: min(@lengths.high, @lengths.low + (wanted.high - shawl_rows.low).floor_div(@rows)),
  }
}

// `dials` has an item for each section, and `first_choice` has them all at their shortest.
pub type Family {
  pub readonly legs: List<Leg>,
  pub readonly dials: List<Dial>,
  pub readonly first_choice: Int,
}
  claim are_in_order(@legs)

// A section `is_open` if it varies within a family. Give each core its own copy of this. A pattern
// that they all read lies beside memory that one of them writes, which slows a search by a fifth.
pub type Families {
  dials: List<Dial>,
  is_open: List<Bool>,
  pub readonly size: Int,
  pub readonly pattern: Pattern,
}
  claim every index, is_open in @is_open {
    not is_open or every step in @pattern.steps { not shapes(index, step) }
  }

// The section's length matters to the step's rows, and not just to how often they're all worked.
spec fn shapes(section: Int, step: Step) -> Bool {
  if step is :repeat(body, _) { in_steps(section, body) } else { in_step(section, step) }
}

// The choices in a family are numbered less than this far from its first.
pub const max_spread = 1 << 40

pub fn Families.of(pattern: Pattern) -> Families {
  claim identical(result.pattern, pattern)

  var is_open = List.filled(pattern.sections.size, true)
  for step in pattern.steps {
    match step {
      :row(_, _) => close_step(edit is_open, step)
      :repeat(body, _) => close_steps(edit is_open, body)
    }
  }

  var dials = List<Dial>(), weight = 1, size = 1
  for index, section in reverse pattern.sections {
    dials.push(Dial { lengths: section.lengths, weight })
    weight *= section.lengths.size()
    if weight > max_spread { is_open[index] = false }
    if not is_open[index] { size *= section.lengths.size() }
  }

  dials.reverse()
  Families { dials, is_open, size, pattern }
}

fn close_steps(edit is_open: [Bool], steps: [Step]) {
  claim every i in 0..is_open.size { is_open[i] == ((old is_open)[i] and not in_steps(i, steps)) }

  for step in steps { close_step(edit is_open, step) }
}

fn close_step(edit is_open: [Bool], step: Step) {
  claim every i in 0..is_open.size { is_open[i] == ((old is_open)[i] and not in_step(i, step)) }

  match step {
    :row(_, :across(span)) => close_span(edit is_open, span)
    :row(_, :centered(first, motif, second)) => {
      close_span(edit is_open, first)
      close_pieces(edit is_open, motif)
      close_span(edit is_open, second)
    }
    :repeat(body, amount) => {
      close(edit is_open, amount)
      close_steps(edit is_open, body)
    }
  }
}

fn close_span(edit is_open: [Bool], span: Span) {
  claim every i in 0..is_open.size { is_open[i] == ((old is_open)[i] and not in_span(i, span)) }

  close_pieces(edit is_open, span.head)
  if span.repeat is some(repeat) { close_pieces(edit is_open, repeat) }
  close_pieces(edit is_open, span.tail)
}

fn close_pieces(edit is_open: [Bool], pieces: [Piece]) {
  claim every i in 0..is_open.size {
    is_open[i] == ((old is_open)[i] and not in_pieces(i, pieces))
  }

  for piece in pieces {
    :group(inner, amount) = piece else continue
    close(edit is_open, amount)
    close_pieces(edit is_open, inner)
  }
}

fn close(edit is_open: [Bool], amount: Amount) {
  if amount is :section(index) { is_open[index] = false }
}

// Families are numbered from 0, in the order of their first choices.
pub fn Families.get(self, number: Int) -> Family {
  require number >= 0
  claim every lengths: List<Count> {
    if are_within(lengths, result.dials) {
      rows_for(result.legs, lengths) == all_rows(@pattern.steps, lengths)
    }
  }

  var dials = copy @dials, rest = number, first_choice = 0
  for index in reverse 0..dials.size {
    invariant every at in index..dials.size {
      @is_open.get(at) == true or dials[at].lengths.size() == 1
    }

    if @is_open[index] { continue }

    edit dial = dials[index]
    turns = rest % dial.lengths.size()
    rest /= dial.lengths.size()
    first_choice += turns * dial.weight
    dial.lengths = Range.single(dial.lengths.low + turns)
  }

  shortest: List<Count> = dials.map(dial => dial.lengths.low)
  prove every lengths: List<Count> {
    if are_within(lengths, dials) { share_rows(@pattern.steps, shortest, lengths) }
  } by {
    if are_within(lengths, dials) { open_sections_share_rows(self, shortest, lengths) }
  }

  legs = plan.legs(@pattern, shortest)
  count_rows(edit dials, legs)
  Family { legs, dials, first_choice }
}

// Adds to each dial the rows of the repeats that its section counts.
fn count_rows(edit dials: [Dial], legs: [Leg]) {
  claim every i, dial in dials { dial.lengths == (old dials)[i].lengths }

  for leg in legs {
    if leg.times is :section(index) { dials[index].rows += leg.pass.rows }
  }
}

// Sets `lengths` to those of the choice.
pub fn Families.locate(self, choice: Int, edit lengths: List<Count>) {
  lengths.clear()
  var rest = choice
  for dial in @dials {
    turns = rest / dial.weight
    rest -= turns * dial.weight
    lengths.push(dial.lengths.low + turns)
  }
}

// Changes the lengths to those of the first choice in their family.
pub fn Families.shorten(self, edit lengths: [Count]) {
  claim share_rows(@pattern.steps, lengths, old lengths)

  for index, is_open in @is_open {
    if is_open { lengths[index] = @dials[index].lengths.low }
  }

  proof open_sections_share_rows(self, lengths, old lengths)
}

// Each of the lengths is one that its dial allows.
pub spec fn are_within(lengths: [Count], dials: [Dial]) -> Bool {
  lengths.size == dials.size
    and every i, dial in dials { dial.lengths.low <= lengths[i] <= dial.lengths.high }
}

// Returns how often a leg may be worked.
pub inline fn times_of(leg: Leg, dials: [Dial]) -> Range {
  match leg.times {
    :exactly(count) => Range.single(count)
    :section(index) => dials[index].lengths
  }
}

// Returns the fewest and the most rows that the legs may have.
pub inline fn rows_of(legs: [Leg], dials: [Dial]) -> Window {
  var rows = Window { low: 0, high: 0 }
  for leg in legs {
    times = times_of(leg, dials)
    rows.low += times.low * leg.pass.rows
    rows.high += times.high * leg.pass.rows
  }

  rows
}

// Two counts that are knitted with the same lengths.
pub spec data Twins { one: Count, other: Count, lengths: List<Count> }

pub spec fn Twins.cast_on(self) -> Pair {
  Pair { one: model.cast_on(@one), other: model.cast_on(@other) }
}

// Returns a trend that holds for every choice.
pub fn Family.trend(self) -> Trend? {
  claim if result is some(whole) { holds_from_cast_on(whole, @legs, @dials) }

  var whole = Trend {}
  for at, leg in @legs {
    // The trend so far is true of the legs so far.
    invariant holds_from_cast_on(whole, @legs[..at], @dials)

    times = times_of(leg, @dials)
    added = try leg.pass.trend_for(times.low, times.high)
    longer = try whole.then(added)
    proof one_more_leg(longer, whole, added, @legs, at, @dials, times)
    whole = longer
  }

  whole
}
