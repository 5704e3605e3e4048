// A row as the designer wrote it, with its section lengths still open.
import ./model { adds_up, write_out }
import ./stitch { Name }

// The lanes in src/lanes.stet rely on this limit to count exactly in 32 bits.
pub const max_count = 1_000_000

pub type Count = Int where 0 <= it <= max_count

// The stitches that some knitting takes from the left needle and puts on the right, and the yarn
// that it takes, counted in loops. A knit stitch is one loop.
pub data Tally { uses: Count = 0, makes: Count = 0, loops: Count = 0 }

// A section is named by its position in the pattern's list of sections.
pub type Amount = exactly(Count) | section(Size)

pub type Piece = stitch(Tally, Name) | group(List<Piece>, Amount)

// Stitches around at most one open repeat, which is worked as often as it fits.
pub data Span { head: List<Piece> = [], repeat: List<Piece>? = none, tail: List<Piece> = [] }

pub type Row = across(Span) | centered(first: Span, motif: List<Piece>, second: Span)

// `lengths` has the length that was chosen for each section.
pub fn Amount.given(self, lengths: [Count]) -> Count {
  match self {
    :exactly(count) => count
    :section(index) => lengths[index]
  }
}

// Returns none if a total would pass `max_count`.
pub fn Tally.plus(self, other: Tally, times: Count = 1) -> Tally? {
  Tally {
    uses: try Count.of(@uses + other.uses * times),
    makes: try Count.of(@makes + other.makes * times),
    loops: try Count.of(@loops + other.loops * times),
  }
}

// Returns none if a total would pass `max_count`.
pub fn tally(pieces: [Piece], lengths: [Count]) -> Tally? {
  claim if result is some(total) { adds_up(total, write_out(pieces, lengths)) }

  var total = Tally {}
  for at, piece in pieces {
    invariant adds_up(total, write_out(pieces[..at], lengths))

    proof model.one_more_piece(pieces, at, lengths)
    proof if piece is :group(inner, amount) {
      model.group_totals(inner, model.number(amount, lengths), lengths)
    }

    total = try match piece {
      :stitch(stitch, _) => total.plus(stitch)
      :group(inner, amount) => total.plus(try tally(inner, lengths), amount.given(lengths))
    }
  }

  total
}

// This and the next two are for rows that have been read, and so are within `max_count`.
pub inline fn Tally.add(self, other: Tally, times: Count = 1) -> Tally {
  @plus(other, times) else panic("a row's size is checked as it's read")
}

// Most lists are a stitch or two, such as `k2, k edge`, and those are added up without a call.
pub inline fn total_of(pieces: [Piece], lengths: [Count]) -> Tally {
  claim adds_up(result, write_out(pieces, lengths))

  var total = Tally {}
  for at, piece in pieces {
    invariant adds_up(total, write_out(pieces[..at], lengths))

    proof model.one_more_piece(pieces, at, lengths)
    proof if piece is :group(inner, amount) {
      model.group_totals(inner, model.number(amount, lengths), lengths)
    }

    total = match piece {
      :stitch(stitch, _) => total.add(stitch)
      :group(inner, amount) => total.add(total_of_group(inner, lengths), amount.given(lengths))
    }
  }

  total
}

pub inline fn total_of_group(pieces: [Piece], lengths: [Count]) -> Tally {
  claim adds_up(result, write_out(pieces, lengths))

  if pieces is [:stitch(stitch, _)] { return stitch }
  tally(pieces, lengths) else panic("a row's size is checked as it's read")
}

// Adds a border to both ends of the row. The far end has it in mirror image.
pub fn Row.add_border(edit self, border: [Piece]) {
  match edit self {
    :across(span) => {
      span.head = border + span.head
      span.tail += mirrored(border)
    }
    :centered(first, _, second) => {
      first.head = border + first.head
      second.tail += mirrored(border)
    }
  }
}

fn mirrored(pieces: [Piece]) -> List<Piece> {
  pieces.reversed().map(piece => match piece {
    :stitch(stitch, name) => Piece.stitch(stitch, name.at_far_end())
    :group(inner, amount) => Piece.group(mirrored(inner), amount)
  })
}
