// Rewrites a pattern's rows with as few pieces as give the same plan, since a search plans them
// thousands of times. Stitches are added together wherever their positions don't matter.
import ./pattern { Pattern, Step }
import ./row { Piece, Span, Tally }

// What's printed is checked against the rows as they were written, so give this only to a
// search.
pub fn for_search(written: Pattern) -> Pattern {
  Pattern { ..written, steps: steps(written.steps) }
}

fn steps(written: [Step]) -> List<Step> {
  written.map(step => match step {
    :row(line, :across(span)) => Step.row(line, :across(across(span)))
    :row(line, :centered(first, motif, second)) =>
      Step.row(line, :centered(beside_motif(first), totals(motif), beside_motif(second)))
    :repeat(body, amount) => Step.repeat(steps(body), amount)
  })
}

fn across(span: Span) -> Span {
  Span { head: in_place(span.head), repeat: span.repeat.map(repeated), tail: in_place(span.tail) }
}

// A motif sets the center, so no shaping beside it moves that.
fn beside_motif(span: Span) -> Span {
  Span { head: totals(span.head + span.tail), repeat: span.repeat.map(totals) }
}

fn repeated(pieces: [Piece]) -> List<Piece> {
  summed = totals(pieces)
  if summed.all(keeps_count) { summed } else { in_place(pieces) }
}

fn keeps_count(piece: Piece) -> Bool {
  match piece {
    :stitch(stitch, _) => stitch.uses == stitch.makes
    :group(inner, _) => inner.all(keeps_count)
  }
}

// Returns a stitch for all that doesn't depend on a section, and then the groups that do.
fn totals(pieces: [Piece]) -> List<Piece> {
  var fixed = Tally {}, groups = List<Piece>()
  for piece in pieces {
    summed = if piece is :group(inner, amount) { Piece.group(totals(inner), amount) } else { piece }
    if as_one_stitch(summed) is some(stitch) {
      fixed = fixed.add(stitch)
    } else {
      groups.push(summed)
    }
  }

  if fixed != Tally {} { groups.insert(0, :stitch(fixed, :unnamed)) }
  groups
}

// Joins only the neighbors that aren't shaping.
fn in_place(pieces: [Piece]) -> List<Piece> {
  var joined = List<Piece>()
  for piece in pieces {
    short = if piece is :group(inner, amount) {
      Piece.group(repeated(inner), amount)
    } else {
      piece
    }

    var plain = (if keeps_count(short) { as_one_stitch(short) } else { none }) else {
      joined.push(short)
      continue
    }

    if joined.last() is some(:stitch(earlier, _)) and earlier.uses == earlier.makes {
      plain = earlier.add(plain)
      joined.pop()
    }

    joined.push(:stitch(plain, :unnamed))
  }

  joined
}

fn as_one_stitch(piece: Piece) -> Tally? {
  match piece {
    :stitch(stitch, _) => stitch
    :group([], _) => Tally {}
    :group([:stitch(stitch, _)], :exactly(times)) => Tally {}.plus(stitch, times)
    :group(_, _) => none
  }
}
