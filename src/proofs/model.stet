// Facts about the model that the other modules' proofs use.
part of model

pub proof fn repeated_totals(stitches: [Stitch], times: Int) {
  require times >= 0
  claim uses(repeated(stitches, times)) == times * uses(stitches)
  claim makes(repeated(stitches, times)) == times * makes(stitches)
  claim loops(repeated(stitches, times)) == times * loops(stitches)
}

pub proof fn repeat_totals(stitches: [Stitch]) {
  claim uses(as_repeat(stitches)) == uses(stitches)
  claim makes(as_repeat(stitches)) == makes(stitches)
  claim loops(as_repeat(stitches)) == loops(stitches)
}

pub proof fn one_more_piece(pieces: [Piece], at: Int, lengths: [Count]) {
  require 0 <= at < pieces.size
  claim write_out(pieces[..at + 1], lengths)
    == write_out(pieces[..at], lengths) + write_piece(pieces[at], lengths)
}

pub proof fn group_totals(inner: [Piece], times: Int, lengths: [Count]) {
  require times >= 0

  spec once = write_out(inner, lengths)
  claim uses(repeated(as_repeat(once), times)) == times * uses(once)
  claim makes(repeated(as_repeat(once), times)) == times * makes(once)
  claim loops(repeated(as_repeat(once), times)) == times * loops(once)

  repeat_totals(once)
  repeated_totals(as_repeat(once), times)
}
