// The plain version. It writes each row out in full, and knits it one stitch at a time. It's taken
// from README.md's words, and shares only the pattern's types with the program.
import ./pattern { Pattern, Step }
import ./row { Amount, Count, Piece, Row, Span, Tally }

// `counts` has the stitches after each row that could be knitted, and `centers` has the center
// before each. The cast-on counts as a row for `widest`.
pub data Shawl {
  stitches: Int,
  center: Int,
  widest: Int,
  loops: Int,
  counts: List<Int> = [],
  centers: List<Int> = [],
  is_symmetrical: Bool = true,
  failing_row: Int? = none,
}

// A stitch `is_lace` if it's inside a repeat that keeps its count.
data Stitch { tally: Tally, is_lace: Bool }

pub fn knit(pattern: Pattern, lengths: [Count], cast_on: Int) -> Shawl {
  var shawl = Shawl { stitches: cast_on, center: cast_on, widest: cast_on, loops: cast_on }
  for index, written in all_rows(pattern.steps, lengths) {
    center = shawl.center
    if not knit_row(edit shawl, written, lengths) {
      shawl.failing_row = index + 1
      break
    }

    after_center = 2 * shawl.stitches - shawl.center
    if shawl.center != after_center { shawl.is_symmetrical = false }
    shawl.widest = max(shawl.widest, shawl.stitches)
    shawl.counts.push(shawl.stitches)
    shawl.centers.push(center)
    shawl.center = after_center  // The work is turned.
  }

  shawl
}

pub fn number(amount: Amount, lengths: [Count]) -> Int {
  match amount {
    :exactly(count) => count
    :section(index) => lengths[index]
  }
}

pub fn all_rows(steps: [Step], lengths: [Count]) -> List<Row> {
  var rows = List<Row>()
  for step in steps {
    match step {
      :row(_, written) => rows.push(written)
      :repeat(body, amount) => for _ in 0..number(amount, lengths) {
        rows += all_rows(body, lengths)
      }
    }
  }

  rows
}

fn used_by(stitches: [Stitch]) -> Int { stitches.sum(stitch => stitch.tally.uses) }

fn made_by(stitches: [Stitch]) -> Int { stitches.sum(stitch => stitch.tally.makes) }

fn write_out(pieces: [Piece], lengths: [Count]) -> List<Stitch> {
  var stitches = List<Stitch>()
  for piece in pieces {
    match piece {
      :stitch(tally, _) => stitches.push(Stitch { tally, is_lace: false })
      :group(inner, amount) => for _ in 0..number(amount, lengths) {
        stitches += one_repeat(inner, lengths)
      }
    }
  }

  stitches
}

fn one_repeat(pieces: [Piece], lengths: [Count]) -> List<Stitch> {
  stitches = write_out(pieces, lengths)
  if used_by(stitches) != made_by(stitches) { return stitches }
  stitches.map(stitch => Stitch { ..stitch, is_lace: true })
}

// Adds one repeat after another until the span reaches across the half stitches, or past them.
fn fill(span: Span, half_stitches: Int, lengths: [Count]) -> List<Stitch> {
  var stitches = write_out(span.head, lengths)
  tail = write_out(span.tail, lengths)
  if span.repeat is some(repeat) {
    once = one_repeat(repeat, lengths)
    var left = half_stitches - 2 * used_by(stitches + tail)
    while left > 0 {
      stitches.extend(once)
      left -= 2 * used_by(once)
    }
  }

  stitches + tail
}

fn knit_row(edit shawl: Shawl, written: Row, lengths: [Count]) -> Bool {
  match written {
    :across(span) => knit_stitches(edit shawl, fill(span, 2 * shawl.stitches, lengths))
    :centered(first, middle, second) => {
      motif = write_out(middle, lengths)
      before = fill(first, shawl.center - used_by(motif), lengths)
      after = fill(second, 2 * shawl.stitches - shawl.center - used_by(motif), lengths)
      if 2 * used_by(before) + used_by(motif) != shawl.center { return false }
      if not knit_stitches(edit shawl, before + motif + after) { return false }
      shawl.center = 2 * made_by(before) + made_by(motif)
      true
    }
  }
}

fn knit_stitches(edit shawl: Shawl, stitches: [Stitch]) -> Bool {
  var taken = 0, made = 0, center = shawl.center
  for stitch in stitches {
    middle = 2 * taken + stitch.tally.uses
    gain = if stitch.is_lace { 0 } else { stitch.tally.makes - stitch.tally.uses }
    if middle < shawl.center { center += 2 * gain }
    if middle == shawl.center { center += gain }
    taken += stitch.tally.uses
    made += stitch.tally.makes
    shawl.loops += stitch.tally.loops
  }

  if shawl.stitches == 0 or taken != shawl.stitches or made > 1_000_000 { return false }
  shawl.stitches = made
  shawl.center = center.clamp(0, 2 * made)
  true
}
