// What it means to knit a pattern, in the words that the claims use. Each row is written out one
// stitch at a time, and each repeat one row at a time. None of this is built, so it's as slow and
// plain as it can be. src/by_hand.tests says the same in code that the tests can run.
//
// A center is in half stitches from where the row starts.
part proofs/model

import ./pattern { Step }
import ./row { Amount, Count, Piece, Span, Tally, max_count }
import ./stitch { Name }

// A stitch `is_lace` if it's inside a repeat that keeps its count.
pub data Stitch { name: Name, tally: Tally, is_lace: Bool }

// `repeat` is worked as often as it fits, and is empty if there's no open repeat.
pub spec data Part { head: List<Stitch>, repeat: List<Stitch>, tail: List<Stitch> }

pub spec type Layout = across(Part) | centered(first: Part, motif: List<Stitch>, second: Part)

pub spec data Row { line: Int, layout: Layout }

pub spec fn repeated<T: Exact>(items: [T], times: Int) -> [T] {
  if times <= 0 { [] } else { repeated(items, times - 1) + items }
}

pub spec fn uses(stitches: [Stitch]) -> Int { stitches.sum(stitch => stitch.tally.uses) }

pub spec fn makes(stitches: [Stitch]) -> Int { stitches.sum(stitch => stitch.tally.makes) }

pub spec fn loops(stitches: [Stitch]) -> Int { stitches.sum(stitch => stitch.tally.loops) }

pub spec fn names(stitches: [Stitch]) -> [Name] { stitches.map(stitch => stitch.name) }

pub spec fn number(amount: Amount, lengths: [Count]) -> Int {
  match amount {
    :exactly(count) => count
    :section(index) => lengths.get(index) else 0
  }
}

pub spec fn write_out(pieces: [Piece], lengths: [Count]) -> [Stitch] {
  pieces.flat_map(piece => write_piece(piece, lengths))
}

pub spec fn write_piece(piece: Piece, lengths: [Count]) -> [Stitch] {
  match piece {
    :stitch(tally, name) => [Stitch { name, tally, is_lace: false }]
    :group(inner, amount) => repeated(as_repeat(write_out(inner, lengths)), number(amount, lengths))
  }
}

pub spec fn as_repeat(stitches: [Stitch]) -> [Stitch] {
  if uses(stitches) != makes(stitches) { return stitches }
  stitches.map(stitch => Stitch { ..stitch, is_lace: true })
}

pub spec fn part_of(span: Span, lengths: [Count]) -> Part {
  Part {
    head: write_out(span.head, lengths),
    repeat: if span.repeat is some(pieces) { as_repeat(write_out(pieces, lengths)) } else { [] },
    tail: write_out(span.tail, lengths),
  }
}

pub spec fn layout_of(written: row.Row, lengths: [Count]) -> Layout {
  match written {
    :across(span) => :across(part_of(span, lengths))
    :centered(first, motif, second) =>
      :centered(part_of(first, lengths), write_out(motif, lengths), part_of(second, lengths))
  }
}

// Returns every row of the shawl, in the order that they're knitted.
pub spec fn all_rows(steps: [Step], lengths: [Count]) -> [Row] {
  steps.flat_map(step => rows_of(step, lengths))
}

pub spec fn rows_of(step: Step, lengths: [Count]) -> [Row] {
  match step {
    :row(line, written) => [Row { line, layout: layout_of(written, lengths) }]
    :repeat(body, amount) => repeated(all_rows(body, lengths), number(amount, lengths))
  }
}

pub spec fn gain(stitch: Stitch) -> Int {
  if stitch.is_lace { 0 } else { stitch.tally.makes - stitch.tally.uses }
}

// Returns how many halves of a stitch count for the side before the center.
pub spec fn halves_before(middle: Int, center: Int) -> Int {
  if middle < center { 2 } else if middle == center { 1 } else { 0 }
}

// Returns the half stitches that are gained before the center.
pub spec fn gained_before(stitches: [Stitch], center: Int) -> Int {
  last = stitches.last() else return 0
  earlier = stitches[..stitches.size - 1]
  middle = 2 * uses(earlier) + last.tally.uses
  gained_before(earlier, center) + gain(last) * halves_before(middle, center)
}

pub spec fn with_repeats(part: Part, repeats: Int) -> [Stitch] {
  part.head + repeated(part.repeat, repeats) + part.tail
}

// Returns as many repeats as there's room for in these half stitches.
pub spec fn repeats_in(part: Part, half_stitches: Int) -> Int {
  spare = half_stitches - 2 * (uses(part.head) + uses(part.tail))
  if spare > 0 and uses(part.repeat) > 0 { spare / (2 * uses(part.repeat)) } else { 0 }
}

pub spec fn fill(part: Part, half_stitches: Int) -> [Stitch] {
  with_repeats(part, repeats_in(part, half_stitches))
}

// What a row makes, before the work is turned.
pub spec data Made { stitches: Int, center: Int, loops: Int }

// Returns none unless the row uses exactly the stitches on the needle, with its motif on the
// center.
pub spec fn work(layout: Layout, stitches: Int, center: Int) -> Made? {
  if stitches == 0 { return none }
  match layout {
    :across(part) => {
      all = fill(part, 2 * stitches)
      if uses(all) != stitches { return none }
      moved = center + gained_before(all, center)
      Made { stitches: makes(all), center: max(min(moved, 2 * makes(all)), 0), loops: loops(all) }
    }
    :centered(first, motif, second) => {
      before = fill(first, center - uses(motif))
      all = before + motif + fill(second, 2 * stitches - center - uses(motif))
      if uses(all) != stitches or 2 * uses(before) + uses(motif) != center { return none }
      Made { stitches: makes(all), center: 2 * makes(before) + makes(motif), loops: loops(all) }
    }
  }
}

pub spec data Repeats { near: Int, far: Int }

// Returns how often `work` does each open repeat. With no motif, there's only a near one.
pub spec fn repeats_for(layout: Layout, stitches: Int, center: Int) -> Repeats {
  match layout {
    :across(part) => Repeats { near: repeats_in(part, 2 * stitches), far: 0 }
    :centered(first, motif, second) => Repeats {
      near: repeats_in(first, center - uses(motif)),
      far: repeats_in(second, 2 * stitches - center - uses(motif)),
    }
  }
}

pub spec fn stitches_in(layout: Layout, repeats: Repeats) -> [Stitch] {
  match layout {
    :across(part) => with_repeats(part, repeats.near)
    :centered(first, motif, second) =>
      with_repeats(first, repeats.near) + motif + with_repeats(second, repeats.far)
  }
}

// `rows` counts a row that fails, and `widest` counts one that makes too many stitches.
pub spec data Shawl {
  stitches: Int,
  center: Int,
  widest: Int,
  loops: Int,
  rows: Int = 0,
  is_symmetrical: Bool = true,
  failing_line: Int? = none,
}

pub spec fn cast_on(stitches: Int) -> Shawl {
  Shawl { stitches, center: stitches, widest: stitches, loops: stitches }
}

// Knits a row and turns the work.
pub spec fn after_row(shawl: Shawl, next: Row) -> Shawl {
  if shawl.failing_line is not none { return shawl }

  failed = Shawl { ..shawl, rows: shawl.rows + 1, failing_line: next.line }
  made = work(next.layout, shawl.stitches, shawl.center) else return failed
  if made.stitches > max_count { return Shawl { ..failed, widest: made.stitches } }

  after_center = 2 * made.stitches - made.center
  Shawl {
    stitches: made.stitches,
    center: after_center,
    widest: max(shawl.widest, made.stitches),
    loops: shawl.loops + made.loops,
    rows: shawl.rows + 1,
    is_symmetrical: shawl.is_symmetrical and made.center == after_center,
  }
}

pub spec fn after(shawl: Shawl, rows: [Row]) -> Shawl {
  last = rows.last() else return shawl
  after_row(after(shawl, rows[..rows.size - 1]), last)
}

pub spec fn knit(steps: [Step], lengths: [Count], stitches: Int) -> Shawl {
  after(cast_on(stitches), all_rows(steps, lengths))
}

// No row has failed, and the shawl's numbers are ones that knitting could come to.
pub spec fn is_live(shawl: Shawl) -> Bool {
  shawl.failing_line is none
    and 0 <= shawl.center <= 2 * shawl.stitches
    and shawl.stitches <= shawl.widest <= max_count
    and (shawl.center == shawl.stitches or not shawl.is_symmetrical)
}

pub spec fn adds_up(total: Tally, stitches: [Stitch]) -> Bool {
  total.uses == uses(stitches) and total.makes == makes(stitches) and total.loops == loops(stitches)
}
