// Finds the increases and decreases in a row that has no motif, since those move its center.
//
// Positions along a row are in half stitches from where the row starts, so that the middle of a
// stitch and the gap between two stitches are both whole numbers.
part proofs/shaping

import ./model { Stitch, adds_up, as_repeat, gained_before, halves_before, repeated, write_out }
import ./row { Count, Piece, Tally }
import ./stitch { Name }

// Evenly spaced increases or decreases. `first` is the position of the middle of the first one, and
// `gain` is what each adds to the stitch count.
pub data Run { first: Int, spacing: Int, times: Count, gain: Int } where spacing > 0

pub spec data Position { at: Int }

// Returns how many halves of some evenly spaced stitches count for the side before the center.
pub spec fn halves_passed(first: Int, spacing: Int, times: Int, center: Int) -> Int {
  if times <= 0 { return 0 }
  halves_passed(first, spacing, times - 1, center)
    + halves_before(first + (times - 1) * spacing, center)
}

pub spec fn gain_of(runs: [Run], center: Int) -> Int {
  runs.sum(run => run.gain * halves_passed(run.first, run.spacing, run.times, center))
}

// The runs that were added after the `earlier` ones move any center just as these stitches do,
// when they begin at `start`.
pub spec fn adds(earlier: [Run], runs: [Run], stitches: [Stitch], start: Int) -> Bool {
  every center: Position {
    gain_of(runs, center.at)
      == gain_of(earlier, center.at) + gained_before(stitches, center.at - start)
  }
}

// Adds the shaping in pieces that begin at `start`, and returns their tally.
pub fn add_runs(edit runs: List<Run>, pieces: [Piece], start: Int, lengths: [Count]) -> Tally {
  claim adds_up(result, write_out(pieces, lengths))
  claim adds(old runs, runs, write_out(pieces, lengths), start)

  var total = Tally {}
  for at, piece in pieces {
    invariant adds_up(total, write_out(pieces[..at], lengths))
    invariant adds(old runs, runs, write_out(pieces[..at], lengths), start)

    spec before = runs

    position = start + 2 * total.uses
    match piece {
      :stitch(stitch, name) => {
        gain = stitch.makes - stitch.uses
        if gain != 0 {
          if runs.is_empty() { runs.reserve_exact(pieces.size) }
          runs.push(Run { first: position + stitch.uses, spacing: 1, times: 1, gain })
        }

        total = total.add(stitch)
        proof adds_stitch(before, runs, name, stitch, position)
      }
      :group(inner, amount) => {
        once = row.total_of_group(inner, lengths)
        times = amount.given(lengths)

        // A repeat that keeps its stitch count is lace and not shaping, so it leaves the center
        // alone.
        if once.makes != once.uses {
          add_repeated_runs(edit runs, inner, once, times, position, lengths)
        } else {
          proof adds_lace(runs, write_out(inner, lengths), times, position)
        }

        total = total.add(once, times)
        proof model.group_totals(inner, times, lengths)
      }
    }

    proof model.one_more_piece(pieces, at, lengths)
    proof adds_both(
      old runs,
      before,
      runs,
      write_out(pieces[..at], lengths),
      model.write_piece(piece, lengths),
      start,
    )
  }

  total
}

pub fn add_repeated_runs(
  edit runs: List<Run>,
  pieces: [Piece],
  once: Tally,
  times: Count,
  start: Int,
  lengths: [Count],
) {
  proved require adds_up(once, write_out(pieces, lengths))
  claim adds(old runs, runs, repeated(write_out(pieces, lengths), times), start)
  claim if once.uses > 0 {
    every i in old runs.size..runs.size {
      runs[i].spacing == 2 * once.uses and runs[i].times == times
    }
  }

  if times == 0 { return }

  if once.uses == 0 {
    runs.push(Run { first: start, spacing: 1, times: 1, gain: once.makes * times })
    proof adds_in_one_place(old runs, runs, pieces, times, start, lengths)
    return
  }

  var inner = List<Run>()
  _ = add_runs(edit inner, pieces, start, lengths)
  spec spacing = 2 * once.uses
  for at, run in inner {
    invariant every i in old runs.size..runs.size {
      runs[i].spacing == spacing and runs[i].times == times
    }

    invariant every center: Position {
      gain_of(runs, center.at)
        == gain_of(old runs, center.at) + copies(inner[..at], spacing, times, center.at)
    }

    spec before = runs

    for i in 0..run.times {
      invariant every center: Position {
        gain_of(runs, center.at)
          == gain_of(before, center.at) + run.gain * grid(run, i, spacing, times, center.at)
      }

      runs.push(Run { ..run, first: run.first + i * run.spacing, spacing: 2 * once.uses, times })
    }

    prove every center: Position {
      gain_of(runs, center.at)
        == gain_of(old runs, center.at) + copies(inner[..at + 1], spacing, times, center.at)
    } by {
      copies_of_one_more(inner, at, spacing, times, center.at)
    }
  }

  prove every center: Position {
    copies(inner, spacing, times, center.at)
      == gained_before(repeated(write_out(pieces, lengths), times), center.at - start)
  } by {
    copies_are_repeats(inner, write_out(pieces, lengths), start, times, center.at)
  }
}
