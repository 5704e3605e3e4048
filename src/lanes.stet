// Works one row on many needles at once, one in each SIMD lane. It's the vector form of
// src/needle.stet.
//
// The lanes count in F32s, because vectors can divide those and can't divide integers. An F32 holds
// every whole number up to 2^24 exactly, and a needle of at most `max_count` stitches keeps all
// the numbers here well below that. The exception is a row that makes too many stitches, and a
// rounded count is then still too many.
import masks
import ./plan { Run, Shape, Shaping, Stretch }
import ./row { Count, Tally, max_count }

pub const width = 16

pub type Vector = [F32; width]

// `center` is as in a Needle. `lean` is the furthest that it has been from the needle's middle.
pub data Block { cast_on: Vector, stitches: Vector, center: Vector, widest: Vector, lean: Vector }

// A lane's `stitches` are set to this when its row fails.
const failed: F32 = -1.0

// A stretch with no open repeat is given this one, which is too wide ever to be worked.
const no_repeat: F32 = 4_194_304.0

// Returns lanes that start with `first`, `first + 1` and so on.
pub inline fn Block.starting_at(first: F32) -> Block {
  var counts = [F32(0); width]
  for k in 0..width { counts[k] = first + F32(k) }
  Block { cast_on: counts, stitches: counts, center: counts, widest: counts, lean: [0.0; width] }
}

// Returns a bit for each lane that got through the last row.
pub inline fn Block.passed(self) -> u16 { masks.bitmask_x16(k => @stitches[k] != failed) }

// Returns whether every lane has the same stitches and center in both.
pub simd fn same_needles(blocks: [Block], others: [Block]) -> Bool {
  require blocks.size == others.size

  for index, block in blocks {
    other = others[index]
    changed = masks.bitmask_x16(
      k => (block.stitches[k] != other.stitches[k]) | (block.center[k] != other.center[k])
    )
    if changed != 0 { return false }
  }

  true
}

// Works the row in every lane and turns the work. Returns whether any lane failed.
pub fn work_row(edit blocks: [Block], shape: Shape) -> Bool {
  match shape {
    :across(stretch, shaping) => work_across(edit blocks, Fitter.of(stretch), shaping)
    :centered(first, motif, second) =>
      work_centered(edit blocks, Fitter.of(first), motif, Fitter.of(second))
  }
}

// A Stretch, in the lanes' own numbers.
data Fitter { fixed_uses: F32, fixed_makes: F32, repeat_uses: F32, repeat_makes: F32, inverse: F32 }

fn Fitter.of(stretch: Stretch) -> Fitter {
  repeat_uses = if stretch.repeat is some(once) { F32(once.uses) } else { no_repeat }
  Fitter {
    fixed_uses: F32(stretch.fixed.uses),
    fixed_makes: F32(stretch.fixed.makes),
    repeat_uses,
    repeat_makes: F32(stretch.repeat?.makes else 0),
    inverse: 1.0 / repeat_uses,
  }
}

// Returns the number of repeats, if any number fits. The product is off by less than a quarter, so
// rounding finds an exact quotient, and `fits` rejects all others.
inline fn Fitter.repeats(self, available: F32) -> F32 {
  ((available - @fixed_uses) * @inverse).round_half_even()
}

inline fn Fitter.fits(self, available: F32, repeats: F32) -> Bool {
  (repeats >= 0.0) & (@fixed_uses + repeats * @repeat_uses == available)
}

inline fn Fitter.makes(self, repeats: F32) -> F32 { @fixed_makes + repeats * @repeat_makes }

// These are one instruction each, since they needn't handle a NaN.
inline fn larger(a: F32, b: F32) -> F32 {
  if a > b { a } else { b }
}

inline fn within(x: F32, high: F32) -> F32 {
  larger(if x < high { x } else { high }, 0.0)
}

// This needs a true division. Multiplying by an inverse could land just beside a whole number.
inline fn gain_before(run: Run, times: F32, center: F32) -> F32 {
  passed = (center - F32(run.first)) / F32(run.spacing)
  F32(run.gain) * (within(passed.ceil(), times) + within(passed.floor() + 1.0, times))
}

simd fn work_across(edit blocks: [Block], fitter: Fitter, shaping: Shaping) -> Bool {
  var lowest = [F32(0); width]
  for edit block in blocks {
    (stitches, center) = (block.stitches, block.center)
    var repeats = [F32(0); width], made = [F32(0); width], moved = copy center
    for k in 0..width {
      repeats[k] = fitter.repeats(stitches[k])
      made[k] = if fitter.fits(stitches[k], repeats[k]) { fitter.makes(repeats[k]) } else { failed }
    }

    for run in shaping.head {
      for k in 0..width { moved[k] += gain_before(run, F32(run.times), center[k]) }
    }

    for run in shaping.repeat {
      for k in 0..width { moved[k] += gain_before(run, repeats[k], center[k]) }
    }

    for run in shaping.tail {
      for k in 0..width {
        moved[k] += gain_before(
          run,
          F32(run.times),
          center[k] - 2.0 * fitter.repeat_uses * repeats[k],
        )
      }
    }

    for k in 0..width { moved[k] = within(moved[k], 2.0 * made[k]) }
    block.finish_row(made, moved, edit lowest)
  }

  has_failed(lowest)
}

simd fn work_centered(edit blocks: [Block], first: Fitter, motif: Tally, second: Fitter) -> Bool {
  (motif_uses, motif_makes) = (F32(motif.uses), F32(motif.makes))
  var lowest = [F32(0); width]
  for edit block in blocks {
    (stitches, center) = (block.stitches, block.center)
    var made = [F32(0); width], moved = [F32(0); width]
    for k in 0..width {
      // If the motif's edge would split a stitch, this ends in a half, and nothing fits it.
      before = 0.5 * (center[k] - motif_uses)
      after = stitches[k] - motif_uses - before
      (near, far) = (first.repeats(before), second.repeats(after))
      total = first.makes(near) + motif_makes + second.makes(far)
      made[k] = if first.fits(before, near) & second.fits(after, far) { total } else { failed }
      moved[k] = 2.0 * first.makes(near) + motif_makes
    }

    block.finish_row(made, moved, edit lowest)
  }

  has_failed(lowest)
}

// Stores what a row made, and keeps the lowest count that each lane position has seen.
inline fn Block.finish_row(edit self, made: Vector, center: Vector, edit lowest: Vector) {
  var (stitches, widest, lean, turned) = (@stitches, @widest, @lean, center)
  for k in 0..width {
    stitches[k] = if (stitches[k] > 0.0) & (made[k] <= F32(max_count)) { made[k] } else { failed }
    turned[k] = 2.0 * made[k] - center[k]
    widest[k] = larger(widest[k], made[k])
    lean[k] = larger(lean[k], (center[k] - made[k]).abs())
    lowest[k] = if stitches[k] < lowest[k] { stitches[k] } else { lowest[k] }
  }

  (@stitches, @center, @widest, @lean) = (stitches, turned, widest, lean)
}

inline fn has_failed(lowest: Vector) -> Bool { masks.bitmask_x16(k => lowest[k] == failed) != 0 }
