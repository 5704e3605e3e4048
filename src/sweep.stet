// Walks many needles through a pattern together, one leg at a time. Between legs, the lanes that
// failed are dropped and the rest are packed together, so that the vectors stay full.
import masks
import cpu/simd512
import ./lanes { Block, width }
import ./pattern { Range }
import ./plan { Pass }
import ./reach { Window }
import ./row { Count }

// The first `size` lanes are in use.
pub type Lanes { blocks: List<Block> = [], pub readonly size: Size = 0 }

// A lane that hasn't failed.
pub data Lane {
  origin: Size,
  stitches: Count,
  center: Int,
  widest: Count,
  is_symmetrical: Bool,
  rows: Count,
}

pub fn Lanes.new() -> Lanes { Lanes {} }

pub fn Lanes.clear(edit self) {
  @blocks.clear()
  @size = 0
}

pub fn Lanes.reserve(edit self, more: Size) { @blocks.reserve(more.ceil_div(width)) }

pub inline fn Lanes.push(edit self, lane: Lane) {
  k = @size % width
  if k == 0 { @blocks.push(Block {}) }
  edit block = @blocks[@size / width]
  block.origin[k] = i32(lane.origin)
  block.stitches[k] = F32(lane.stitches)
  block.center[k] = F32(lane.center)
  block.widest[k] = F32(lane.widest)
  block.lean[k] = if lane.is_symmetrical { 0.0 } else { 1.0 }
  block.rows[k] = F32(lane.rows)
  @size += 1
}

// Adds a lane for each count, before any row is worked. Their origins go up from `origin`.
pub simd fn Lanes.cast_on(edit self, counts: Range, origin: i32) {
  (start, end) = (@size, @size + counts.size())
  @blocks.grow_to(end.ceil_div(width), Block {})
  for index in start / width..@blocks.size {
    edit block = @blocks[index]
    offset = index * width - start
    var (origins, stitches) = (block.origin, block.stitches)
    for k in 0..width {
      number = i32(offset) + i32(k)
      is_new = (number >= 0) & (number < i32(counts.size()))
      origins[k] = if is_new { origin + number } else { origins[k] }
      stitches[k] = if is_new { F32(i32(counts.low) + number) } else { stitches[k] }
    }

    block = Block { origin: origins, stitches, center: stitches, widest: stitches }
  }

  @size = end
}

pub simd fn Lanes.work(edit self, pass: Pass, times: Count) {
  simd512.enable()
  for edit block in @blocks {
    if times == 1 { block.work_pass(pass) } else { block.work_repeat(pass, [F32(times); width]) }
  }
}

// Works each lane as many times as `times_for` returns for its origin. Returns how many passes
// the vectors were really taken through.
pub simd fn Lanes.work_each(edit self, pass: Pass, times_for: fn(Size) -> Count) -> Int {
  var worked = 0
  for index, edit block in @blocks {
    var times = [F32(0); width]
    for k in 0..min(width, @size - index * width) { times[k] = F32(times_for(block.origin[k])) }
    worked += block.work_repeat(pass, times)
  }

  worked
}

pub simd fn Lanes.fail_if_wider(edit self, most_stitches: Int) {
  if most_stitches >= row.max_count { return }
  for edit block in @blocks {
    block.fail_where((_, widest, _) => widest > F32(most_stitches))
  }
}

// `test` is given a lane's stitches, its widest row and whether it's symmetrical.
pub simd fn Lanes.fail_where(edit self, test: fn(F32, F32, Bool) -> Bool) {
  for edit block in @blocks { block.fail_where(test) }
}

// Returns whether the pass would leave every lane as it is, and so would any number of them. A
// lane's widest row may grow, unless that takes it into `widths` or past them.
pub simd fn Lanes.are_settled(self, pass: Pass, widths: Window) -> Bool {
  (narrowest, widest) = (F32(widths.low), F32(widths.high))
  for block in @blocks {
    var after = copy block
    after.work_pass(pass)
    changed = masks.bitmask_x16(
      k => (after.stitches[k] != block.stitches[k])
        | (after.center[k] != block.center[k])
        | ((after.lean[k] > 0.0) & (block.lean[k] == 0.0))
        | ((after.widest[k] >= narrowest) & (block.widest[k] < narrowest))
        | (after.widest[k] > widest)
    )
    if changed & block.live() != 0 { return false }
  }

  true
}

// Calls `report` with the origin and the failing row of each lane that's dropped.
pub simd fn Lanes.drop_failed(edit self, report: fn(Size, Int)) {
  var kept: Size = 0
  for index in 0..@blocks.size {
    in_use = (u64(1) << min(width, @size - index * width)) - 1
    var live = u64(@blocks[index].live())
    if live == in_use and kept == index * width {
      kept = min(kept + width, @size)
      continue
    }

    var dropped = in_use & ~live
    while dropped != 0 {
      k = masks.first_set_bit(dropped)
      report(@blocks[index].origin[k], whole(@blocks[index].rows[k]) + 1)
      dropped = masks.clear_first_set_bit(dropped)
    }

    while live != 0 {
      copy_lane(edit @blocks, index * width + masks.first_set_bit(live), kept)
      kept += 1
      live = masks.clear_first_set_bit(live)
    }
  }

  @size = kept
  @blocks.truncate(kept.ceil_div(width))
  if kept % width > 0 { @blocks[kept / width].keep_first(kept % width) }
}

inline fn copy_lane(edit blocks: [Block], from: Size, to: Size) {
  (source, i, target, k) = (from / width, from % width, to / width, to % width)
  blocks[target].origin[k] = blocks[source].origin[i]
  blocks[target].stitches[k] = blocks[source].stitches[i]
  blocks[target].center[k] = blocks[source].center[i]
  blocks[target].widest[k] = blocks[source].widest[i]
  blocks[target].lean[k] = blocks[source].lean[i]
  blocks[target].rows[k] = blocks[source].rows[i]
}

// The lanes that failed have to have been dropped.
pub inline fn Lanes.lane(self, index: Size) -> Lane {
  (block, k) = (@blocks[index / width], index % width)
  Lane {
    origin: block.origin[k],
    stitches: whole(block.stitches[k]),
    center: block.center[k].to_int(0, 2 * row.max_count) else panic("a center is on its needle"),
    widest: whole(block.widest[k]),
    is_symmetrical: block.lean[k] == 0.0,
    rows: whole(block.rows[k]),
  }
}

// Returns the fewest and the most stitches in any lane. Those that failed have to have been
// dropped.
pub simd fn Lanes.stitch_range(self) -> (Count, Count) {
  var lows = [F32(row.max_count); width], highs = [F32(0); width]
  for block in @blocks {
    for k in 0..width {
      stitches = block.stitches[k]
      lows[k] = if (stitches >= 0.0) & (stitches < lows[k]) { stitches } else { lows[k] }
      highs[k] = if stitches > highs[k] { stitches } else { highs[k] }
    }
  }

  var (low, high) = (lows[0], highs[0])
  for k in 1..width { (low, high) = (min(low, lows[k]), max(high, highs[k])) }
  (whole(low), whole(high))
}

inline fn whole(count: F32) -> Count {
  count.to_int(0, row.max_count) else panic("a live lane holds a count")
}
