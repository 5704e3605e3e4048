// Walks a range of starting counts through a plan together, one row at a time. The lanes of a sweep
// share their section lengths, so they all work the same row, and none waits for another. Lanes
// that fail are dropped and the rest are packed together, so that the vectors stay full.
import masks
import ./lanes { Block, width }
import ./pattern { Range }
import ./plan { Stage }
import ./row { Count }

pub data Survivor { cast_on: Count, widest: Count, is_symmetrical: Bool }

// `failing_rows` has an item for each count, which is 0 if no row fails. The survivors are in
// order.
pub data Sweep { failing_rows: List<u32>, survivors: List<Survivor>, rows: Count }

// After a row or two, the lanes that are left of this many fit in the fastest cache.
const batch_size = 4096

// The first `live` lanes are in use. The rest of the last block repeats one of them, so that it
// can't fail alone. `failing_rows` is indexed from the count `lowest`.
type Walk {
  blocks: List<Block> = [],
  live: Size = 0,
  row: Int = 0,
  lowest: Count,
  failing_rows: List<u32>,
}

pub fn sweep(stages: [Stage], counts: Range) -> Sweep {
  // Most counts fail on the first row, so that's the answer until another is written.
  var walk = Walk { lowest: counts.low, failing_rows: List.filled(counts.size(), u32(1)) }
  var survivors = List<Survivor>()
  for first in counts.low..=counts.high by batch_size {
    walk.start(first, min(batch_size, counts.high - first + 1))
    walk.work_stages(stages)
    walk.collect(edit survivors)
  }

  Sweep { failing_rows: walk.failing_rows, survivors, rows: plan.row_count(stages) }
}

simd fn Walk.start(edit self, first: Count, size: Size) {
  @blocks.clear()
  @blocks.reserve(size.ceil_div(width))
  for lane in 0..size by width { @blocks.push(Block.starting_at(F32(first + lane))) }
  @row = 0
  @keep_first(size)
}

fn Walk.work_stages(edit self, stages: [Stage]) {
  for stage in stages {
    if @live == 0 { return }
    match stage {
      :row(_, shape) => {
        @row += 1
        if lanes.work_row(edit @blocks, shape) { @drop_failed() }
      }
      :repeat(body, times) => @work_repeat(body, times)
    }
  }
}

// A pass that leaves every needle as it was would do so forever, as in the body of a rectangle, so
// the passes after it are only counted. Looking takes a copy, so it's done less and less often.
fn Walk.work_repeat(edit self, body: [Stage], times: Count) {
  for pass in 1..=times {
    if @live == 0 { return }
    if pass == 1 or not pass.is_power_of_two() {
      @work_stages(body)
      continue
    }

    (blocks_before, live_before, row_before) = (copy @blocks, @live, @row)
    @work_stages(body)
    if @live == live_before and lanes.same_needles(@blocks, blocks_before) {
      @row += (times - pass) * (@row - row_before)
      return
    }
  }
}

simd fn Walk.drop_failed(edit self) {
  var kept: Size = 0
  for index in 0..@blocks.size {
    in_use = (u64(1) << min(width, @live - index * width)) - 1
    var passed = u64(@blocks[index].passed()) & in_use
    var dropped = if @row > 1 { in_use & ~passed } else { 0 }
    while dropped != 0 {
      cast_on = whole(@blocks[index].cast_on[masks.first_set_bit(dropped)])
      @failing_rows[cast_on - @lowest] = u32(@row)
      dropped = masks.clear_first_set_bit(dropped)
    }

    while passed != 0 {
      copy_lane(edit @blocks, index * width + masks.first_set_bit(passed), kept)
      kept += 1
      passed = masks.clear_first_set_bit(passed)
    }
  }

  @keep_first(kept)
}

fn Walk.keep_first(edit self, live: Size) {
  @live = live
  @blocks.truncate(live.ceil_div(width))
  for spare in live..@blocks.size * width { copy_lane(edit @blocks, live - 1, spare) }
}

inline fn copy_lane(edit blocks: [Block], from: Size, to: Size) {
  (source, i, target, k) = (from / width, from % width, to / width, to % width)
  blocks[target].cast_on[k] = blocks[source].cast_on[i]
  blocks[target].stitches[k] = blocks[source].stitches[i]
  blocks[target].center[k] = blocks[source].center[i]
  blocks[target].widest[k] = blocks[source].widest[i]
  blocks[target].lean[k] = blocks[source].lean[i]
}

fn Walk.collect(edit self, edit survivors: List<Survivor>) {
  for lane in 0..@live {
    block = @blocks[lane / width]
    k = lane % width
    cast_on = whole(block.cast_on[k])
    @failing_rows[cast_on - @lowest] = 0
    survivors.push(Survivor {
      cast_on,
      widest: whole(block.widest[k]),
      is_symmetrical: block.lean[k] == 0.0,
    })
  }
}

inline fn whole(count: F32) -> Count {
  count.to_int(0, row.max_count) else panic("a live lane holds a count")
}
