// Collects the needles that some lanes come to after each length of a repeat, so that the rest of
// the shawl is knitted once from each. It takes any needles, but is slower than src/chains.stet.
import ./outcomes { Outcome, Turn }
import ./row { Count }
import ./sweep { Lane, Lanes }

// A lane that came to one of the `needles` after this many turns.
data Stop { origin: i32, needle: i32, turns: i32 }

// A needle is its stitches, its center, whether it's symmetrical, and whether a row has had
// `least_widest` stitches. They're all taken to have come in `rows` rows.
pub type Pool {
  rows: Count,
  least_widest: Int,
  needles: Map<(i32, i32, Bool, Bool), i32> = Map(),
  stops: List<Stop> = [],
}

// These bound the memory that's used.
const max_needles = 1 << 17
const max_stops = 1 << 21

pub fn Pool.new(rows: Count, least_widest: Int) -> Pool { Pool { rows, least_widest } }

pub fn Pool.is_empty(self) -> Bool { @stops.is_empty() }

pub fn Pool.is_full(self) -> Bool { @needles.size >= max_needles or @stops.size >= max_stops }

pub fn Pool.add(edit self, lanes: Lanes, turns: Count) {
  for index in 0..lanes.size {
    Lane { origin, stitches, center, widest, is_symmetrical, .. } = lanes.lane(index)
    key = (i32(stitches), i32(center), is_symmetrical, widest >= @least_widest)
    next = i32(@needles.size)
    needle = @needles.get_or_insert(key, next)
    @stops.push(Stop { origin: i32(origin), needle, turns: i32(turns) })
  }
}

// Returns a lane for each needle, whose origin is its position.
pub fn Pool.lanes(self) -> Lanes {
  var lanes = Lanes()
  lanes.reserve(@needles.size)
  for (stitches, center, is_symmetrical, is_wide_enough), origin in @needles {
    widest = if is_wide_enough { @least_widest } else { 0 }
    lanes.push(Lane { origin, stitches, center, widest, is_symmetrical, rows: @rows })
  }

  lanes
}

// `after` has what becomes of each needle. Adds that to the lanes that came to it, and empties the
// pool.
pub fn Pool.drain(edit self, after: [Outcome], turn: Turn, edit outcomes: [Outcome]) {
  for stop in @stops {
    outcomes[stop.origin].add(turn.after(after[stop.needle], stop.turns))
  }

  @needles.clear()
  @stops.clear()
}
