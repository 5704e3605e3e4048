// Joins lanes that come to the same needle in a repeat of open length. If a pass adds four
// stitches, 100 after two passes is 104 after one, and they'd knit the rest of the shawl alike. So
// each needle gets one lane, and is linked to the needle that a pass makes of it.
import ./families { max_spread }
import ./outcomes { Outcome, Turn }
import ./plan { Pass }
import ./reach { Window }
import ./row { Count }
import ./sweep { Lane, Lanes }

// A position in `Chains.needles`, or `nowhere`.
type Link = i32
const nowhere: Link = -1

// It `is_wide_enough` once a row has come within the `widths` that are wanted. `failing_row` is 0
// if a pass gets through. `sibling` is the first of the `siblings` that have as many stitches.
data Needle {
  stitches: i32,
  center: i32,
  is_symmetrical: Bool,
  is_wide_enough: Bool,
  failing_row: i32 = 0,
  next: Link = nowhere,
  sibling: Link = nowhere,
  siblings: u8 = 0,
}

// `by_stitches` is indexed from `fewest`. The repeat starts with the first `starts` needles, and
// `entries` has the origin and the needle of each lane that came in. Needles whose centers are
// all different hardly ever meet, and soon make it `is_crowded`, which ends the attempt.
pub type Chains {
  needles: List<Needle> = [],
  by_stitches: List<Link>,
  fewest: Count,
  gain: Int,
  rows: Count,
  widths: Window,
  most_needles: Int,
  is_crowded: Bool = false,
  starts: Size = 0,
  entries: List<(i32, Link)> = [],
}

// This bounds the memory that's used. Wider chains are followed one length at a time.
const max_span = 1 << 17

// This bounds the time that it takes to find a needle.
const max_siblings = 8

// Returns the needles that the lanes come to in fewer than `lengths` passes, among others. It's
// none if too few of them would meet.
pub fn Chains.of(lanes: Lanes, pass: Pass, lengths: Int, widths: Window) -> Chains? {
  gain = try (try pass.trend).steady_gain()
  (low, high) = lanes.stitch_range()
  fewest = max(low + min(gain, 0) * (lengths - 1), 0)
  span = min(high + max(gain, 0) * (lengths - 1), widths.high) - fewest + 1
  unjoined = lengths * (lanes.size + 32)
  if span > min(max_span, unjoined) { return none }

  var chains = Chains {
    by_stitches: List.filled(span, nowhere),
    fewest,
    gain,
    rows: lanes.lane(0).rows,
    widths,
    most_needles: min(4 * span, unjoined),
  }

  chains.entries.reserve(lanes.size)
  chains.needles.reserve(lanes.size + 64)
  for index in 0..lanes.size {
    lane = lanes.lane(index)
    needle = chains.needle_of(lane)
    chains.entries.push((i32(lane.origin), chains.find(needle) else chains.add(needle)))
    if chains.is_crowded { return none }
  }

  chains.starts = chains.needles.size
  var linked: Size = 0
  while linked < chains.needles.size {
    first = replace(edit linked, chains.needles.size)
    chains.link_from(first, pass)
    if chains.is_crowded { return none }
  }

  chains
}

inline fn Chains.needle_of(self, lane: Lane) -> Needle {
  Needle {
    stitches: i32(lane.stitches),
    center: i32(lane.center),
    is_symmetrical: lane.is_symmetrical,
    is_wide_enough: lane.widest >= @widths.low,
  }
}

inline fn Chains.reaches(self, stitches: Int) -> Bool {
  0 <= stitches - @fewest < @by_stitches.size
}

inline fn Chains.find(self, wanted: Needle) -> Link? {
  var link = @by_stitches[wanted.stitches - @fewest]
  while link != nowhere {
    needle = @needles[link]
    if needle.center == wanted.center
        and needle.is_symmetrical == wanted.is_symmetrical
        and needle.is_wide_enough == wanted.is_wide_enough {
      return link
    }

    link = needle.sibling
  }

  none
}

inline fn Chains.add(edit self, needle: Needle) -> Link {
  link = Link(@needles.size)
  sibling = replace(edit @by_stitches[needle.stitches - @fewest], link)
  siblings = if sibling == nowhere { 0 } else { @needles[sibling].siblings + 1 }
  @needles.push(Needle { ..needle, sibling, siblings })
  if siblings >= max_siblings or link >= @most_needles { @is_crowded = true }
  link
}

// Works a pass on the needles from `first` on, and adds the new ones that it makes.
fn Chains.link_from(edit self, first: Size, pass: Pass) {
  var lanes = @lanes(first)
  lanes.work(pass, 1)
  lanes.fail_if_wider(@widths.high)
  lanes.drop_failed((origin, failing_row) => { @needles[origin].failing_row = i32(failing_row) })
  for index in 0..lanes.size {
    lane = lanes.lane(index)
    if not @reaches(lane.stitches) { continue }

    made = @needle_of(lane)
    if @find(made) is some(known) {
      @needles[lane.origin].next = known
      continue
    }

    @needles[lane.origin].next = @add(made)
    if Int(made.center) - @needles[lane.origin].center == @gain { @add_likely(made) }
    if @is_crowded { return }
  }
}

// Adds the needles that would follow if each pass changed both sides evenly. That lets the next
// round fill its vectors, and a needle that's guessed wrong is merely never linked to.
fn Chains.add_likely(edit self, start: Needle) {
  var needle = start
  while not @is_crowded
      and @reaches(needle.stitches + @gain)
      and needle.center + @gain >= 0
      and needle.center <= 2 * needle.stitches + @gain {
    needle.stitches += i32(@gain)
    needle.center += i32(@gain)
    if @find(needle) is not none { return }
    _ = @add(needle)
  }
}

// Returns a lane for each needle from `first` on, whose origin is its position.
pub fn Chains.lanes(self, first: Size = 0) -> Lanes {
  var lanes = Lanes()
  lanes.reserve(@needles.size - first)
  for origin in first..@needles.size {
    Needle { stitches, center, is_symmetrical, is_wide_enough, .. } = @needles[origin]
    widest = if is_wide_enough { @widths.low } else { 0 }
    lanes.push(Lane { origin, stitches, center, widest, is_symmetrical, rows: @rows })
  }

  lanes
}

// `after` has what becomes of each needle if the repeat stops there. Adds to each lane that came in
// the outcomes of all its `lengths` places to stop. A pass that fails on row 0 has `failing_rank`.
pub fn Chains.add_outcomes(
  self,
  after: [Outcome],
  lengths: Int,
  turn: Turn,
  failing_rank: Int,
  edit outcomes: [Outcome],
) {
  var slider = Slider { lengths, turn, totals: List.filled(@starts, Outcome {}) }

  // A chain is walked from its top, so that it's walked only once.
  for step in 0..@by_stitches.size {
    var link = @by_stitches[if @gain > 0 { step } else { @by_stitches.size - 1 - step }]
    while link != nowhere {
      if slider.wants(link) {
        if @needles[link].next == link {
          slider.totals[link] = turn.over_all(after[link], lengths)
        } else {
          @trace_chain(link, after, failing_rank, edit slider)
          slider.slide()
        }
      }

      link = @needles[link].sibling
    }
  }

  for (origin, link) in @entries { outcomes[origin].add(slider.totals[link]) }
}

// Follows the links until the last start on the way has run out of lengths.
fn Chains.trace_chain(self, top: Link, after: [Outcome], failing_rank: Int, edit slider: Slider) {
  slider.path.clear()
  slider.starts.clear()
  var link = top, end = 1
  while link != nowhere and slider.path.size < end {
    if slider.wants(link) {
      slider.totals[link] = after[link]
      slider.starts.push((i32(slider.path.size), link))
      end = slider.path.size + slider.lengths
    }

    slider.path.push(after[link])
    needle = @needles[link]
    link = needle.next

    // Every longer length fails on the same row, so only the first can be the best. It stands one
    // turn further on, which will add the rows of a pass.
    if needle.failing_row > 0 {
      rows_before = needle.failing_row - slider.turn.rows
      slider.path.push(Outcome { rank: failing_rank + rows_before * max_spread })
    }
  }
}

// Adds up a window of `lengths` outcomes at each of the `starts` along a `path`, into `totals`.
type Slider {
  lengths: Int,
  turn: Turn,
  totals: List<Outcome>,
  path: List<Outcome> = [],
  starts: List<(i32, Link)> = [],
  heads: List<Outcome> = [],
}

inline fn Slider.wants(self, link: Link) -> Bool {
  link < @totals.size and @totals[link] == Outcome {}
}

// The path is cut into pieces as long as a window, so that each window is the tail of one piece and
// the head of the next. That takes two steps for each outcome, however long a window is.
fn Slider.slide(edit self) {
  var next: Size = 0
  while next < @starts.size {
    first = Int(@starts[next].0)
    end = min(first + @lengths, @path.size)

    var head = Outcome {}
    @heads.clear()
    for turns, outcome in @path[end..min(end + @lengths - 1, @path.size)] {
      head.add(@turn.after(outcome, turns))
      @heads.push(head)
    }

    // Nothing reads this piece again, so each outcome makes way for its tail.
    for at in reverse first..end - 1 { @path[at].add(@turn.after(@path[at + 1], 1)) }

    while next < @starts.size and @starts[next].0 < end {
      (at, link) = @starts[next]
      var total = @path[at]
      overhang = min(at - first, @heads.size)
      if overhang > 0 { total.add(@turn.after(@heads[overhang - 1], end - at)) }
      @totals[link] = total
      next += 1
    }
  }
}
