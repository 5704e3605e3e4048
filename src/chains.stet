// Joins lanes that come to the same needle in a repeat of open length. If a pass adds four
// stitches, 100 after two passes is 104 after one, and they'd knit the rest of the shawl alike. So
// each needle gets one lane, and is linked to the needle that a pass makes of it.
import ./families { max_spread }
import ./outcomes { Outcome, Turn }
import ./plan { Pass }
import ./reach { Window }
import ./row { Count }
import ./sweep { Lane, Lanes }

// A position in `Chains.needles`, or `nowhere`.
pub type Link = i32
pub const nowhere: Link = -1

// It `is_wide_enough` once a row has come within the `widths` that are wanted. `failing_row` is 0
// if a pass gets through. `sibling` is the next needle in the same bucket.
data Needle {
  stitches: i32,
  center: i32,
  is_symmetrical: Bool,
  is_wide_enough: Bool,
  failing_row: i32 = 0,
  next: Link = nowhere,
  sibling: Link = nowhere,
}

// The repeat starts with the first `starts` needles, and `entries` has the origin and the needle of
// each lane that came in. The links are complete for fewer than `lengths` passes from those, and no
// needle that's outside `reach` is needed for that.
pub type Chains {
  needles: List<Needle> = [],
  buckets: List<Link> = [],
  reach: Window,
  rows: Count,
  widths: Window,
  lengths: Int,
  pub readonly starts: Size = 0,
  pub readonly entries: List<(i32, Link)> = [],
}

// This bounds the memory that a repeat adds.
pub const max_new_needles = 1 << 21

// A round with fewer needles than this spends most of its time on getting started.
const short_round = 64

// Returns the stitches that the lanes may have after fewer than `lengths` passes, if each pass adds
// the same number.
pub fn steady_reach(lanes: Lanes, pass: Pass, lengths: Int, widths: Window) -> Window? {
  change = (try pass.trend?.steady_gain()) * (lengths - 1)
  (low, high) = lanes.stitch_range()
  Window { low: max(low + min(change, 0), 0), high: min(high + max(change, 0), widths.high) }
}

// Returns the needles that the lanes come to in fewer than `lengths` passes, among others. It's
// none if the passes would make more than `most_new` of them.
pub fn Chains.of(lanes: Lanes, pass: Pass, lengths: Int, widths: Window, most_new: Int) -> Chains? {
  reach = steady_reach(lanes, pass, lengths, widths) else Window { low: 0, high: widths.high }
  var chains = Chains { reach, rows: lanes.lane(0).rows, widths, lengths }
  chains.make_room(lanes.size + min(lengths, 256))
  chains.entries.reserve(lanes.size)
  for index in 0..lanes.size {
    lane = lanes.lane(index)
    needle = chains.needle_of(lane)
    chains.entries.push((i32(lane.origin), chains.find(needle) else chains.add(needle)))
  }

  chains.starts = chains.needles.size
  var linked: Size = 0
  for _ in 1..lengths {
    first = replace(edit linked, chains.needles.size)
    chains.link_from(first, pass, chains.starts + most_new / 2)
    if chains.needles.size > chains.starts + most_new { return none }
    if chains.needles.size == linked { break }
  }

  chains.buckets = []
  chains
}

// Splits lanes that are too many to join, so that few of one half would meet the other's. Two
// passes move most needles the same way, and the split runs in that direction.
pub fn halves(lanes: Lanes, pass: Pass) -> [Lanes; 2] {
  var sample = Lanes(), gain = 0, shift = 0
  for origin in 0..lanes.size by lanes.size.ceil_div(256) {
    sample.push(Lane { ..lanes.lane(origin), origin })
  }

  sample.work(pass, 2)
  sample.drop_failed((_, _) => {})
  for index in 0..sample.size {
    moved = sample.lane(index)
    start = lanes.lane(moved.origin)
    gain += moved.stitches - start.stitches
    shift += moved.center - start.center
  }

  places = List.filled_by(lanes.size, index => {
    Lane { stitches, center, .. } = lanes.lane(index)
    shift * stitches - gain * center
  })

  // If they're all in line, any split will do.
  (low, high) = (places.min() else 0, places.max() else 0)
  var parts = [Lanes(), Lanes()]
  for index, place in places {
    is_second = if low == high { 2 * index >= lanes.size } else { 2 * place > low + high }
    parts[Int(is_second)].push(lanes.lane(index))
  }

  parts
}

pub fn Chains.size(self) -> Size { @needles.size }

// Returns the needle that a pass makes of each.
pub fn Chains.links(self) -> List<Link> { @needles.map(needle => needle.next) }

inline fn Chains.needle_of(self, lane: Lane) -> Needle {
  Needle {
    stitches: i32(lane.stitches),
    center: i32(lane.center),
    is_symmetrical: lane.is_symmetrical,
    is_wide_enough: lane.widest >= @widths.low,
  }
}

inline fn Chains.reaches(self, stitches: Int) -> Bool { @reach.low <= stitches <= @reach.high }

// Neighboring lanes mostly differ by a stitch and lean alike, so those get neighboring buckets.
inline fn Chains.bucket_of(self, needle: Needle) -> Size {
  lean = u32.wrap(needle.center - needle.stitches)
  start = (Int(lean *% 2_654_435_769) * @buckets.size) >> 32
  (start + needle.stitches) & (@buckets.size - 1)
}

inline fn Chains.find(self, wanted: Needle) -> Link? {
  var link = @buckets[@bucket_of(wanted)]
  while link != nowhere {
    needle = @needles[link]
    if needle.stitches == wanted.stitches
        and needle.center == wanted.center
        and needle.is_symmetrical == wanted.is_symmetrical
        and needle.is_wide_enough == wanted.is_wide_enough {
      return link
    }

    link = needle.sibling
  }

  none
}

inline fn Chains.add(edit self, needle: Needle) -> Link {
  if @needles.size == @buckets.size { @make_room(@needles.size) }
  link = Link(@needles.size)
  sibling = replace(edit @buckets[@bucket_of(needle)], link)
  @needles.push(Needle { ..needle, sibling })
  link
}

// Makes more than this many buckets. Their number is a power of two.
fn Chains.make_room(edit self, needles: Int) {
  @buckets = List.filled(1 << needles.bit_width(), nowhere)
  @needles.reserve_exact(@buckets.size - @needles.size)
  for link in 0..@needles.size {
    @needles[link].sibling = replace(edit @buckets[@bucket_of(@needles[link])], Link(link))
  }
}

// Works a pass on the needles from `first` on, and adds the new ones that it makes. It may guess at
// more, until there are `most_needles`.
fn Chains.link_from(edit self, first: Size, pass: Pass, most_needles: Int) {
  var lanes = @lanes(first)
  lanes.work(pass, 1)
  lanes.fail_if_wider(@widths.high)
  lanes.drop_failed((origin, failing_row) => { @needles[origin].failing_row = i32(failing_row) })
  gain = if lanes.size < short_round { pass.trend?.steady_gain() } else { none }
  for index in 0..lanes.size {
    lane = lanes.lane(index)
    if not @reaches(lane.stitches) { continue }

    made = @needle_of(lane)
    if @find(made) is some(known) {
      @needles[lane.origin].next = known
      continue
    }

    @needles[lane.origin].next = @add(made)
    shift = Int(made.center) - @needles[lane.origin].center
    if gain == shift { @add_likely(made, shift, most_needles) }
  }
}

// Adds the needles that would follow if each pass changed both sides evenly. That lets the next
// round fill its vectors, and a needle that's guessed wrong is merely never linked to.
fn Chains.add_likely(edit self, start: Needle, gain: Int, most_needles: Int) {
  var needle = start
  while @needles.size < most_needles
      and @reaches(needle.stitches + gain)
      and needle.center + gain >= 0
      and needle.center <= 2 * needle.stitches + gain {
    needle.stitches += i32(gain)
    needle.center += i32(gain)
    if @find(needle) is not none { return }
    _ = @add(needle)
  }
}

// Returns a lane for each needle from `first` on, whose origin is its position.
pub fn Chains.lanes(self, first: Size = 0) -> Lanes {
  var lanes = Lanes()
  lanes.reserve(@needles.size - first)
  for origin in first..@needles.size {
    Needle { stitches, center, is_symmetrical, is_wide_enough, .. } = @needles[origin]
    widest = if is_wide_enough { @widths.low } else { 0 }
    lanes.push(Lane { origin, stitches, center, widest, is_symmetrical, rows: @rows })
  }

  lanes
}

// `after` has what becomes of each needle if the repeat stops there. Adds to each lane that came in
// the outcomes of all its `lengths` places to stop. A pass that fails on row 0 has `failing_rank`.
pub fn Chains.add_outcomes(
  self,
  after: [Outcome],
  turn: Turn,
  failing_rank: Int,
  edit outcomes: [Outcome],
) {
  var slider = Slider {
    lengths: @lengths,
    turn,
    totals: List.filled(@starts, Outcome {}),
    is_walked: List.filled(@needles.size, false),
  }

  var is_top = List.filled(@needles.size, true)
  for needle in @needles {
    if needle.next != nowhere { is_top[needle.next] = false }
  }

  // A chain is walked from its top, so that it's walked only once.
  for link in 0..@needles.size {
    if is_top[link] { @walk_chain(Link(link), after, failing_rank, edit slider) }
  }

  // The rest go round in circles. Most are settled, or swap sides with each pass.
  for link in 0..@starts {
    if slider.is_walked[link] { continue }

    next = @needles[link].next
    if @needles[next].next == link {
      slider.totals[link] = turn.over_both(after[link], after[next], @lengths)
    } else {
      @walk_chain(Link(link), after, failing_rank, edit slider)
    }
  }

  for (origin, link) in @entries { outcomes[origin].add(slider.totals[link]) }
}

// Follows the links past the needles that are new, until the last start on the way has run out of
// lengths. Then it adds up the outcomes of those starts.
fn Chains.walk_chain(self, top: Link, after: [Outcome], failing_rank: Int, edit slider: Slider) {
  slider.path.clear()
  slider.starts.clear()
  var link = top, end = 0
  while link != nowhere {
    is_new = not replace(edit slider.is_walked[link], true)
    if not is_new and slider.path.size >= end { break }
    if is_new and link < @starts {
      slider.starts.push((i32(slider.path.size), link))
      end = slider.path.size + slider.lengths
    }

    slider.path.push(after[link])
    needle = @needles[link]
    link = needle.next

    // Every longer length fails on the same row, so only the first can be the best. It stands one
    // turn further on, which will add the rows of a pass.
    if needle.failing_row > 0 {
      rows_before = needle.failing_row - slider.turn.rows
      slider.path.push(Outcome { rank: failing_rank + rows_before * max_spread })
    }
  }

  slider.slide()
}

// Adds up a window of `lengths` outcomes at each of the `starts` along a `path`, into `totals`.
type Slider {
  lengths: Int,
  turn: Turn,
  totals: List<Outcome>,
  is_walked: List<Bool>,
  path: List<Outcome> = [],
  starts: List<(i32, Link)> = [],
  heads: List<Outcome> = [],
}

// The path is cut into pieces as long as a window, so that each window is the tail of one piece and
// the head of the next. That takes two steps for each outcome, however long a window is.
fn Slider.slide(edit self) {
  var next: Size = 0
  while next < @starts.size {
    first = Int(@starts[next].0)
    end = min(first + @lengths, @path.size)

    var head = Outcome {}
    @heads.clear()
    for turns, outcome in @path[end..min(end + @lengths - 1, @path.size)] {
      head.add(@turn.after(outcome, turns))
      @heads.push(head)
    }

    // Nothing reads this piece again, so each outcome makes way for its tail.
    for at in reverse first..end - 1 { @path[at].add(@turn.after(@path[at + 1], 1)) }

    while next < @starts.size and @starts[next].0 < end {
      (at, link) = @starts[next]
      var total = @path[at]
      overhang = min(at - first, @heads.size)
      if overhang > 0 { total.add(@turn.after(@heads[overhang - 1], end - at)) }
      @totals[link] = total
      next += 1
    }
  }
}
