// Searches a family of choices for the sizes that could make a shortlist. It halves the ranges of
// the open sections, and gives up on a half as soon as its length or its width is too far off. Each
// count and choice that's left gets a lane of its own. Distances here are in millimeters.
import ./families { Dial, Family }
import ./pattern { Range }
import ./plan { Leg }
import ./reach { Window }
import ./row { Count, max_count }
import ./shortlist { Offer, Shortlist, Survivor }
import ./sizes { Search }
import ./swatch { Centimeters, Swatch }
import ./sweep { Lane, Lanes }

// What stays the same for every family.
pub data Brief { search: Search, gauge: Swatch, cast_on: Range }

// One request, and the distances from it that are being looked at.
data Goal { request: Size, distances: Window }

// Some counts with one choice of lengths, which is `length_gap` from the length that's wanted.
data Candidates { goal: Goal, choice: Int, length_gap: Int }

// The choices that the dials allow at the moment: the first, and the rows that they may have.
data Scope { first_choice: Int, rows: Window }

// `lanes` holds the candidates that are waiting to be knitted, and `times` has how often each set
// of them works each leg. A lane's origin is its set's position times `sets_apart`, plus its count.
pub type Scout {
  pub readonly lists: List<Shortlist>,
  dials: List<Dial> = [],
  rows_per_turn: List<Int> = [],
  lanes: Lanes = Lanes(),
  waiting: List<Candidates> = [],
  times: List<Count> = [],
  lanes_tried: Int = 0,
}

const sets_apart = 1 << 20

// Knitting the candidates this often keeps the vectors full, and the shortlists up to date.
const batch_size = 256

// The first search for a request goes this far.
const first_step = 16

pub fn Scout.new(search: Search) -> Scout {
  Scout { lists: List.filled(search.requests.size, Shortlist(search.limit)) }
}

pub fn Scout.add_all(edit self, other: Scout) {
  for index, list in other.lists { @lists[index].add_all(list) }
}

pub fn Scout.add_family(edit self, family: Family, brief: Brief) {
  @dials.clear()
  @dials.extend(family.dials)
  @rows_per_turn.clear()
  @rows_per_turn.grow_to(@dials.size, 0)
  var rows = Window { low: 0, high: 0 }
  for leg in family.legs {
    times = families.times_of(leg, @dials)
    rows.low += times.low * leg.pass.rows
    rows.high += times.high * leg.pass.rows
    if leg.times is :section(index) { @rows_per_turn[index] += leg.pass.rows }
  }

  scope = Scope { first_choice: family.first_choice, rows }
  for request in 0..@lists.size {
    if @lists[request].to_beat() is some(worst) {
      goal = Goal { request, distances: Window { low: 0, high: worst.distance.units } }
      @search(family.legs, brief, goal, scope, brief.cast_on)
    } else {
      @search_outward(family.legs, brief, request, scope)
    }
  }

  @knit_waiting(family.legs, brief)
}

// Until a shortlist is full, nothing is too far off for it. So it's filled from the request
// outward: quickly once there are candidates, and before that in steps that don't overshoot much.
fn Scout.search_outward(edit self, legs: [Leg], brief: Brief, request: Size, scope: Scope) {
  wanted = brief.search.requests[request]
  furthest = max(wanted.width, brief.gauge.width_of(max_count)).units
    + max(wanted.length else 0.0, brief.gauge.length_of(max_count)).units
  var distances = Window { low: 0, high: first_step }, step = first_step
  while distances.low <= furthest {
    tried_before = @lanes_tried
    @search(legs, brief, Goal { request, distances }, scope, brief.cast_on)
    @knit_waiting(legs, brief)
    if @lists[request].to_beat() is some(worst) and worst.distance.units <= distances.high {
      return
    }

    if @lanes_tried > tried_before { step *= 2 }
    distances = Window {
      low: distances.high + 1,
      high: distances.high + max(step, distances.high / 8),
    }
  }
}

fn Scout.search(edit self, legs: [Leg], brief: Brief, goal: Goal, scope: Scope, counts: Range) {
  wanted = brief.search.requests[goal.request]
  budget =
    min(goal.distances.high, @lists[goal.request].to_beat()?.distance.units else Int.max_value())
  section = @widest_open_section()

  var length_gap = 0
  if wanted.length is some(length) {
    if section is some(index) and @rows_per_turn[index] > 0 {
      lengths = @lengths_for(index, scope.rows, brief.gauge.rows_near(length, budget))
      if lengths.is_empty() { return }
      if lengths.high - lengths.low + 1 < @dials[index].lengths.size() {
        @search_within(legs, brief, goal, scope, counts, index, lengths)
        return
      }
    }

    too_long = brief.gauge.length_of(scope.rows.low) - length
    too_short = length - brief.gauge.length_of(scope.rows.high)
    length_gap = max(max(too_long.units, too_short.units), 0)
    if length_gap > budget { return }
  }

  found = @counts_to_try(legs, brief, goal, scope, counts, length_gap)
  if found.is_empty() { return }

  left = Range { low: found.low, high: found.high }
  index = section else {
    @queue(legs, brief, Candidates { goal, choice: scope.first_choice, length_gap }, left)
    return
  }

  Range { low, high } = copy @dials[index].lengths
  middle = (low + high) / 2
  @search_within(legs, brief, goal, scope, left, index, Window { low, high: middle })
  @search_within(legs, brief, goal, scope, left, index, Window { low: middle + 1, high })
}

// Searches with a section held to some of its lengths.
inline fn Scout.search_within(
  edit self,
  legs: [Leg],
  brief: Brief,
  goal: Goal,
  scope: Scope,
  counts: Range,
  section: Size,
  lengths: Window,
) {
  before = replace(edit @dials[section].lengths, Range { low: lengths.low, high: lengths.high })
  (raised, lowered) = (lengths.low - before.low, before.high - lengths.high)
  part = Scope {
    first_choice: scope.first_choice + raised * @dials[section].weight,
    rows: Window {
      low: scope.rows.low + raised * @rows_per_turn[section],
      high: scope.rows.high - lowered * @rows_per_turn[section],
    },
  }

  @search(legs, brief, goal, part, counts)
  @dials[section].lengths = before
}

// Returns the open section whose lengths differ by the most rows, or none if all are chosen.
inline fn Scout.widest_open_section(self) -> Size? {
  var widest: Size? = none, most_rows = -1
  for index, dial in @dials {
    turns = dial.lengths.size() - 1
    if turns > 0 and turns * @rows_per_turn[index] > most_rows {
      (widest, most_rows) = (index, turns * @rows_per_turn[index])
    }
  }

  widest
}

// Returns the lengths of a section that can bring the shawl's `rows` within those that are
// `wanted`.
inline fn Scout.lengths_for(self, section: Size, rows: Window, wanted: Window) -> Window {
  (lengths, per_turn) = (@dials[section].lengths, @rows_per_turn[section])
  Window {
    low: max(lengths.low, lengths.high - (rows.high - wanted.low).floor_div(per_turn)),
    high: min(lengths.high, lengths.low + (wanted.high - rows.low).floor_div(per_turn)),
  }
}

// Returns those of the counts that could make the shortlist.
inline fn Scout.counts_to_try(
  self,
  legs: [Leg],
  brief: Brief,
  goal: Goal,
  scope: Scope,
  counts: Range,
  length_gap: Int,
) -> Window {
  var budget = goal.distances.high, last_to_tie = max_count
  if @lists[goal.request].to_beat() is some(worst) and worst.distance.units <= budget {
    budget = worst.distance.units
    if worst.lane.is_symmetrical {
      last_to_tie = worst.lane.cast_on - Int(scope.first_choice > worst.choice)
    }
  }

  width = brief.search.requests[goal.request].width
  var as_near = Window { low: counts.low, high: counts.high }
  if counts.low <= last_to_tie {
    as_near =
      reach.counts_for(legs, @dials, brief.gauge.stitches_near(width, budget - length_gap), counts)
    if as_near.is_empty() or as_near.high <= last_to_tie { return as_near }
  }

  // The counts above `last_to_tie` would lose a tie, so they have to be nearer.
  ties = Window { low: as_near.low, high: last_to_tie }
  widths = brief.gauge.stitches_near(width, budget - length_gap - 1)
  if widths.is_empty() { return ties }

  nearer = reach.counts_for(legs, @dials, widths, counts)
  if nearer.is_empty() { return ties }
  if ties.is_empty() { nearer } else { Window { low: ties.low, high: max(ties.high, nearer.high) } }
}

fn Scout.queue(edit self, legs: [Leg], brief: Brief, candidates: Candidates, counts: Range) {
  for low in counts.low..=counts.high by batch_size {
    batch = Range { low, high: min(low + batch_size - 1, counts.high) }
    @lanes.cast_on(batch, i32(@waiting.size * sets_apart + low))
    @waiting.push(candidates)
    for leg in legs { @times.push(families.times_of(leg, @dials).low) }
    if @lanes.size >= batch_size { @knit_waiting(legs, brief) }
  }
}

fn Scout.knit_waiting(edit self, legs: [Leg], brief: Brief) {
  @lanes_tried += @lanes.size
  for index, leg in legs {
    if @lanes.size == 0 { break }
    match leg.times {
      :exactly(times) => @lanes.work(leg.pass, times)
      :section(_) =>
        @lanes.work_each(leg.pass, origin => @times[origin / sets_apart * legs.size + index])
    }

    @lanes.drop_failed((_, _) => {})
  }

  for index in 0..@lanes.size {
    Lane { origin, widest, is_symmetrical, .. } = @lanes.lane(index)
    if brief.search.only_symmetrical and not is_symmetrical { continue }

    Candidates { goal, choice, length_gap } = @waiting[origin / sets_apart]
    width_gap = (brief.gauge.width_of(widest) - brief.search.requests[goal.request].width).abs()
    distance = width_gap.units + length_gap
    if goal.distances.low <= distance <= goal.distances.high {
      lane = Survivor { cast_on: origin % sets_apart, widest, is_symmetrical }
      @lists[goal.request].add(Offer { distance: Centimeters.units(distance), choice, lane })
    }
  }

  @lanes.clear()
  @waiting.clear()
  @times.clear()
}
