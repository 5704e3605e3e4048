// Searches a family of choices for the sizes that could make a shortlist. It halves the ranges of
// the open sections, and gives up on a half as soon as its length or its width is too far off. Each
// count and choice that's left gets a lane of its own. If that goes on for long, src/drafts.stet
// is given time to finish the job. Distances here are in millimeters.
import ./candidates { Candidates, Goal, Group }
import ./counts
import ./drafts { Drafter, Wanted }
import ./families { Dial, Family }
import ./lanes
import ./outcomes
import ./pattern { Range }
import ./plan { Leg }
import ./reach { Window }
import ./row { max_count }
import ./shortlist { Offer, Shortlist }
import ./sizes { Brief, Request, Search }
import ./target { Target }

// The choices that the dials allow at the moment, by the first of them and the rows that they may
// have, and the counts that are left for them. `expected_effort` is what a scope like this one has
// just taken to search, or 0.
data Scope { first_choice: Int, rows: Window, cast_on: Range, expected_effort: Int = 0 }

// Effort is counted in lanes. It only decides which way is tried, and never what's found.
pub type Scout {
  pub readonly lists: List<Shortlist>,
  dials: List<Dial> = [],
  widens: List<Bool> = [],
  candidates: Candidates = Candidates(),
  lanes_tried: Int = 0,      // in the last family that was searched
  effort: Int = 0,           // what this request's search would have taken so far with no probes
  last_efforts: List<Int>,   // what that came to in the last family, for each request
  probe_effort: Int = 4,     // what the last few probes took for each count
  sift_effort: Int = 0,      // what the last few siftings took
  is_sifted: Bool = false,   // whether the last one was finished
  spent: Int = 0,            // what this request's search has really taken so far
  next_try: Int = 0,         // what that has to come to before the drafts are tried
  drafter: Drafter? = none,  // the drafts, if they've been tried and haven't finished
  is_drafted: Bool = false,  // whether the drafts have finished this search
}

// The first search for a request goes this far.
const first_step = 16

// Looking at a scope takes about as much effort as knitting this many lanes.
const scope_effort = 6

// A scope is probed if searching it is expected to take this many times as much effort. So probes
// that rule nothing out add little to a search.
const probe_margin = 4

// Any sifting may take this much effort, beyond a little for each count in each leg.
const quick_sift = 1 << 21

// A search that's dragging on is likely to go on for far longer. So drafts that are exact get one
// more share of the effort each time that it has taken this many times their least, up to a limit.
const long_search = 4
const most_share = 8

// The drafts aren't tried in a search that takes less effort than this. They have to split off each
// size that they list.
fn least_for_drafts(search: Search) -> Int { 4096 + 256 * search.limit }

pub fn Scout.new(search: Search) -> Scout {
  requests = search.requests.size
  Scout {
    lists: List.filled(requests, Shortlist(search.limit)),
    last_efforts: List.filled(requests, 0),
  }
}

pub fn Scout.add_all(edit self, other: Scout) {
  for index, list in other.lists { @lists[index].add_all(list) }
}

pub fn Scout.add_family(edit self, family: Family, brief: Brief) {
  cast_on = @sift(family, brief) else return
  @lanes_tried = 0

  @dials.clear()
  @dials.extend(family.dials)
  @widens.clear()
  @widens.grow_to(@dials.size, false)
  for leg in family.legs {
    :section(index) = leg.times else continue
    if leg.pass.trend is some(trend) and trend.growth.stitches.most > 0 { @widens[index] = true }
  }

  rows = families.rows_of(family.legs, @dials)
  var scope = Scope { first_choice: family.first_choice, rows, cast_on }
  for request in 0..@lists.size {
    if @lists[request].to_beat() is some(worst) {
      goal = Goal { request, distances: Window { low: 0, high: worst.distance.units } }
      @search_family(family, brief, goal, scope)
    } else if not @search_outward(family, brief, request, edit scope) {
      break
    }
  }

  @candidates.knit(family.legs, brief, edit @lists)
}

// Returns the counts that may work in the family, or none if none does. Finding out takes about as
// long as the report on every count, so it's only done if the search is likely to take longer. If
// it's slow, it's put off, and all the counts are returned.
fn Scout.sift(edit self, family: Family, brief: Brief) -> Range? {
  // One costly try mustn't put an end to trying.
  @probe_effort -= @probe_effort / 8
  @sift_effort -= @sift_effort / 64

  has_room = @lists.any(list => list.to_beat() is none)
  is_slow = @lanes_tried >= @sift_effort
  if not has_room and not is_slow { return brief.cast_on }

  allowance = max(@lanes_tried, quick_sift + 4 * family.legs.size * brief.cast_on.size())
  @sift_within(family, brief, allowance)
}

fn Scout.sift_within(edit self, family: Family, brief: Brief, allowance: Int) -> Range? {
  score = if brief.search.only_symmetrical { outcomes.symmetrical } else { outcomes.works }
  sifting = counts.that_score(family, brief.cast_on, score, allowance)
  @sift_effort = (3 * @sift_effort + sifting.effort) / 4
  @is_sifted = sifting.is_finished
  sifting.counts
}

// Until a shortlist is full, nothing is too far off for it. So it's filled from the request
// outward: quickly once there are candidates, and before that in steps that don't overshoot much.
// Returns false if it turns out that no count works in the family.
fn Scout.search_outward(
  edit self,
  family: Family,
  brief: Brief,
  request: Size,
  edit scope: Scope,
) -> Bool {
  wanted = brief.search.requests[request]
  furthest = max(wanted.width, brief.gauge.width_of(max_count)).units
    + max(wanted.length else 0.0, brief.gauge.length_of(max_count)).units
  var all_lanes = scope.cast_on.size()
  for dial in @dials { all_lanes *= dial.lengths.size() }

  var distances = Window { low: 0, high: first_step }, step = first_step, head_start = 0
  tried_at_first = @lanes_tried
  while distances.low <= furthest {
    // Once a size would be off by as much as the whole request, it may well be that none works.
    if not @is_sifted and distances.low > (wanted.width + (wanted.length else 0.0)).units {
      scope.cast_on = @sift_within(family, brief, Int.max_value()) else return false
    }

    tried_before = @lanes_tried
    @search_family(family, brief, Goal { request, distances }, scope, head_start)
    @candidates.knit(family.legs, brief, edit @lists)
    if @lists[request].to_beat() is some(worst) and worst.distance.units <= distances.high { break }

    // If the drafts were needed for this step, they will be for the next.
    head_start = if @is_drafted { @spent } else { 0 }

    // Each step knits the last one's lanes again, so once they add up, the next is the last.
    if @lanes_tried > tried_before or @is_drafted { step *= 2 }
    if @lanes_tried - tried_at_first > all_lanes / 16 { step = furthest }
    distances = Window {
      low: distances.high + 1,
      high: distances.high + max(step, distances.high / 8),
    }
  }

  true
}

// The search is taken to have spent `head_start` already.
inline fn Scout.search_family(
  edit self,
  family: Family,
  brief: Brief,
  goal: Goal,
  scope: Scope,
  head_start: Int = 0,
) {
  (@effort, @spent, @next_try, @is_drafted) = (0, head_start, least_for_drafts(brief.search), false)
  @drafter = none
  @search(family, brief, goal, Scope { ..scope, expected_effort: @last_efforts[goal.request] })
  @last_efforts[goal.request] = @effort
}

// Returns how far off a size can be, and still be of use.
inline fn Scout.budget(self, goal: Goal) -> Int {
  min(goal.distances.high, @lists[goal.request].to_beat()?.distance.units else Int.max_value())
}

// Lets the drafts go on with the whole family, with effort in proportion to what has been spent on
// it here. That doubles each time, so neither way can hold the other up for long.
fn Scout.try_drafts(edit self, family: Family, brief: Brief, goal: Goal) {
  @next_try = 2 * @spent
  @candidates.knit(family.legs, brief, edit @lists)

  Search { requests, limit, only_symmetrical } = brief.search
  Request { width, length } = requests[goal.request]
  (budget, rival) = (@budget(goal), @lists[goal.request].to_beat())
  wanted = Wanted { gauge: brief.gauge, width, length, budget, limit, only_symmetrical, rival }
  var drafter = @drafter.take() else Drafter(family, brief.cast_on, wanted)
  extra = if drafter.is_exact { @spent / (long_search * least_for_drafts(brief.search)) } else { 0 }
  offers = drafter.search(family.legs, min(1 + extra, most_share) * @spent) else {
    @drafter = drafter
    return
  }

  // Some of them have been found already.
  edit list = @lists[goal.request]
  listed = Set.of(list.nearest_first())
  for offer in offers {
    if not listed.has(offer) { list.add(offer) }
  }

  @is_drafted = true
}

fn Scout.search(edit self, family: Family, brief: Brief, goal: Goal, scope: Scope) {
  if @spent >= @next_try and not @is_drafted { @try_drafts(family, brief, goal) }
  if @is_drafted { return }

  (legs, wanted, budget) = (family.legs, brief.search.requests[goal.request], @budget(goal))
  section = @widest_open_section()

  var length_gap = 0
  if wanted.length is some(length) {
    if section is some(index) and @dials[index].rows > 0 {
      near = brief.gauge.rows_near(length, budget)
      lengths = @dials[index].lengths_for(scope.rows, near).range() else return
      if lengths.size() < @dials[index].lengths.size() {
        @search_within(family, brief, goal, scope, index, lengths)
        return
      }
    }

    length_gap = brief.gauge.least_length_gap(scope.rows, length)
    if length_gap > budget { return }
  }

  @effort += scope_effort
  @spent += scope_effort
  target = @target(brief, goal, length_gap)
  var cast_on = target.estimate(legs, @dials, scope.first_choice, scope.cast_on).range() else return
  if section is not none { cast_on = @probe(legs, target, scope, cast_on) else return }

  index = section else {
    group = Group { goal, choice: scope.first_choice, length_gap }
    @candidates.add(group, cast_on, legs, @dials, brief, edit @lists)
    @effort += cast_on.size()
    @spent += cast_on.size() + replace(edit @candidates.rows_worked, 0)
    @lanes_tried += cast_on.size()
    return
  }

  // Ties go to the smallest count, so finding that first leaves fewer to be tried.
  Range { low, high } = copy @dials[index].lengths
  middle = (low + high) / 2
  (shorter, longer) = (Range { low, high: middle }, Range { low: middle + 1, high })
  (first, second) = if @widens[index] { (longer, shorter) } else { (shorter, longer) }
  effort_before = @effort
  @search_within(family, brief, goal, Scope { ..scope, cast_on, expected_effort: 0 }, index, first)
  expected_effort = @effort - effort_before
  @search_within(family, brief, goal, Scope { ..scope, cast_on, expected_effort }, index, second)
}

// Searches with a section held to some of its lengths.
inline fn Scout.search_within(
  edit self,
  family: Family,
  brief: Brief,
  goal: Goal,
  scope: Scope,
  section: Size,
  lengths: Range,
) {
  before = replace(edit @dials[section].lengths, lengths)
  (raised, lowered) = (lengths.low - before.low, before.high - lengths.high)
  part = Scope {
    ..scope,
    first_choice: scope.first_choice + raised * @dials[section].weight,
    rows: Window {
      low: scope.rows.low + raised * @dials[section].rows,
      high: scope.rows.high - lowered * @dials[section].rows,
    },
  }

  @search(family, brief, goal, part)
  @dials[section].lengths = before
}

// Returns the open section whose lengths differ by the most rows, or none if all are chosen.
inline fn Scout.widest_open_section(self) -> Size? {
  var widest: Size? = none, most_rows = -1
  for index, dial in @dials {
    turns = dial.lengths.size() - 1
    if turns > 0 and turns * dial.rows > most_rows {
      (widest, most_rows) = (index, turns * dial.rows)
    }
  }

  widest
}

// The choices in scope are at least `length_gap` from the request, which leaves less for the width.
inline fn Scout.target(self, brief: Brief, goal: Goal, length_gap: Int) -> Target {
  spec wanted = brief.search.requests[goal.request].width
  claim every offer: Offer {
    least = brief.gauge.width_gap(offer.lane.widest, wanted) + length_gap
    if least <= offer.distance.units <= goal.distances.high {
      result.admits(offer.lane.widest, offer.rank_in_a_tie())
        or @lists[goal.request].shuts_out(offer)
    }
  }

  width = brief.search.requests[goal.request].width
  var budget = goal.distances.high, rival: Offer? = none, nearer = Window.empty()
  if @lists[goal.request].to_beat() is some(worst) and worst.distance.units <= budget {
    (budget, rival) = (worst.distance.units, worst)
    nearer = brief.gauge.stitches_near(width, budget - length_gap - 1)
  }

  as_near = brief.gauge.stitches_near(width, budget - length_gap)
  Target { as_near, nearer, rival, only_symmetrical: brief.search.only_symmetrical }
}

// Returns the counts that a probe leaves, if one is worth trying.
inline fn Scout.probe(
  edit self,
  legs: [Leg],
  target: Target,
  scope: Scope,
  found: Range,
) -> Range? {
  size = found.size() + 2 * lanes.width
  if scope.expected_effort < probe_margin * @probe_effort * size { return found }

  (left, effort) = target.probe(legs, @dials, scope.first_choice, found)
  @probe_effort = (3 * @probe_effort + effort / size).ceil_div(4)
  @spent += effort
  @lanes_tried += effort
  if left.is_empty() { @effort += scope.expected_effort }
  left.range()
}
