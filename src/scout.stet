// Searches a family of choices for the sizes that could make a shortlist. It halves the ranges of
// the open sections, and gives up on a half as soon as its length or its width is too far off. Each
// count and choice that's left gets a lane of its own. If that goes on for long, src/drafts.stet
// is given time to finish the job. Distances here are in millimeters.
//
// Sifting, probing and the drafts all leave the same sizes, so src/pacer.stet is free to say when
// each is used.
import ./candidates { Candidates, Goal, Group }
import ./counts
import ./drafts { Drafter, Wanted }
import ./families { Dial, Family }
import ./outcomes
import ./pacer { Pacer, Stride, first_step }
import ./pattern { Range }
import ./plan { Leg }
import ./reach { Window }
import ./row { max_count }
import ./shortlist { Offer, Shortlist }
import ./sizes { Brief, Request, Search }
import ./target { Target }

// The choices that the dials allow at the moment, by the first of them and the rows that they may
// have, and the counts that are left for them. `expected_effort` is what a scope like this one has
// just taken to search, or 0.
data Scope { first_choice: Int, rows: Window, cast_on: Range, expected_effort: Int = 0 }

pub type Scout {
  pub readonly lists: List<Shortlist>,
  dials: List<Dial> = [],
  widens: List<Bool> = [],
  candidates: Candidates = Candidates(),
  pacer: Pacer,
}

// The counts that may work in a family. Unless the sifting `is_finished`, it may be that none does.
data Sifted { counts: Range, is_finished: Bool }

// One search of a family, for one goal. It has a `drafter` between the drafts' turns, and
// `is_drafted` once they've finished it.
type Hunt {
  family: read Family,
  brief: read Brief,
  goal: Goal,
  drafter: Drafter? = none,
  is_drafted: Bool = false,
}

pub fn Scout.new(search: Search) -> Scout {
  Scout { lists: List.filled(search.requests.size, Shortlist(search.limit)), pacer: Pacer(search) }
}

pub fn Scout.add_all(edit self, other: Scout) {
  for index, list in other.lists { @lists[index].add_all(list) }
}

pub fn Scout.add_family(edit self, family: Family, brief: Brief) {
  var sifted = Sifted { counts: brief.cast_on, is_finished: false }
  has_room = @lists.any(list => list.to_beat() is none)
  if @pacer.allow_sifting(family, brief.cast_on, has_room) is some(allowance) {
    sifted = @sift(family, brief, allowance) else return
  }

  @pacer.start_family()

  @dials.clear()
  @dials.extend(family.dials)
  @widens.clear()
  @widens.grow_to(@dials.size, false)
  for leg in family.legs {
    :section(index) = leg.times else continue
    if leg.pass.trend is some(trend) and trend.growth.stitches.most > 0 { @widens[index] = true }
  }

  rows = families.rows_of(family.legs, @dials)
  for request in 0..@lists.size {
    scope = Scope { first_choice: family.first_choice, rows, cast_on: sifted.counts }
    if @lists[request].to_beat() is some(worst) {
      goal = Goal { request, distances: Window { low: 0, high: worst.distance.units } }
      var hunt = Hunt { family, brief, goal }
      @search_family(edit hunt, scope)
    } else {
      sifted = @search_outward(family, brief, request, scope, sifted) else break
    }
  }

  @candidates.knit(family.legs, brief, edit @lists)
}

// Returns none if it finds that no count works in the family.
fn Scout.sift(edit self, family: Family, brief: Brief, allowance: Int) -> Sifted? {
  score = if brief.search.only_symmetrical { outcomes.symmetrical } else { outcomes.works }
  sifting = counts.that_score(family, brief.cast_on, score, allowance)
  @pacer.note_sifting(sifting.effort)
  Sifted { counts: try sifting.counts, is_finished: sifting.is_finished }
}

// Until a shortlist is full, nothing is too far off for it. So it's filled from the request
// outward, a step at a time. The sifting may be finished on the way, and this returns what's left
// of the counts, or none if it turns out that no count works in the family.
fn Scout.search_outward(
  edit self,
  family: Family,
  brief: Brief,
  request: Size,
  scope: Scope,
  take sifted: Sifted,
) -> Sifted? {
  wanted = brief.search.requests[request]
  furthest = max(wanted.width, brief.gauge.width_of(max_count)).units
    + max(wanted.length else 0.0, brief.gauge.length_of(max_count)).units

  var stride = Stride(@pacer, family, sifted.counts, furthest)
  var distances = Window { low: 0, high: first_step }
  while distances.low <= furthest {
    if not sifted.is_finished and pacer.is_far_off(distances.low, wanted) {
      sifted = try @sift(family, brief, Int.max_value())
    }

    var hunt = Hunt { family, brief, goal: Goal { request, distances } }
    @search_family(edit hunt, Scope { ..scope, cast_on: sifted.counts }, stride.head_start)
    @candidates.knit(family.legs, brief, edit @lists)
    if @lists[request].to_beat() is some(worst) and worst.distance.units <= distances.high { break }

    step = stride.next(@pacer, distances.high, hunt.is_drafted)
    distances = Window { low: distances.high + 1, high: distances.high + step }
  }

  sifted
}

inline fn Scout.search_family(edit self, edit hunt: Hunt, scope: Scope, head_start: Int = 0) {
  expected_effort = @pacer.start_search(hunt.goal.request, head_start)
  @search(edit hunt, Scope { ..scope, expected_effort })
  @pacer.finish_search(hunt.goal.request)
}

// Returns how far off a size can be, and still be of use.
inline fn Scout.budget(self, goal: Goal) -> Int {
  min(goal.distances.high, @lists[goal.request].to_beat()?.distance.units else Int.max_value())
}

// Gives the drafts a turn at the whole family. If they finish, their sizes are listed.
fn Scout.try_drafts(edit self, edit hunt: Hunt) {
  (family, brief, goal) = (hunt.family, hunt.brief, hunt.goal)
  @candidates.knit(family.legs, brief, edit @lists)

  Search { requests, limit, only_symmetrical } = brief.search
  Request { width, length } = requests[goal.request]
  (budget, rival) = (@budget(goal), @lists[goal.request].to_beat())
  wanted = Wanted { gauge: brief.gauge, width, length, budget, limit, only_symmetrical, rival }
  var drafter = hunt.drafter.take() else Drafter(family, brief.cast_on, wanted)
  offers = drafter.search(family.legs, @pacer.allow_drafts(drafter.is_exact)) else {
    hunt.drafter = drafter
    return
  }

  // Some of them have been found already.
  edit list = @lists[goal.request]
  listed = Set.of(list.nearest_first())
  for offer in offers {
    if not listed.has(offer) { list.add(offer) }
  }

  hunt.is_drafted = true
}

fn Scout.search(edit self, edit hunt: Hunt, scope: Scope) {
  if @pacer.are_drafts_due() and not hunt.is_drafted { @try_drafts(edit hunt) }
  if hunt.is_drafted { return }

  (family, brief, goal) = (hunt.family, hunt.brief, hunt.goal)
  (legs, wanted, budget) = (family.legs, brief.search.requests[goal.request], @budget(goal))
  section = @widest_open_section()

  var length_gap = 0
  if wanted.length is some(length) {
    if section is some(index) and @dials[index].rows > 0 {
      near = brief.gauge.rows_near(length, budget)
      lengths = @dials[index].lengths_for(scope.rows, near).range() else return
      if lengths.size() < @dials[index].lengths.size() {
        @search_within(edit hunt, scope, index, lengths)
        return
      }
    }

    length_gap = brief.gauge.least_length_gap(scope.rows, length)
    if length_gap > budget { return }
  }

  @pacer.note_scope()
  target = @target(brief, goal, length_gap)
  var cast_on = target.estimate(legs, @dials, scope.first_choice, scope.cast_on).range() else return
  if section is not none { cast_on = @probe(legs, target, scope, cast_on) else return }

  index = section else {
    group = Group { goal, choice: scope.first_choice, length_gap }
    rows_worked = @candidates.add(group, cast_on, legs, @dials, brief, edit @lists)
    @pacer.note_candidates(cast_on, rows_worked)
    return
  }

  // Ties go to the smallest count, so finding that first leaves fewer to be tried.
  Range { low, high } = copy @dials[index].lengths
  middle = (low + high) / 2
  (shorter, longer) = (Range { low, high: middle }, Range { low: middle + 1, high })
  (first, second) = if @widens[index] { (longer, shorter) } else { (shorter, longer) }
  effort_before = @pacer.effort_without_probes()
  @search_within(edit hunt, Scope { ..scope, cast_on, expected_effort: 0 }, index, first)
  expected_effort = @pacer.effort_without_probes() - effort_before
  @search_within(edit hunt, Scope { ..scope, cast_on, expected_effort }, index, second)
}

// Searches with a section held to some of its lengths.
inline fn Scout.search_within(
  edit self,
  edit hunt: Hunt,
  scope: Scope,
  section: Size,
  lengths: Range,
) {
  before = replace(edit @dials[section].lengths, lengths)
  (raised, lowered) = (lengths.low - before.low, before.high - lengths.high)
  part = Scope {
    ..scope,
    first_choice: scope.first_choice + raised * @dials[section].weight,
    rows: Window {
      low: scope.rows.low + raised * @dials[section].rows,
      high: scope.rows.high - lowered * @dials[section].rows,
    },
  }

  @search(edit hunt, part)
  @dials[section].lengths = before
}

// Returns the open section whose lengths differ by the most rows, or none if all are chosen.
inline fn Scout.widest_open_section(self) -> Size? {
  var widest: Size? = none, most_rows = -1
  for index, dial in @dials {
    turns = dial.lengths.size() - 1
    if turns > 0 and turns * dial.rows > most_rows {
      (widest, most_rows) = (index, turns * dial.rows)
    }
  }

  widest
}

// The choices in scope are at least `length_gap` from the request, which leaves less for the width.
inline fn Scout.target(self, brief: Brief, goal: Goal, length_gap: Int) -> Target {
  spec wanted = brief.search.requests[goal.request].width
  claim every offer: Offer {
    least = brief.gauge.width_gap(offer.lane.widest, wanted) + length_gap
    if least <= offer.distance.units <= goal.distances.high {
      result.admits(offer.lane.widest, offer.rank_in_a_tie())
        or @lists[goal.request].shuts_out(offer)
    }
  }

  width = brief.search.requests[goal.request].width
  var budget = goal.distances.high, rival: Offer? = none, nearer = Window.empty()
  if @lists[goal.request].to_beat() is some(worst) and worst.distance.units <= budget {
    (budget, rival) = (worst.distance.units, worst)
    nearer = brief.gauge.stitches_near(width, budget - length_gap - 1)
  }

  as_near = brief.gauge.stitches_near(width, budget - length_gap)
  Target { as_near, nearer, rival, only_symmetrical: brief.search.only_symmetrical }
}

// Returns the counts that a probe leaves, if one is worth trying.
inline fn Scout.probe(
  edit self,
  legs: [Leg],
  target: Target,
  scope: Scope,
  found: Range,
) -> Range? {
  if not @pacer.is_worth_probing(found, scope.expected_effort) { return found }

  (left, effort) = target.probe(legs, @dials, scope.first_choice, found)
  @pacer.note_probe(found, effort, saved: if left.is_empty() { scope.expected_effort } else { 0 })
  left.range()
}
