// Searches a family of choices for the sizes that could make a shortlist. It halves the ranges of
// the open sections, and gives up on a half as soon as its length or its width is too far off. Each
// count and choice that's left gets a lane of its own. If that goes on for long, src/drafts.stet
// is given time to finish the job. Distances here are in millimeters.
//
// Sifting, probing and the drafts all leave the same sizes, so src/pacer.stet is free to say when
// each is used.
import ./candidates { Candidates, Goal, Group }
import ./counts
import ./drafts { Drafter, Wanted }
import ./families { Family }
import ./gauges { Extent }
import ./outcomes
import ./pacer { Pacer, Stride, first_step }
import ./pattern { Range }
import ./reach { Window }
import ./row { max_count }
import ./scope { Scope }
import ./shortlist { Offer, Shortlist }
import ./sizes { Brief, Request, Search }
import ./target { Target }

// The `lists`, one for each request, last from family to family. The `scope` and the `candidates`
// are those of the family that's being searched.
pub type Scout {
  pub readonly lists: List<Shortlist>,
  scope: Scope = Scope(),
  candidates: Candidates = Candidates(),
  pacer: Pacer,
}

// The counts that may work in a family. Unless the sifting `is_finished`, it may be that none does.
data Sifted { counts: Range, is_finished: Bool }

// One search of a family, for one goal. It has a `drafter` between the drafts' turns, and
// `is_drafted` once they've finished it.
type Hunt {
  family: read Family,
  brief: read Brief,
  goal: Goal,
  drafter: Drafter? = none,
  is_drafted: Bool = false,
}

pub fn Scout.new(search: Search) -> Scout {
  Scout { lists: List.filled(search.requests.size, Shortlist(search.limit)), pacer: Pacer(search) }
}

pub fn Scout.add_all(edit self, other: Scout) {
  for index, list in other.lists { @lists[index].add_all(list) }
}

pub fn Scout.add_family(edit self, family: Family, brief: Brief) {
  var sifted = Sifted { counts: brief.cast_on, is_finished: false }
  has_room = @lists.any(list => list.to_beat() is none)
  if @pacer.allow_sifting(family, brief.cast_on, has_room) is some(allowance) {
    sifted = @sift(family, brief, allowance) else return
  }

  @pacer.start_family()
  @scope.cover(family)
  for request in 0..@lists.size {
    if @lists[request].to_beat() is some(worst) {
      goal = Goal { request, distances: Window { low: 0, high: worst.distance.units } }
      var hunt = Hunt { family, brief, goal }
      @search_family(edit hunt, sifted.counts)
    } else {
      sifted = @search_outward(family, brief, request, sifted) else break
    }
  }

  @candidates.knit(family.legs, brief, edit @lists)
}

// Returns none if it finds that no count works in the family.
fn Scout.sift(edit self, family: Family, brief: Brief, allowance: Int) -> Sifted? {
  score = if brief.search.only_symmetrical { outcomes.symmetrical } else { outcomes.works }
  sifting = counts.that_score(family, brief.cast_on, score, allowance)
  @pacer.note_sifting(sifting.effort)
  Sifted { counts: try sifting.counts, is_finished: sifting.is_finished }
}

// Until a shortlist is full, nothing is too far off for it. So it's filled from the request
// outward, a step at a time. The sifting may be finished on the way, and this returns what's left
// of the counts, or none if it turns out that no count works in the family.
fn Scout.search_outward(
  edit self,
  family: Family,
  brief: Brief,
  request: Size,
  take sifted: Sifted,
) -> Sifted? {
  wanted = brief.search.requests[request]
  furthest = max(wanted.width, brief.gauge.width_of(max_count)).units
    + max(wanted.length else 0.0, brief.gauge.length_of(max_count)).units

  var stride = Stride(@pacer, family, sifted.counts, furthest)
  var distances = Window { low: 0, high: first_step }
  while distances.low <= furthest {
    if not sifted.is_finished and pacer.is_far_off(distances.low, wanted) {
      sifted = try @sift(family, brief, Int.max_value())
    }

    var hunt = Hunt { family, brief, goal: Goal { request, distances } }
    @search_family(edit hunt, sifted.counts, stride.head_start)
    @candidates.knit(family.legs, brief, edit @lists)
    if @lists[request].to_beat() is some(worst) and worst.distance.units <= distances.high { break }

    step = stride.next(@pacer, distances.high, hunt.is_drafted)
    distances = Window { low: distances.high + 1, high: distances.high + step }
  }

  sifted
}

inline fn Scout.search_family(edit self, edit hunt: Hunt, counts: Range, head_start: Int = 0) {
  expected_effort = @pacer.start_search(hunt.goal.request, head_start)
  @search(edit hunt, counts, expected_effort)
  @pacer.finish_search(hunt.goal.request)
}

// Searches these counts, with the choices in scope. `expected_effort` is only for the pacer: it's
// what a scope like this one has just taken, or 0.
fn Scout.search(edit self, edit hunt: Hunt, counts: Range, expected_effort: Int) {
  if @pacer.are_drafts_due() and not hunt.is_drafted { @try_drafts(edit hunt) }
  if hunt.is_drafted { return }

  (section, budget) = (@scope.widest_open_section(), @budget(hunt.goal))
  if section is some(index) {
    lengths = hunt.lengths_within(budget, @scope, index) else return
    if lengths != @scope.dials[index].lengths {
      return @search_part(edit hunt, index, lengths, counts, expected_effort)
    }
  }

  length_gap = hunt.length_gap(@scope)
  if length_gap > budget { return }

  @pacer.note_scope()
  target = @target(hunt.brief, hunt.goal, length_gap)
  estimate = target.estimate(hunt.family.legs, @scope.dials, @scope.first_choice, counts)
  near = estimate.range() else return
  index = section else return @add_candidates(hunt, near, length_gap)

  left = @probe(hunt, target, near, expected_effort) else return
  @search_halves(edit hunt, index, left)
}

inline fn Scout.search_halves(edit self, edit hunt: Hunt, section: Size, counts: Range) {
  (first, second) = @scope.halves(section)
  effort_before = @pacer.effort_without_probes()
  @search_part(edit hunt, section, first, counts, expected_effort: 0)
  expected_effort = @pacer.effort_without_probes() - effort_before
  @search_part(edit hunt, section, second, counts, expected_effort)
}

// Searches with a section held to some of its lengths.
inline fn Scout.search_part(
  edit self,
  edit hunt: Hunt,
  section: Size,
  lengths: Range,
  counts: Range,
  expected_effort: Int,
) {
  before = @scope.hold(section, lengths)
  @search(edit hunt, counts, expected_effort)
  _ = @scope.hold(section, before)
}

// Returns how far off a size can be, and still be of use.
inline fn Scout.budget(self, goal: Goal) -> Int {
  min(goal.distances.high, @lists[goal.request].to_beat()?.distance.units else Int.max_value())
}

inline fn Hunt.length(self) -> Extent? { @brief.search.requests[@goal.request].length }

// Returns the section's lengths that could leave a shawl's length no more than `budget` off.
inline fn Hunt.lengths_within(self, budget: Int, scope: Scope, section: Size) -> Range? {
  dial = scope.dials[section]
  length = @length() else return dial.lengths
  if dial.rows == 0 { return dial.lengths }
  dial.lengths_for(scope.rows, @brief.gauge.rows_near(length, budget)).range()
}

// Returns how near the choices in scope can come to the length that's wanted.
inline fn Hunt.length_gap(self, scope: Scope) -> Int {
  length = @length() else return 0
  @brief.gauge.least_length_gap(scope.rows, length)
}

// The choices in scope are at least `length_gap` from the request, which leaves less for the width.
inline fn Scout.target(self, brief: Brief, goal: Goal, length_gap: Int) -> Target {
  spec wanted = brief.search.requests[goal.request].width
  claim every offer: Offer {
    least = brief.gauge.width_gap(offer.lane.widest, wanted) + length_gap
    if least <= offer.distance.units <= goal.distances.high {
      result.admits(offer.lane.widest, offer.rank_in_a_tie())
        or @lists[goal.request].shuts_out(offer)
    }
  }

  width = brief.search.requests[goal.request].width
  var budget = goal.distances.high, rival: Offer? = none, nearer = Window.empty()
  if @lists[goal.request].to_beat() is some(worst) and worst.distance.units <= budget {
    (budget, rival) = (worst.distance.units, worst)
    nearer = brief.gauge.stitches_near(width, budget - length_gap - 1)
  }

  as_near = brief.gauge.stitches_near(width, budget - length_gap)
  Target { as_near, nearer, rival, only_symmetrical: brief.search.only_symmetrical }
}

// Returns the counts that a probe leaves, or all of them if it isn't worth trying.
inline fn Scout.probe(
  edit self,
  hunt: Hunt,
  target: Target,
  counts: Range,
  expected_effort: Int,
) -> Range? {
  if not @pacer.is_worth_probing(counts, expected_effort) { return counts }

  (left, effort) = target.probe(hunt.family.legs, @scope.dials, @scope.first_choice, counts)
  @pacer.note_probe(counts, effort, saved: if left.is_empty() { expected_effort } else { 0 })
  left.range()
}

// The scope has a single choice, and each of the counts gets a lane with it.
inline fn Scout.add_candidates(edit self, hunt: Hunt, counts: Range, length_gap: Int) {
  group = Group { goal: hunt.goal, choice: @scope.first_choice, length_gap }
  rows_worked =
    @candidates.add(group, counts, hunt.family.legs, @scope.dials, hunt.brief, edit @lists)
  @pacer.note_candidates(counts, rows_worked)
}

// Gives the drafts a turn at the whole family. If they finish, their sizes are listed.
fn Scout.try_drafts(edit self, edit hunt: Hunt) {
  (family, brief, goal) = (hunt.family, hunt.brief, hunt.goal)
  @candidates.knit(family.legs, brief, edit @lists)

  Search { requests, limit, only_symmetrical } = brief.search
  Request { width, length } = requests[goal.request]
  (budget, rival) = (@budget(goal), @lists[goal.request].to_beat())
  wanted = Wanted { gauge: brief.gauge, width, length, budget, limit, only_symmetrical, rival }
  var drafter = hunt.drafter.take() else Drafter(family, brief.cast_on, wanted)
  offers = drafter.search(family.legs, @pacer.allow_drafts(drafter.is_exact)) else {
    hunt.drafter = drafter
    return
  }

  // Some of them have been found already.
  edit list = @lists[goal.request]
  listed = Set.of(list.nearest_first())
  for offer in offers {
    if not listed.has(offer) { list.add(offer) }
  }

  hunt.is_drafted = true
}
