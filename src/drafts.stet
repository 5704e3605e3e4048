// Finds a family's nearest sizes one leg at a time. A shawl with several bands has millions of
// choices with the same rows in all, and src/scout.stet would have to rule out each by itself.
// Here those that come to the same needle after as many rows go on as one lane, which is a *draft*.
// Distances are in millimeters.
import ./families { Family }
import ./lanes as vector
import ./pattern { Range }
import ./plan { Leg }
import ./reach { Window }
import ./row { Count }
import ./shortlist { Limit, Offer, Survivor }
import ./swatch { Extent, Gauge }
import ./sweep { Lane, Lanes }

// The sizes that are wanted are the `limit` nearest, of those within `budget`.
pub data Wanted {
  gauge: Gauge,
  width: Extent,
  length: Extent?,
  budget: Int,
  limit: Limit,
  only_symmetrical: Bool,
}

// A count, and the number of its choice so far. Smaller ones win ties, whatever comes after.
type Way = (Count, Int)

// The best ways to come to each lane, in order. The lanes' origins are 0.
type Drafts = Map<Lane, List<Way>>

// The lengths that a section may still have. The drafts are knitted with the shortest, and each one
// more adds `idle_rows` to them.
data Open { lengths: Range, idle_rows: Count = 0 }

// A section that no later leg uses is set to this, so that its length keeps no drafts apart.
const finished = Open { lengths: Range { low: 0, high: 0 } }

// Only drafts that leave the same lengths open can be joined.
type Branches = Map<List<Open>, Drafts>

// A wanted size has its widest row within `widths`. `held` is about how many bytes have been taken
// for the drafts after this leg.
type Drafter {
  wanted: Wanted,
  allowance: Int,
  widths: Window = Window.empty(),
  held: Int = 0,
  after: Branches = Map(),
}

const max_held = 64 << 20

// Looking a draft up takes about as much effort as knitting this many lanes.
const draft_effort = 4

data GaveUp {}

// Returns offers that include all those that are wanted. It's none if finding them would take more
// effort than is allowed, or too much memory.
pub fn nearest(family: Family, counts: Range, wanted: Wanted, allowance: Int) -> List<Offer>? {
  var drafter = Drafter { wanted, allowance }
  drafter.knit(family, counts) catch _ { return none }

  var offers = List<Offer>()
  for _, drafts in drafter.after {
    for lane, ways in drafts {
      (width, length) = (wanted.gauge.width_of(lane.widest), wanted.gauge.length_of(lane.rows))
      distance = (width - wanted.width).abs() + (length - (wanted.length else length)).abs()
      if distance.units > wanted.budget { continue }

      for (cast_on, choice) in ways {
        survivor = Survivor { cast_on, widest: lane.widest, is_symmetrical: lane.is_symmetrical }
        offers.push(Offer { distance, choice, lane: survivor })
      }
    }
  }

  offers
}

fn Drafter.knit(edit self, family: Family, counts: Range) {
  @cast_on(family, counts)
  for index in 0..family.legs.size {
    @held = 0
    for sections, drafts in replace(edit @after, Map()) {
      @work_leg(family, index, sections, drafts)
    }
  }
}

fn Drafter.spend(edit self, effort: Int) {
  @allowance -= effort
  if @allowance < 0 or @held > max_held { fail GaveUp {} }
}

fn Drafter.cast_on(edit self, family: Family, counts: Range) {
  // No leg will choose the length of a section that counts no rows.
  var choices: List<Int> = [family.first_choice]
  for index, dial in family.dials {
    if family.legs.any(leg => leg.times == :section(index)) { continue }

    // Any choice in the earlier sections outweighs all of this one's.
    var longer = List<Int>()
    for choice in choices {
      for turns in 0..min(dial.lengths.size(), @wanted.limit - longer.size) {
        longer.push(choice + turns * dial.weight)
      }
    }

    choices = longer
  }

  sections = family.dials.map(dial => Open { lengths: dial.lengths })
  rows = rows_to_come(family.legs, sections)
  @widths = @wanted.gauge.stitches_near(@wanted.width, @wanted.budget - @wanted.length_gap(rows))
  tried = reach.counts_for(family.legs, family.dials, @widths, counts)
  branch = @after.position_or_insert(sections, Map())
  for stitches in tried.low..=tried.high {
    lane = Lane {
      origin: 0,
      stitches,
      center: stitches,
      widest: stitches,
      is_symmetrical: true,
      rows: 0,
    }

    @keep(branch, lane, choices.map(choice => (stitches, choice)), 0)
  }
}

// Returns the rows that a draft may still gain.
fn rows_to_come(legs: [Leg], sections: [Open]) -> Window {
  var rows = Window {
    low: 0,
    high: sections.sum(open => open.idle_rows * (open.lengths.size() - 1)),
  }

  for leg in legs {
    times = open_for(leg, sections).lengths
    rows.low += times.low * leg.pass.rows
    rows.high += times.high * leg.pass.rows
  }

  rows
}

fn open_for(leg: Leg, sections: [Open]) -> Open {
  match leg.times {
    :exactly(count) => Open { lengths: Range.single(count) }
    :section(index) => sections[index]
  }
}

// Takes the drafts through one leg, with each length that's open to it.
fn Drafter.work_leg(edit self, family: Family, index: Size, sections: [Open], drafts: Drafts) {
  (leg, later) = (family.legs[index], family.legs[index + 1..])
  Open { lengths, idle_rows } = open_for(leg, sections)
  is_used_later = later.any(each => each.times == leg.times)

  var lanes = Lanes(), rest = copy sections
  for origin in 0..drafts.size { lanes.push(Lane { ..drafts.key_at(origin), origin }) }
  for length in lengths.low..=lengths.high {
    @spend(lanes.size + vector.width + later.size)
    lanes.work(leg.pass, if length == lengths.low { length } else { 1 })
    lanes.drop_failed((_, _) => {})
    if lanes.size == 0 { return }

    // If more passes change nothing but the rows, the section's last leg can choose among them.
    is_put_off = is_used_later and length < lengths.high and lanes.are_unchanged_by(leg.pass)
    var weight = 0
    if leg.times is :section(section) {
      weight = family.dials[section].weight
      rest[section] = if is_put_off {
        Open { lengths: Range { ..lengths, low: length }, idle_rows: idle_rows + leg.pass.rows }
      } else if is_used_later {
        Open { lengths: Range.single(length) }
      } else {
        finished
      }
    }

    (turns, to_come) = (length - lengths.low, rows_to_come(later, rest))
    branch = @after.position_or_insert(rest, Map())
    for at in 0..lanes.size {
      lane = lanes.lane(at)
      draft = @draft_of(lane, turns * idle_rows)
      if @wanted.may_come_from(draft, to_come) {
        @keep(branch, draft, drafts.value_at(lane.origin), turns * weight)
      }
    }

    if is_put_off { return }
  }
}

// Forgets what can't matter, so that more lanes are joined: the rows if any length will do, and a
// widest row that's too narrow.
inline fn Drafter.draft_of(self, lane: Lane, idle_rows: Count) -> Lane {
  rows = if @wanted.length is none { 0 } else { lane.rows + idle_rows }
  Lane { ..lane, origin: 0, rows, widest: if lane.widest < @widths.low { 0 } else { lane.widest } }
}

inline fn Wanted.length_gap(self, rows: Window) -> Int {
  if @length is some(length) { @gauge.least_length_gap(rows, length) } else { 0 }
}

inline fn Wanted.may_come_from(self, draft: Lane, to_come: Window) -> Bool {
  if @only_symmetrical and not draft.is_symmetrical { return false }

  rows = Window { low: draft.rows + to_come.low, high: draft.rows + to_come.high }
  too_wide = max((@gauge.width_of(draft.widest) - @width).units, 0)
  too_wide + @length_gap(rows) <= @budget
}

// Adds these ways to a draft, with `step` added to their choices, and keeps the best.
fn Drafter.keep(edit self, branch: Size, draft: Lane, ways: [Way], step: Int) {
  edit best = @after.value_at(branch).get_or_insert(draft, [])
  earlier = best.size
  if earlier < @wanted.limit or (ways[0].0, ways[0].1 + step) < best[earlier - 1] {
    for (cast_on, choice) in ways { best.push((cast_on, choice + step)) }
    best.sort()
    best.truncate(@wanted.limit)
  }

  @held += 32 * (best.size - earlier) + if earlier == 0 { 128 } else { 0 }
  @spend(draft_effort + earlier + ways.size)
}
