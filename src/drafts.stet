// Finds a family's nearest sizes by surveys. A shawl with several bands has millions of choices
// that are nearly as good as the best, and src/scout.stet would have to rule out each by itself.
// Here a *draft* holds many shawls, and the most promising one is surveyed and split, until it's a
// single size. A survey is exact, so few drafts lead nowhere. Distances are in millimeters.
import ./families { Dial, Family }
import ./gauges { Centimeters, Extent, Gauge }
import ./pattern { Range }
import ./plan { Leg }
import ./reach { Window }
import ./row { Count, max_count }
import ./shortlist { Limit, Offer, Shortlist, Survivor }
import ./survey { Nearest, Shawls, Surveyor }

// The sizes that are wanted are the `limit` nearest, of those within `budget` that beat the
// `rival`.
pub data Wanted {
  gauge: Gauge,
  width: Extent,
  length: Extent?,
  budget: Int,
  limit: Limit,
  only_symmetrical: Bool,
  rival: Offer? = none,
}

// Each of some shawls is further from the length than `length_gap`, or as far on at least this
// count.
data Bound { length_gap: Int, cast_on: Count }

// None of the shawls ranks before `best`. A draft `is_outer` if it has the widths furthest from the
// request, of some that were surveyed together.
data Draft { shawls: Shawls, bound: Bound, best: Offer, is_outer: Bool }

// What a survey leaves of a draft. `by_count` has a bound for each count that's left, in order, and
// `bound` is the best of them. `loose` is as in a survey.
data Surveyed { shawls: Shawls, bound: Bound, by_count: List<Bound>, loose: Size? }

// A section is split after its `last` length.
type Split = widths | section(index: Size, last: Count) | counts

fn is_better(one: Draft, other: Draft) -> Bool { one.best.rank() < other.best.rank() }

// `dials` and `first_choice` are the family's. It `is_exact` until a survey finds a loose section,
// and then many drafts may lead nowhere.
pub type Drafter {
  dials: List<Dial>,
  first_choice: Int,
  wanted: Wanted,
  found: Shortlist,
  surveyor: Surveyor = Surveyor { allowance: 0 },
  drafts: Heap<Draft> = Heap(),
  pub readonly is_exact: Bool = true,
}

// This bounds the memory that's used.
const max_drafts = 1 << 18

// A survey of fewer widths than this takes little longer than a survey of one.
const many_widths = 256

// A draft takes about as much effort as knitting this many lanes, apart from its survey.
const draft_effort = 128

pub fn Drafter.new(family: Family, counts: Range, wanted: Wanted) -> Drafter {
  var drafter = Drafter {
    dials: family.dials,
    first_choice: family.first_choice,
    wanted,
    found: Shortlist(wanted.limit),
  }

  rows = families.rows_of(family.legs, family.dials)
  gap = wanted.length.map(length => wanted.gauge.least_length_gap(rows, length)) else 0
  widths = wanted.gauge.stitches_near(wanted.width, wanted.budget - gap)
  for is_symmetrical in [true, false] {
    if widths.is_empty() or (wanted.only_symmetrical and not is_symmetrical) { continue }
    drafter.add(
      Shawls { dials: family.dials, counts, widths, is_symmetrical },
      Bound { length_gap: gap, cast_on: counts.low },
    )
  }

  drafter
}

// Returns the offers that are wanted, from the family with these legs. It's none if finding them
// takes too much memory, or more effort than is allowed. Another call goes on from there.
pub fn Drafter.search(edit self, legs: [Leg], allowance: Int) -> List<Offer>? {
  @surveyor = Surveyor { allowance }
  while @drafts.size <= max_drafts {
    draft = @drafts.pop(is_better) else return @found.nearest_first()
    if not @has_use_for(draft.best) { return @found.nearest_first() }

    @refine(legs, draft) catch _ {
      @drafts.push(draft, is_better)
      return none
    }
  }

  none
}

fn Drafter.has_use_for(self, offer: Offer) -> Bool {
  rival = @found.to_beat() else @wanted.rival
  offer.distance.units <= @wanted.budget
    and not (rival is some(worst) and worst.rank() <= offer.rank())
}

fn Drafter.best_of(self, shawls: Shawls, bound: Bound) -> Offer {
  var choice = @first_choice
  for index, dial in shawls.dials {
    choice += (dial.lengths.low - @dials[index].lengths.low) * dial.weight
  }

  Offer {
    distance: Centimeters.units(@wanted.width_gap(shawls) + bound.length_gap),
    choice,
    lane: Survivor {
      cast_on: bound.cast_on,
      widest: shawls.widths.low,
      is_symmetrical: shawls.is_symmetrical,
    },
  }
}

fn Drafter.add(edit self, take shawls: Shawls, bound: Bound, is_outer: Bool = false) {
  best = @best_of(shawls, bound)
  if @has_use_for(best) {
    @drafts.push(Draft { shawls, bound, best, is_outer }, is_better)
  }
}

fn Wanted.width_gap(self, shawls: Shawls) -> Int { @gauge.least_width_gap(shawls.widths, @width) }

fn Wanted.bound_of(self, count: Nearest) -> Bound {
  length = @length else return Bound { length_gap: 0, cast_on: count.cast_on }
  var gap = Int.max_value()
  for rows in [count.shorter, count.longer] {
    if rows is some(known) {
      gap = min(gap, (@gauge.length_of(known) - length).abs().units)
    }
  }

  Bound { length_gap: gap, cast_on: count.cast_on }
}

fn Wanted.may_skip_survey(self, draft: Draft) -> Bool {
  // It's mostly the outer widths that come nearest to the length, so a survey would say the same.
  widths = draft.shawls.widths.size()
  if draft.is_outer { return widths > 1 }

  // Widths that are far past the nearest take the most needles, and are seldom wanted.
  widths > many_widths and @gauge.width_of(widths - 1).units > @width_gap(draft.shawls)
}

// Returns the rows of the shawls whose length is within this many millimeters.
fn Wanted.rows_within(self, millimeters: Int) -> Window {
  length = @length else return Window { low: 0, high: max_count }
  @gauge.rows_near(length, millimeters)
}

// Replaces the draft with smaller ones, or with the size that it has come to.
fn Drafter.refine(edit self, legs: [Leg], draft: Draft) {
  @surveyor.spend(draft_effort)
  if @wanted.may_skip_survey(draft) { return @split_widths(draft.shawls, draft.bound) }

  most_gap = @most_length_gap(draft.shawls)
  shawls = narrowed(legs, draft.shawls, @wanted.rows_within(most_gap)) else return
  surveyed = @survey(legs, shawls, most_gap) catch :out_of_memory {
    return @split_largest(shawls, draft.bound)
  }

  if surveyed is some(left) { @split(left) }
}

// Returns how far off the length of one of these shawls can be, if it's to be of use.
fn Drafter.most_length_gap(self, shawls: Shawls) -> Int {
  worst = @found.to_beat()?.distance.units else @wanted.budget
  worst - @wanted.width_gap(shawls)
}

// Keeps the counts that can come within `most_gap` of the length. Returns none if none can.
fn Drafter.survey(edit self, legs: [Leg], shawls: Shawls, most_gap: Int) -> Surveyed? {
  wanted_rows = @wanted.length.map(length => @wanted.gauge.rows_near(length, 0).low)
  found = @surveyor.survey(legs, shawls, wanted_rows, @wanted.rows_within(most_gap).high)
  if found.loose is not none { @is_exact = false }

  by_count =
    found.counts.map(count => @wanted.bound_of(count)).filter(bound => bound.length_gap <= most_gap)
  bound = try by_count.min_by(each => each.length_gap)
  counts = Range { low: by_count[0].cast_on, high: by_count[by_count.size - 1].cast_on }
  Surveyed { shawls: Shawls { ..shawls, counts }, bound, by_count, loose: found.loose }
}

// Returns the split that matters most to a size's rank, or none if just one size is left.
fn Surveyed.next_split(self) -> Split? {
  if @shawls.widths.size() > 1 { return :widths }
  if @loose is some(section) {
    // A repeat is often idle once it's been worked at all.
    lengths = @shawls.dials[section].lengths
    return :section(section, if lengths.low == 0 { 0 } else { lengths.middle() })
  }

  if @by_count.size > 1 { return :counts }

  section = try @shawls.dials.find_where(dial => dial.lengths.size() > 1)
  :section(section, @shawls.dials[section].lengths.middle())
}

fn Drafter.split(edit self, surveyed: Surveyed) {
  Surveyed { shawls, bound, by_count, .. } = surveyed
  split = surveyed.next_split() else return @add_size(shawls, bound)
  match split {
    :widths => @split_widths(shawls, bound)
    :section(section, last) => @split_section(shawls, bound, section, last)
    :counts => @split_counts(shawls, by_count)
  }
}

// The shawls have come to a single size, whose bound is exact.
fn Drafter.add_size(edit self, shawls: Shawls, bound: Bound) {
  offer = @best_of(shawls, bound)
  if @has_use_for(offer) { @found.add(offer) }
}

// Leaves out the lengths that can't give these rows, and the counts that can't give the widths.
fn narrowed(legs: [Leg], take shawls: Shawls, wanted: Window) -> Shawls? {
  if wanted.is_empty() { return none }

  for index in 0..shawls.dials.size {
    if shawls.dials[index].rows == 0 { continue }

    rows = families.rows_of(legs, shawls.dials)
    shawls.dials[index].lengths = try shawls.dials[index].lengths_for(rows, wanted).range()
  }

  counts = try reach.counts_for(legs, shawls.dials, shawls.widths, shawls.counts).range()
  Shawls { ..shawls, counts }
}

fn Drafter.split_widths(edit self, shawls: Shawls, bound: Bound) {
  Window { low, high } = shawls.widths
  narrow = Shawls { ..shawls, widths: Window { low, high: (low + high) / 2 } }
  wide = Shawls { ..shawls, widths: Window { low: (low + high) / 2 + 1, high } }
  (narrow_gap, wide_gap) = (@wanted.width_gap(narrow), @wanted.width_gap(wide))
  @add(narrow, bound, narrow_gap > wide_gap > 0)
  @add(wide, bound, wide_gap > narrow_gap > 0)
}

// The first part has the section's lengths up to `last`.
fn Drafter.split_section(edit self, shawls: Shawls, bound: Bound, section: Size, last: Count) {
  Range { low, high } = shawls.dials[section].lengths
  for lengths in [Range { low, high: last }, Range { low: last + 1, high }] {
    var part = copy shawls
    part.dials[section].lengths = lengths
    @add(part, bound)
  }
}

// The bounds have to be exact. Then each count has a size that's as near as its bound, so only the
// nearest counts can make the list.
fn Drafter.split_counts(edit self, shawls: Shawls, by_count: [Bound]) {
  for bound in by_count.sorted_by(each => each.length_gap).first_items(@wanted.limit) {
    @add(Shawls { ..shawls, counts: Range.single(bound.cast_on) }, bound)
  }
}

// Halves shawls that are too many to survey. It's only their repeats that take memory.
fn Drafter.split_largest(edit self, shawls: Shawls, bound: Bound) {
  section = shawls.dials.find_max_by(dial => dial.lengths.size()) else panic("a repeat is open")
  lengths = shawls.dials[section].lengths
  if shawls.widths.size() >= lengths.size() {
    @split_widths(shawls, bound)
  } else {
    @split_section(shawls, bound, section, lengths.middle())
  }
}
