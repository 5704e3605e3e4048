// Finds how each count fares over a whole family of choices. The lanes knit the rows that the
// choices have in common once, and only part ways at a repeat whose length is open.
import ./chains { Chains }
import ./families { Dial, max_spread, times_of }
import ./lanes { width }
import ./pattern { Range }
import ./plan { Leg, Pass }
import ./reach { Window }
import ./row { Count, max_count }
import ./sweep { Lanes }

// A failure scores its row's number, and these are above any row.
pub const works = max_count + 1
pub const symmetrical = works + 1

// `working` is how many choices work. `rank` is the best score times `max_spread`, less how far the
// first choice with that score is from the family's first, so the best choice has the highest.
pub data Outcome { rank: Int = Int.min_value(), working: Int = 0 }

pub inline fn Outcome.add(edit self, other: Outcome) {
  @rank = max(@rank, other.rank)
  @working += other.working
}

pub inline fn Outcome.score(self) -> Int { @rank.ceil_div(max_spread) }

pub inline fn Outcome.choice(self) -> Int { @score() * max_spread - @rank }

// What one more pass of a repeat adds to the number of a choice, and to the rows after it.
pub data Turn { weight: Int, rows: Count }

// Returns the outcome if it comes that many passes later.
pub inline fn Turn.after(self, outcome: Outcome, turns: Int) -> Outcome {
  has_failed = outcome.rank <= (works - 1) * max_spread
  step = if has_failed { @rows * max_spread - @weight } else { -@weight }
  Outcome { ..outcome, rank: outcome.rank + turns * step }
}

// Returns the total over `lengths` numbers of passes, for a needle that has one outcome after an
// even number and another after an odd one.
pub fn Turn.over_both(self, even: Outcome, odd: Outcome, lengths: Int) -> Outcome {
  var total = Outcome { working: (lengths + 1) / 2 * even.working + lengths / 2 * odd.working }
  for turns in [0, 1, lengths - 2, lengths - 1] {
    if not 0 <= turns < lengths { continue }
    total.rank = max(total.rank, @after(if turns % 2 == 0 { even } else { odd }, turns).rank)
  }

  total
}

// A choice only counts as working if its widest row is within `widths`, and it's symmetrical if it
// has to be. `effort` is about how many lanes have been taken through a leg, and once that's past
// the `allowance` the outcomes are left unfinished. `costly_legs` is the fewest legs at the end of
// the shawl that have been found worth joining any lanes for. `most_new` is how many needles a
// repeat may add at a time.
pub data Follower {
  widths: Window = Window { low: 0, high: max_count },
  only_symmetrical: Bool = false,
  effort: Int = 0,
  allowance: Int = Int.max_value(),
  costly_legs: Int = Int.max_value(),
  most_new: Int = chains.max_new_needles,
}

pub fn Follower.has_given_up(self) -> Bool { @effort > @allowance }

// A needle in a chain takes about as long as knitting this many lanes.
const join_margin = 16

// More counts than this shouldn't be followed together, to keep their lanes in the cache.
pub const batch_size = 16_384

// Returns an outcome for each count, in order.
pub fn Follower.of_counts(edit self, legs: [Leg], dials: [Dial], counts: Range) -> List<Outcome> {
  var lanes = Lanes(), outcomes = List.filled(counts.size(), Outcome {})
  lanes.cast_on(counts, 0)
  @follow(legs, Branch.before_any_leg(dials), lanes, edit outcomes)
  outcomes
}

// The choices that some lanes stand for. The first of them is `choice` past the family's first, and
// has `idle_rows` that the lanes haven't counted.
//
// The `dials` have the lengths that are still open, and are for the legs that have been passed. A
// repeat is idle if it leaves every needle as it was. It doesn't narrow its dial, and the lanes
// only work its shortest length, so it adds the rows of a pass to the dial's.
data Branch { dials: List<Dial>, choice: Int = 0, idle_rows: Count = 0 }

fn Branch.before_any_leg(dials: [Dial]) -> Branch {
  Branch { dials: dials.map(dial => Dial { ..dial, rows: 0 }) }
}

fn Branch.drop_shortest(edit self, section: Size) {
  Dial { lengths, weight, rows } = copy @dials[section]
  @choice += weight
  @idle_rows += rows
  @dials[section].lengths = Range { ..lengths, low: lengths.low + 1 }
}

// Returns the rank of a lane that fails before its first row. The choice that gets furthest has
// the longest of each idle repeat, and the shortest of the others.
fn Branch.failing_rank(self) -> Int {
  @idle_rows * max_spread - @choice + @dials.sum(dial => {
    spare = if dial.rows > 0 { dial.lengths.size() - 1 } else { 0 }
    spare * dial.rows * max_spread - spare * dial.weight
  })
}

fn Follower.work(
  edit self,
  pass: Pass,
  times: Count,
  branch: Branch,
  edit lanes: Lanes,
  edit outcomes: [Outcome],
) {
  @effort += lanes.size + width
  lanes.work(pass, times)
  lanes.fail_if_wider(@widths.high)
  if @only_symmetrical {
    lanes.fail_where((_, _, is_symmetrical) => not is_symmetrical)
  }

  base = branch.failing_rank()
  lanes.drop_failed((origin, failing_row) => {
    outcomes[origin].rank = max(outcomes[origin].rank, base + failing_row * max_spread)
  })
}

fn Branch.finish(self, lanes: Lanes, least_widest: Int, edit outcomes: [Outcome]) {
  var working = 1
  for dial in @dials { working *= dial.lengths.size() }

  for index in 0..lanes.size {
    lane = lanes.lane(index)
    score = if lane.is_symmetrical { symmetrical } else { works }
    outcomes[lane.origin].add(
      if lane.widest >= least_widest {
        Outcome { rank: score * max_spread - @choice, working }
      } else {
        Outcome { rank: 0 }
      }
    )
  }
}

// Adds what becomes of each lane in these legs to the outcome for its origin.
fn Follower.follow(
  edit self,
  legs: [Leg],
  take branch: Branch,
  take lanes: Lanes,
  edit outcomes: [Outcome],
) {
  for index, leg in legs {
    times = times_of(leg, branch.dials)
    @work(leg.pass, times.low, branch, edit lanes, edit outcomes)
    if lanes.size == 0 { return }

    :section(section) = leg.times else continue
    if times.size() == 1 { continue }
    if lanes.are_settled(leg.pass, @widths) {
      branch.dials[section].rows += leg.pass.rows
      continue
    }

    @follow_each_length(legs[index..], section, branch, lanes, edit outcomes)
    return
  }

  branch.finish(lanes, @widths.low, edit outcomes)
}

// The lanes have worked the first leg as few times as its section allows.
fn Follower.follow_each_length(
  edit self,
  legs: [Leg],
  section: Size,
  take branch: Branch,
  take lanes: Lanes,
  edit outcomes: [Outcome],
) {
  (lengths, pass, later) = (branch.dials[section].lengths, legs[0].pass, legs[1..])

  // Lanes that meet can only be joined if no later leg depends on how many passes they took.
  may_join = later.all(leg => leg.times != legs[0].times)
  for length in lengths.low..=lengths.high {
    if @has_given_up() { return }
    if length > lengths.low {
      branch.drop_shortest(section)
      @work(pass, 1, branch, edit lanes, edit outcomes)
      if lanes.size == 0 { return }
    }

    left = lengths.high - length + 1
    if may_join {
      match @join(lanes, legs, left, is_first: length == lengths.low) {
        :joined(joined) =>
          return @follow_joined(legs, section, branch, lanes, joined, edit outcomes)
        :out_of_room if lanes.size > 1 => {
          for half in take chains.halves(replace(edit lanes, Lanes()), pass) {
            @follow_each_length(legs, section, copy branch, half, edit outcomes)
          }

          return
        }
        :out_of_room | :not_worth_it => {}
      }
    }

    // The lanes often settle once a pass has dropped those that it doesn't suit.
    is_idle = lengths.low < length < lengths.high and lanes.are_settled(pass, @widths)
    var chosen = copy branch
    if is_idle {
      chosen.dials[section].rows += pass.rows
    } else {
      chosen.dials[section].lengths = Range.single(length)
    }

    @follow_later(later, chosen, copy lanes, edit outcomes)
    if is_idle { return }
  }
}

// Lanes are `out_of_room` if they're worth more new needles than a repeat may add, and need more.
type Joining = joined(Chains) | out_of_room | not_worth_it

// Tries to join the lanes in the first leg, which has this many lengths left.
inline fn Follower.join(
  edit self,
  lanes: Lanes,
  legs: [Leg],
  lengths: Int,
  is_first: Bool,
) -> Joining {
  worth = @needles_worth_making(lanes, legs, lengths, is_first) else return :not_worth_it
  (most_new, spare) = (min(worth, @most_new), @allowance - @effort)
  if Chains.of(lanes, legs[0].pass, lengths, @widths, min(most_new, spare)) is some(joined) {
    return :joined(joined)
  }

  @effort += most_new
  if worth >= @most_new { :out_of_room } else { :not_worth_it }
}

// Returns how many new needles it's worth making to join the lanes in the first leg, if any.
fn Follower.needles_worth_making(
  self,
  lanes: Lanes,
  legs: [Leg],
  lengths: Int,
  is_first: Bool,
) -> Int? {
  if legs.size - 1 >= @costly_legs { return Int.max_value() }
  if not is_first { return none }

  // Lanes whose centers are alike soon meet, and a few needles for each count of stitches will do.
  unjoined = lengths * (lanes.size + 2 * width)
  span = (try chains.steady_reach(lanes, legs[0].pass, lengths, @widths)).size()
  if span > unjoined { return none }
  max(4 * span, unjoined / join_margin)
}

// Follows the legs after a repeat, and notes whether they're costly.
fn Follower.follow_later(
  edit self,
  legs: [Leg],
  take branch: Branch,
  take lanes: Lanes,
  edit outcomes: [Outcome],
) {
  most_effort = @effort + join_margin * (lanes.size + width)
  @follow(legs, branch, lanes, edit outcomes)
  if @effort > most_effort { @costly_legs = min(@costly_legs, legs.size) }
}

// Knits the later legs once from each needle that the first can end with.
fn Follower.follow_joined(
  edit self,
  legs: [Leg],
  section: Size,
  take branch: Branch,
  take entering: Lanes,
  joined: Chains,
  edit outcomes: [Outcome],
) {
  dial = copy branch.dials[section]

  // After an idle repeat, a lane that fails here gets furthest with the longest length. The chains
  // would give it the shortest.
  if dial.rows > 0 {
    @work(legs[0].pass, dial.lengths.size() - 1, branch, edit entering, edit outcomes)
  }

  // The chains stand for these lanes from here on. There can be millions of them, so their memory
  // is freed now, and not held while every later leg makes lanes of its own.
  _ = take entering

  branch.dials[section].lengths = Range.single(dial.lengths.low)
  failing_rank = branch.failing_rank()

  lanes = joined.lanes()
  var after = List.filled(lanes.size, Outcome {})
  @effort += 2 * lanes.size
  @follow_later(legs[1..], branch, lanes, edit after)
  if @has_given_up() { return }

  turn = Turn { weight: dial.weight, rows: dial.rows + legs[0].pass.rows }
  joined.add_outcomes(after, turn, failing_rank, edit outcomes)
}
