// Finds how each count fares over a whole family of choices. The lanes knit the rows that the
// choices have in common once, and only part ways at a repeat whose length is open.
import ./families { Dial, max_spread }
import ./pattern { Range }
import ./plan { Leg }
import ./row { Count, max_count }
import ./sweep { Lanes }

// A failure scores its row's number, and these are above any row.
pub const works = max_count + 1
pub const symmetrical = works + 1

// `working` is how many choices work. `rank` is the best score times `max_spread`, less how far the
// first choice with that score is from the family's first, so the best choice has the highest.
pub data Outcome { rank: Int = Int.min_value(), working: Int = 0 }

pub inline fn Outcome.add(edit self, other: Outcome) {
  @rank = max(@rank, other.rank)
  @working += other.working
}

pub inline fn Outcome.score(self) -> Int { @rank.ceil_div(max_spread) }

pub inline fn Outcome.choice(self) -> Int { @score() * max_spread - @rank }

// Returns an outcome for each count, in order.
pub fn of_counts(legs: [Leg], dials: [Dial], counts: Range) -> List<Outcome> {
  var lanes = Lanes(), outcomes = List.filled(counts.size(), Outcome {})
  lanes.cast_on(counts, 0)
  follow(legs, Branch { sections: dials.map(dial => Section { dial }) }, lanes, edit outcomes)
  outcomes
}

// The lengths of a section that are still open, of which the shortest is `turns` above the
// family's. A repeat that leaves every needle as it was doesn't narrow them. It only adds its rows
// to `idle_rows`, which is how many rows each turn adds to those that the lanes have counted.
data Section { dial: Dial, turns: Count = 0, idle_rows: Count = 0 }

// The choices that some lanes stand for.
data Branch { sections: List<Section> }

fn Branch.times_of(self, leg: Leg) -> Range {
  match leg.times {
    :exactly(count) => Range.single(count)
    :section(index) => @sections[index].dial.lengths
  }
}

// Returns the rank of a lane that fails before its first row. The choice that gets furthest has
// the longest of each idle repeat, and the shortest of the others.
fn Branch.failing_rank(self) -> Int {
  @sections.sum(section => {
    spare = if section.idle_rows > 0 { section.dial.lengths.size() - 1 } else { 0 }
    (section.turns + spare) * section.idle_rows * max_spread
      - (section.turns + spare) * section.dial.weight
  })
}

fn Branch.drop_failed(self, edit lanes: Lanes, edit outcomes: [Outcome]) {
  base = @failing_rank()
  lanes.drop_failed((origin, failing_row) => {
    outcomes[origin].rank = max(outcomes[origin].rank, base + failing_row * max_spread)
  })
}

fn Branch.finish(self, lanes: Lanes, edit outcomes: [Outcome]) {
  var working = 1, choice = 0
  for section in @sections {
    working *= section.dial.lengths.size()
    choice += section.turns * section.dial.weight
  }

  for index in 0..lanes.size {
    lane = lanes.lane(index)
    score = if lane.is_symmetrical { symmetrical } else { works }
    outcomes[lane.origin].add(Outcome { rank: score * max_spread - choice, working })
  }
}

// Adds what becomes of each lane in these legs to the outcome for its origin.
fn follow(legs: [Leg], take branch: Branch, take lanes: Lanes, edit outcomes: [Outcome]) {
  for index, leg in legs {
    times = branch.times_of(leg)
    lanes.work(leg.pass, times.low)
    branch.drop_failed(edit lanes, edit outcomes)
    if lanes.size == 0 { return }

    :section(section) = leg.times else continue
    if times.size() == 1 { continue }
    if not lanes.are_settled(leg.pass) {
      follow_each_length(legs[index..], section, branch, lanes, edit outcomes)
      return
    }

    branch.sections[section].idle_rows += leg.pass.rows
  }

  branch.finish(lanes, edit outcomes)
}

// The lanes have worked the first leg as few times as its section allows.
fn follow_each_length(
  legs: [Leg],
  section: Size,
  take branch: Branch,
  take lanes: Lanes,
  edit outcomes: [Outcome],
) {
  lengths = branch.sections[section].dial.lengths
  for length in lengths.low..=lengths.high {
    if length > lengths.low {
      branch.sections[section].turns += 1
      branch.sections[section].dial.lengths = Range { low: length, high: lengths.high }
      lanes.work(legs[0].pass, 1)
      branch.drop_failed(edit lanes, edit outcomes)
      if lanes.size == 0 { return }
    }

    var chosen = copy branch
    chosen.sections[section].dial.lengths = Range.single(length)
    follow(legs[1..], chosen, copy lanes, edit outcomes)
  }
}
