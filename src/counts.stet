// Finds how each starting count fares, over every choice of section lengths.
import parallel
import ./families { Families, Family, Twins, are_within }
import ./growth
import ./outcomes { Follower, Outcome, batch_size }
import ./pattern { Pattern, Range }
import ./plan { Leg, rows_for }
import ./trend { Trend }
import ./verdicts { Cycle, Verdict, Verdicts }

// Each part of the search has its own verdicts, so more parts take more memory.
const parts = 8

pub fn judge(pattern: Pattern, counts: Range) -> Verdicts {
  all = Families.of(pattern)
  (found, _) = parallel.fold(
    all.size,
    parts,
    (Verdicts(counts.low), copy all),
    (edit part, number) => {
      var follower = Follower {}
      add_family(edit part.0, edit follower, part.1.get(number), counts)
    },
    (edit part, take later) => part.0.add_all(later.0),
  )

  found
}

// `counts` has every count that has some score with some choice. It may have far more than those,
// unless the sifting `is_finished`.
pub data Sifting { counts: Range?, effort: Int, is_finished: Bool }

// Finds the counts that have at least this score in the family, if the allowance is enough for
// that.
pub fn that_score(family: Family, counts: Range, score: Int, allowance: Int) -> Sifting {
  var found = Verdicts(counts.low)
  var follower = Follower { only_symmetrical: score == outcomes.symmetrical, allowance }
  add_family(edit found, edit follower, family, counts)
  if follower.has_given_up() {
    return Sifting { counts, effort: follower.effort, is_finished: false }
  }

  span = found.span_where(verdict => verdict.score >= score)
  Sifting { counts: span, effort: follower.effort, is_finished: true }
}

// Counts that are roomy and whole repeats apart fare alike, so one lane stands for them all.
fn add_family(edit found: Verdicts, edit follower: Follower, family: Family, counts: Range) {
  (cycling, period) = cycling_counts(family, counts)
    else return add_singles(edit found, edit follower, family, counts)

  // The first period is walked along with the counts below it, if they all fit in a batch.
  low = max(counts.low, cycling.low + period - batch_size)
  if low > counts.low {
    add_singles(edit found, edit follower, family, Range { low: counts.low, high: low - 1 })
  }

  walked =
    follower.of_counts(family.legs, family.dials, Range { low, high: cycling.low + period - 1 })
  if low < cycling.low {
    found.add_singles(Range { low, high: cycling.low - 1 }, at => verdict_of(family, walked[at]))
  }

  found.add_cycle(cycle_of(family, cycling, walked[cycling.low - low..]))
  if cycling.high == counts.high { return }

  // These are near the limit on a row. As a cycle that comes round only once, they don't make the
  // singles reach all the way up to them.
  for first in cycling.high + 1..=counts.high by batch_size {
    top = Range { low: first, high: min(first + batch_size - 1, counts.high) }
    found.add_cycle(cycle_of(family, top, follower.of_counts(family.legs, family.dials, top)))
  }
}

// `walked` is for one period of the counts, from the lowest.
fn cycle_of(family: Family, counts: Range, walked: [Outcome]) -> Cycle {
  var verdicts = List<Verdict>()
  verdicts.reserve_exact(walked.size)
  first_multiple = counts.low.round_up(walked.size) - counts.low
  for outcome in walked[first_multiple..] { verdicts.push(verdict_of(family, outcome)) }
  for outcome in walked[..first_multiple] { verdicts.push(verdict_of(family, outcome)) }
  Cycle { counts, verdicts }
}

// The two counts fail on the same row, or else both work and are as symmetrical as each other.
spec fn share_verdict(twins: Twins, legs: [Leg]) -> Bool {
  end = twins.cast_on().after(rows_for(legs, twins.lengths))
  end.one.failing_line == end.other.failing_line
    and end.one.rows == end.other.rows
    and end.one.is_symmetrical == end.other.is_symmetrical
}

spec fn are_periods_apart(twins: Twins, counts: Range, period: Int) -> Bool {
  counts.low <= twins.one <= counts.high
    and counts.low <= twins.other <= counts.high
    and period > 0
    and (twins.other - twins.one) % period == 0
}

// Returns the counts whose verdicts come round more than once, and their period.
fn cycling_counts(family: Family, counts: Range) -> (Range, Size)? {
  claim if result is some((cycling, period)) {
    every twins: Twins {
      if are_periods_apart(twins, cycling, period) and are_within(twins.lengths, family.dials) {
        share_verdict(twins, family.legs)
      }
    }
  }

  whole = try family.trend()
  period = trend.both(whole.period, whole.side_period)
  low = max(counts.low, whole.room)

  // Rounding lets families whose rows are nearly as wide share a cycle.
  most = whole.growth.most_stitches()
  high = if most >= counts.high { counts.high } else { most - most % 1024 }
  if period > batch_size or low + period > high { return none }

  cycling = Range { low, high }
  prove every twins: Twins {
    if are_periods_apart(twins, cycling, period) and are_within(twins.lengths, family.dials) {
      share_verdict(twins, family.legs)
    }
  } by {
    if are_periods_apart(twins, cycling, period) and are_within(twins.lengths, family.dials) {
      spec (start, rows) = (twins.cast_on(), rows_for(family.legs, twins.lengths))
      families.apply(whole, family.legs, family.dials, twins)
      growth.stays_narrow(whole.growth, rows, start.one)
      growth.stays_narrow(whole.growth, rows, start.other)
      trend.divides(twins.other - twins.one, period, whole.side_period)
    }
  }

  (cycling, period)
}

fn add_singles(edit found: Verdicts, edit follower: Follower, family: Family, counts: Range) {
  for low in counts.low..=counts.high by batch_size {
    batch = Range { low, high: min(low + batch_size - 1, counts.high) }
    walked = follower.of_counts(family.legs, family.dials, batch)
    found.add_singles(batch, at => verdict_of(family, walked[at]))
  }
}

inline fn verdict_of(family: Family, outcome: Outcome) -> Verdict {
  Verdict {
    choice: family.first_choice + outcome.choice(),
    score: outcome.score(),
    working: outcome.working,
  }
}
