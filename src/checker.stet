// Checks the lanes' verdict on a count against the rows that the designer wrote.
import ./families { Families }
import ./knitting { Failure, fails_at }
import ./model
import ./outcomes { symmetrical, works }
import ./pattern { Pattern }
import ./plan { Leg, are_legs_of }
import ./row { Count }
import ./trial

pub const disagreement = "the lanes agree with plain knitting"

// This bounds the memory for the plans that are kept.
const max_plans = 256

// `plans` has the legs for some families, by the lengths of their first choice. `first` is only
// there to be reused.
pub type Checker {
  pub readonly families: Families,
  plans: Map<List<Count>, List<Leg>> = Map(),
  first: List<Count> = [],
}
  claim every lengths, legs in @plans { are_legs_of(legs, @families.pattern.steps, lengths) }

pub fn Checker.new(pattern: Pattern) -> Checker {
  claim identical(result.families.pattern, pattern)

  Checker { families: Families.of(pattern) }
}

pub type Finding = works(is_symmetrical: Bool) | fails_with(Failure)

spec fn score_of(shawl: model.Shawl) -> Int {
  if shawl.failing_line is not none { return shawl.rows }
  if shawl.is_symmetrical { symmetrical } else { works }
}

// Returns how the count fares. It stops the program unless that's what the lanes scored it.
pub fn Checker.confirm(edit self, lengths: [Count], cast_on: Count, score: Int) -> Finding {
  spec by_hand = model.knit(old @families.pattern.steps, lengths, cast_on)
  claim identical(@families.pattern, old @families.pattern)
  claim match result {
    :works(is_symmetrical) =>
      by_hand.failing_line is none and is_symmetrical == by_hand.is_symmetrical
    :fails_with(failure) => fails_at(by_hand, failure)
  }

  claim score == score_of(by_hand)

  @first.clear()
  @first.extend(lengths)
  @families.shorten(edit @first)
  if @plans.size == max_plans { @plans.clear() }
  legs = @plans.get_or_insert_by(@first, () => plan.legs(@families.pattern, @first))

  is_symmetrical = trial.knit(legs, lengths, cast_on) catch failure {
    if score != failure.row { panic(disagreement) }
    return :fails_with(failure)
  }

  if score != if is_symmetrical { symmetrical } else { works } { panic(disagreement) }
  :works(is_symmetrical)
}
