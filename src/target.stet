// Narrows the counts that could give a size for a shortlist, over some choices of lengths.
import ./families { Dial }
import ./outcomes { Follower, batch_size }
import ./pattern { Range }
import ./plan { Leg }
import ./reach { Attempt, Window }
import ./row { max_count }
import ./shortlist { Offer }

// The stitches that a size's widest row has to have. If there's a `rival`, those in `as_near` may
// only tie with it, and those in `nearer` may beat it.
pub data Target { as_near: Window, nearer: Window, rival: Offer?, only_symmetrical: Bool }

// A size with this widest row could take the rival's place.
pub spec fn Target.admits(self, widest: Int, rank_in_a_tie: (Bool, Int, Int)) -> Bool {
  if not @as_near.has(widest) { return false }
  rival = @rival else return true
  @nearer.has(widest) or rank_in_a_tie <= rival.rank_in_a_tie()
}

// Returns the counts that are left by arithmetic alone. `first_choice` is the dials' first.
pub inline fn Target.estimate(
  self,
  legs: [Leg],
  dials: [Dial],
  first_choice: Int,
  counts: Range,
) -> Window {
  // A later choice loses every tie that the first loses.
  claim every attempt: Attempt {
    shawl = attempt.shawl(legs)
    if attempt.works(legs, dials, counts)
        and @admits(shawl.widest, (not shawl.is_symmetrical, attempt.cast_on, first_choice)) {
      result.has(attempt.cast_on)
    }
  }

  var last_to_tie = max_count
  if @rival is some(rival) and rival.lane.is_symmetrical {
    last_to_tie = rival.lane.cast_on - Int(first_choice > rival.choice)
  }

  var ties = Window.empty()
  if counts.low <= last_to_tie {
    ties = reach.counts_for(legs, dials, @as_near, counts)
    if ties.is_empty() or ties.high <= last_to_tie { return ties }
    ties.high = last_to_tie
  }

  if @nearer.is_empty() {
    ties
  } else {
    ties.spanning(reach.counts_for(legs, dials, @nearer, counts))
  }
}

// Returns the counts that are left once all the choices have been knitted together, and the effort
// that took. Unlike an estimate, this sees that a width can't be had because no repeat fits it.
pub fn Target.probe(
  self,
  legs: [Leg],
  dials: [Dial],
  first_choice: Int,
  counts: Range,
) -> (Window, Int) {
  var left = Window.empty(), effort = 0
  least_score = if @only_symmetrical { outcomes.symmetrical } else { outcomes.works }
  for is_tie in [false, true] {
    widths = if is_tie { @as_near } else { @nearer }
    if widths.is_empty() { continue }

    var follower = Follower { widths, only_symmetrical: @only_symmetrical }
    tried = reach.counts_for(legs, dials, widths, counts)
    for low in tried.low..=tried.high by batch_size {
      batch = Range { low, high: min(low + batch_size - 1, tried.high) }
      for index, outcome in follower.of_counts(legs, dials, batch) {
        if outcome.score() < least_score { continue }

        best =
          (outcome.score() != outcomes.symmetrical, low + index, first_choice + outcome.choice())
        if is_tie and @rival is some(rival) and best > rival.rank_in_a_tie() { continue }
        left = left.spanning(Window { low: low + index, high: low + index })
      }
    }

    effort += follower.effort
  }

  (left, effort)
}
