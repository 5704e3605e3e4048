import random { Rng }

const lowest = 50
const highest = 400

fn any_verdict(edit rng: Rng) -> Verdict {
  score = [1, 2, 3, 3, works, works + 1][rng.below(6)]
  Verdict { choice: rng.below(9), score, working: if score < works { 0 } else { 1 + rng.below(3) } }
}

// Cycles are only merged if they end together, so there are few ends to choose from.
fn any_counts(edit rng: Rng) -> Range {
  high = [lowest + 3, 200, highest][rng.below(3)]
  Range { low: lowest + rng.below([2, high - lowest + 1][rng.below(2)]), high }
}

// Returns the best of the verdicts, with all of their working choices.
fn plain_sum(verdicts: [Verdict]) -> Verdict {
  best = verdicts.max_by(verdict => (verdict.score, -verdict.choice)) else return Verdict {}
  Verdict { ..best, working: verdicts.sum(verdict => verdict.working) }
}

test "a count's verdict is the sum of all that it was given, however they're kept" (seed: u32) {
  var rng = random.new(seed), parts = List.filled(2, Verdicts(lowest))
  var given = List.filled(highest + 1, List<Verdict>())
  for _ in 0..rng.below(12) {
    edit part = parts[rng.below(2)]
    counts = any_counts(edit rng)
    var verdicts = List<Verdict>()
    period = [1, 3, 7, 0, 5000 + rng.below(3)][rng.below(5)]
    for _ in 0..if period == 0 { highest + 1 } else { period } {
      verdicts.push(any_verdict(edit rng))
    }

    for count in counts.low..=counts.high { given[count].push(verdicts[count % verdicts.size]) }
    if period == 0 {
      part.add_singles(counts, at => verdicts[counts.low + at])
    } else {
      part.add_cycle(Cycle { counts, verdicts })
    }
  }

  var all = copy parts[0]
  all.add_all(copy parts[1])
  for counts in [Range { low: lowest, high: highest }, any_counts(edit rng)] {
    expect all.list(counts) == given[counts.low..counts.high + 1].map(each => plain_sum(each))
  }

  span = all.span_where(verdict => verdict.score >= works)
  for count in lowest..=highest {
    if plain_sum(given[count]).working == 0 { continue }
    expect span is some(found) and found.low <= count <= found.high
  }
}

test "a cycle is spread over the one count that it improves on" {
  weak = each(lowest, lowest + 1, lowest + 2)
  counts = Range { low: lowest, high: lowest + 2 }
  var found = Verdicts(lowest)
  found.add_singles(counts, at => Verdict { score: if lowest + at == weak { 1 } else { 3 } })
  found.add_cycle(Cycle {
    counts,
    verdicts: List.filled(max_held_in_cycles + 1, Verdict { score: 2 }),
  })

  expect found.list(counts)[weak - lowest].score == 2
}

test "a cycle's working choices are counted, even if none is the best" {
  counts = Range.single(lowest)
  var found = Verdicts(lowest)
  found.add_singles(counts, _ => Verdict { score: works + 1, working: 1 })
  verdicts = List.filled(max_held_in_cycles + 1, Verdict { score: works, working: 2 })
  found.add_cycle(Cycle { counts, verdicts })
  expect found.list(counts) == [Verdict { score: works + 1, working: 3 }]
}
