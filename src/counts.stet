// Finds how each starting count fares, over every choice of section lengths.
import parallel
import ./families { Families, Family }
import ./outcomes { works }
import ./pattern { Pattern, Range }

// A count's best choice is a symmetrical one, or else one that works, or else the one that gets
// furthest. Of equals, it's the first. `working` is how many choices work.
pub data Verdict { choice: Int = 0, score: Int = 0, working: Int = 0 }

// Each part of the search has its own list of verdicts, so more parts take more memory.
const parts = 8

// More counts than this aren't walked together, to keep their lanes in the cache.
const batch_size = 16_384

// Returns a verdict for each count, in order.
pub fn judge(pattern: Pattern, counts: Range) -> List<Verdict> {
  all = Families.of(pattern)
  parallel.fold(
    all.size,
    parts,
    List.filled(counts.size(), Verdict {}),
    (edit verdicts, number) => add_family(edit verdicts, all.get(pattern, number), counts),
    (edit verdicts, take later) => {
      for index, verdict in later { verdicts[index].add(verdict) }
    },
  )
}

fn add_family(edit verdicts: [Verdict], family: Family, counts: Range) {
  for low in counts.low..=counts.high by batch_size {
    batch = Range { low, high: min(low + batch_size - 1, counts.high) }
    for index, outcome in outcomes.of_counts(family.legs, family.dials, batch) {
      verdicts[low - counts.low + index].add(Verdict {
        choice: family.first_choice + outcome.choice(),
        score: outcome.score(),
        working: outcome.working,
      })
    }
  }
}

inline fn Verdict.add(edit self, other: Verdict) {
  @working += other.working
  if other.score > @score or (other.score == @score and other.choice < @choice) {
    (@choice, @score) = (other.choice, other.score)
  }
}

// Returns the row on which even the best choice fails, or none if a choice works.
pub fn Verdict.failing_row(self) -> Int? {
  if @score < works { @score } else { none }
}
