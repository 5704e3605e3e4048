// Finds how each starting count fares, over every choice of section lengths.
import parallel
import ./pattern { Pattern, Range }
import ./plan
import ./sweep { Sweep }
import ./row

// A count's best choice is a symmetrical one, or else one that works, or else the one that gets
// furthest. Of equals, it's the first. `working` is how many choices work.
pub data Verdict { choice: Int = 0, score: Score = 0, working: Int = 0 }

// A failure scores its row's number, and these are above any row.
type Score = u32
const works: Score = row.max_count + 1
const symmetrical: Score = works + 1

// Each part of the search has its own list of verdicts, so more parts take more memory.
const parts = 8

// Returns a verdict for each count, in order.
pub fn judge(pattern: Pattern, counts: Range) -> List<Verdict> {
  parallel.fold(
    pattern.choices(),
    parts,
    List.filled(counts.size(), Verdict {}),
    (edit verdicts, choice) => {
      lengths = pattern.lengths_of(choice)
      swept = sweep.sweep(plan.legs(pattern, lengths), lengths, counts)
      add_sweep(edit verdicts, swept, choice, counts.low)
    },
    (edit verdicts, take later) => {
      for index, verdict in later { verdicts[index].add(verdict) }
    },
  )
}

fn add_sweep(edit verdicts: [Verdict], swept: Sweep, choice: Int, lowest: Int) {
  for index, failing_row in swept.failing_rows {
    verdicts[index].add(Verdict { choice, score: failing_row })
  }

  for survivor in swept.survivors {
    score = if survivor.is_symmetrical { symmetrical } else { works }
    verdicts[survivor.cast_on - lowest].add(Verdict { choice, score, working: 1 })
  }
}

fn Verdict.add(edit self, later: Verdict) {
  @working += later.working
  if later.score > @score { (@choice, @score) = (later.choice, later.score) }
}

// Returns the row on which even the best choice fails, or none if a choice works.
pub fn Verdict.failing_row(self) -> Int? {
  if @score < works { Int(@score) } else { none }
}
