// Knits each count with each choice in turn, for the searches to be compared with. It uses the
// proved integer code, since knitting by hand would take too long. It mustn't use the lanes or any
// part of a search, or one slip could change both answers.
import ./knitting
import ./pattern { Pattern, Range }
import ./plan { Stage }
import ./row { Count }

pub data Shawl { cast_on: Count, choice: Int, widest: Count, rows: Count, is_symmetrical: Bool }

pub type Fate = works(Shawl) | fails_on(row: Int)

// Returns a list for each count, in order, of how it fares with each choice.
pub fn fates(pattern: Pattern, counts: Range) -> List<List<Fate>> {
  var by_count = List.filled(counts.size(), List<Fate>())
  for choice in 0..pattern.choices() {
    stages = plan.plan(pattern, pattern.lengths_of(choice))
    for index, edit found in by_count { found.push(fate_of(stages, counts.low + index, choice)) }
  }

  by_count
}

// Returns the shawls that work, by count and then by choice.
pub fn shawls(pattern: Pattern, counts: Range) -> List<Shawl> {
  fates(pattern, counts)
    .flat_map(found => found.filter_map(fate => if fate is :works(shawl) { shawl } else { none }))
}

fn fate_of(stages: [Stage], cast_on: Count, choice: Int) -> Fate {
  knitted = knitting.knit(stages, cast_on) catch failure { return :fails_on(failure.row) }
  :works(Shawl {
    cast_on,
    choice,
    widest: knitted.widest(),
    rows: knitted.rows.size,
    is_symmetrical: knitted.is_symmetrical(),
  })
}
