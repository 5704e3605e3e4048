import ./by_hand
import ./pattern_file
import ./random_pattern

test "each count gets the choice that does best by hand" (seed: u32) {
  text = random_pattern.text(seed)
  trace(text)
  pattern = pattern_file.parse(text)
  for index, verdict in judge(pattern, Range { low: 9, high: 16 }) {
    shawls =
      List.filled_by(6, choice => by_hand.knit(pattern, pattern.lengths_of(choice), 9 + index))
    best = shawls.find_where(shawl => shawl.failing_row is none and shawl.is_symmetrical)
      else shawls.find_where(shawl => shawl.failing_row is none)
      else shawls.find_max_by(shawl => shawl.failing_row else 0)
    expect best == verdict.choice
    expect verdict.failing_row() == shawls[verdict.choice].failing_row
    expect verdict.working == shawls.count(shawl => shawl.failing_row is none)
  }
}
