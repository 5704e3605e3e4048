import ./by_hand
import ./pattern_file

test "a count is confirmed with more families than there's room to keep" {
  pattern = pattern_file.parse(
    "cast on 1\nsection edge 1..300\nsection body 1..2\nrepeat body times\nrow k edge, *k2*, yo\nend"
  )
  var checker = Checker(pattern)
  for choice in 0..2 * pattern.choices() {
    lengths = pattern.lengths_of(choice % pattern.choices())
    score = by_hand.knit(pattern, lengths, 290).failing_row else works
    match checker.confirm(lengths, 290, score) {
      :works(is_symmetrical) => expect score == works and not is_symmetrical
      :fails_with(failure) => expect failure.row == score
    }

    expect checker.plans.size <= max_plans
  }
}
