// The patterns in patterns/ are compared with the plain version.
import ./by_hand
import ./one_choice
import ./pattern { Range }
import ./pattern_file
import ./plan
import ./row

const haapsalu: [u8] = embed "../patterns/haapsalu.lace"
const crescent: [u8] = embed "../patterns/crescent.lace"

// Returns the counts that work.
fn compare(file: [u8], lengths: [row.Count], counts: Range) -> List<Int> {
  parsed = pattern_file.parse(file.utf8_lossy())
  swept = one_choice.sweep(plan.legs(parsed, lengths), lengths, counts)
  for index, failing_row in swept.failing_rows {
    expect (by_hand.knit(parsed, lengths, counts.low + index).failing_row else 0) == failing_row
  }

  swept.survivors.map(lane => Int(lane.cast_on))
}

test "the rectangle takes whole pairs of diamonds" {
  expect compare(haapsalu, [3, 4, 20], Range { low: 41, high: 100 }) == [43, 69, 95]
}

test "the crescent has to suit both its bands and its scallops" {
  expect compare(crescent, [2, 12, 2], Range { low: 9, high: 80 }) == [21, 69]
}
