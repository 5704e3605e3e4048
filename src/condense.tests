import ./pattern_file
import ./plan
import ./random_pattern

test "lace is added up, and shaping stays where it is" {
  pattern =
    pattern_file.parse("cast on 1\nsection gap 1..2\nrow k2, sl, yo, *k2tog, k gap, yo, k3*")
  expect steps(pattern.steps) == [
    :row(3, :across(Span {
      head: [
        :stitch(Tally { uses: 3, makes: 3, loops: 3 }, :unnamed),
        :stitch(Tally { makes: 1, loops: 1 }, :standard(:yo)),
      ],
      repeat: [
        :stitch(Tally { uses: 5, makes: 5, loops: 5 }, :unnamed),
        :group([:stitch(Tally { uses: 1, makes: 1, loops: 1 }, :unnamed)], :section(0)),
      ],
    })),
  ]
}

// Stages have no `==`, because of what they keep for the proofs.
fn expect_same(stages: [plan.Stage], others: [plan.Stage]) {
  expect stages.size == others.size
  for index, stage in stages {
    match (stage, others[index]) {
      (:row(one), :row(other)) => expect (one.line, one.shape) == (other.line, other.shape)
      (:repeat(one, times), :repeat(other, other_times)) => {
        expect (times, one.rows, one.needs_center) == (other_times, other.rows, other.needs_center)
        expect one.trend == other.trend
        expect_same(one.stages, other.stages)
      }
      else => panic("one is a row, and the other a repeat")
    }
  }
}

test "a condensed pattern has the same plan" (seed: u32) {
  text = random_pattern.text(seed)
  trace(text)
  written = pattern_file.parse(text)
  condensed = for_search(written)
  for choice in 0..written.choices() {
    lengths = written.lengths_of(choice)
    expect_same(plan.plan(condensed, lengths), plan.plan(written, lengths))
  }
}
