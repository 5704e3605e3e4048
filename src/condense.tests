import ./pattern_file
import ./plan
import ./random_pattern

test "lace is added up, and shaping stays where it is" {
  pattern =
    pattern_file.parse("cast on 1\nsection gap 1..2\nrow k2, sl, yo, *k2tog, k gap, yo, k3*")
  expect steps(pattern.steps) == [
    :row(3, :across(Span {
      head: [:stitch(Tally { uses: 3, makes: 3, loops: 2 }), :stitch(Tally { makes: 1, loops: 1 })],
      repeat: [
        :stitch(Tally { uses: 5, makes: 5, loops: 5 }),
        :group([:stitch(Tally { uses: 1, makes: 1, loops: 1 })], :section(0)),
      ],
    })),
  ]
}

test "a condensed pattern has the same plan" (seed: u32) {
  text = random_pattern.text(seed)
  trace(text)
  written = pattern_file.parse(text)
  condensed = for_search(written)
  for choice in 0..6 {
    lengths = written.lengths_of(choice)
    expect plan.plan(condensed, lengths) == plan.plan(written, lengths)
  }
}
