import ./counts
import ./knitting
import ./pattern { Range }
import ./pattern_file
import ./random_pattern

fn failure_of(legs: [Leg], lengths: [Count], cast_on: Count) -> Failure? {
  _ = knit(legs, lengths, cast_on) catch failure { return failure }
  none
}

test "a center that's no longer needed doesn't drift off the needle" {
  pattern = pattern_file.parse(
    "cast on 1\nrow *k1*, center [], *k1*, yo4\nrepeat 90 times\nrow *k1*\nrow *p1*\nend"
  )
  legs = plan.legs(pattern, [])
  expect not knit(legs, [], 20)
  expect counts.judge(pattern, Range.single(20)).list(Range.single(20))[0].working == 1
}

test "a trial ends as knitting every row does" (seed: u32, is_shawl: Bool) {
  text = if is_shawl { random_pattern.shawl(seed) } else { random_pattern.text(seed) }
  trace(text)
  pattern = pattern_file.parse(text)
  lengths = pattern.lengths_of(seed % pattern.choices())
  (stages, legs) = (plan.plan(pattern, lengths), plan.legs(pattern, lengths))
  for start in [0, 999_920] {
    for cast_on in start..=start + 80 {
      knitted = knitting.knit(stages, cast_on) catch failure {
        expect failure_of(legs, lengths, cast_on) == failure
        continue
      }

      expect knit(legs, lengths, cast_on) == knitted.is_symmetrical()
    }
  }
}
