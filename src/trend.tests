import ./knitting
import ./pattern_file
import ./random_pattern

fn trend_of(rows: Str) -> Trend? {
  plan.legs(pattern_file.parse("cast on 1\n{rows}"), [])[0].pass.trend
}

test "lace that changes its count and changes it back keeps its scale" {
  lace =
    trend_of("row k1, *k2, yo*, yo\nrow k1, *k2tog, k1*, k1\nrow *k5*") else panic("it has one")
  expect lace.keeps_scale()
  expect (lace.steady_gain(), lace.period, lace.side_period) == (some(1), 10, 4)
  expect lace.growth.peak.ratio == Ratio { makes: 3, uses: 2 }
}

test "sides that grow at different rates have no trend" {
  expect trend_of("row *kfb*, center [], *k1*") is none
}

// Returns the failing row, or else 0 and whether the shawl is symmetrical.
fn fate(pass: plan.Pass, cast_on: Count) -> (Int, Bool) {
  knitted = knitting.knit(pass.stages, cast_on) catch failure { return (failure.row, false) }
  (0, knitted.is_symmetrical())
}

test "a trend agrees with knitting" (seed: u32, is_shawl: Bool) {
  text = if is_shawl { random_pattern.shawl(seed) } else { random_pattern.text(seed) }
  trace(text)
  pattern = pattern_file.parse(text)
  for leg in plan.legs(pattern, pattern.lengths_of(seed % pattern.choices())) {
    trend = leg.pass.trend else continue
    (least, stitches, peak) = (trend.room, trend.growth.stitches, trend.growth.peak)
    period = both(trend.period, trend.side_period)
    for cast_on in least..least + 12 {
      if cast_on + period > trend.growth.most_stitches() { break }
      expect fate(leg.pass, cast_on) == fate(leg.pass, cast_on + period)

      knitted = knitting.knit(leg.pass.stages, cast_on) catch _ { continue }
      made = knitted.rows[leg.pass.rows - 1].made.stitches
      gain = stitches.ratio.uses * made - stitches.ratio.makes * cast_on
      expect stitches.least == gain and gain == stitches.most
      expect peak.least
        <= peak.ratio.uses * knitted.widest() - peak.ratio.makes * cast_on
        <= peak.most
    }
  }
}
