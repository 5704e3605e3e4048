import ./families { Families }
import ./knitting
import ./pattern_file
import ./random_pattern

test "a shawl that grows has to start narrower" {
  pattern = pattern_file.parse(
    "cast on 1\nsection rise 5..20\nrepeat rise times\nrow yo, *k1*, yo\nend\nrow *k2, yo*"
  )
  family = Families.of(pattern).get(0)
  expect counts_for(
    family.legs,
    family.dials,
    Window { low: 150, high: 153 },
    Range { low: 0, high: 999 },
  ) == Window { low: 60, high: 92 }
}

test "a shawl that ends in a point has only one count" {
  pattern = pattern_file.parse("cast on 1\nrepeat 20 times\nrow ssk, *k1*, k2tog\nend\nrow cdd")
  expect counts_for(
    plan.legs(pattern, []),
    [],
    Window { low: 0, high: 999 },
    Range { low: 0, high: 999 },
  ) == Window { low: 43, high: 43 }
}

test "a count isn't lost among very steep rows" {
  steep = "repeat 1 times\nrow k{each(5, 77, 999)}, *k3, yo997*\nend\n".repeat(each(8, 200))
  pattern = pattern_file.parse("cast on 1\n{steep}")
  stages = plan.plan(pattern, [])
  for cast_on in [5, 77, 999] {
    widest = (knitting.knit(stages, cast_on) catch _ { continue }).widest()
    widths = Window { low: widest, high: widest }
    found = counts_for(plan.legs(pattern, []), [], widths, Range { low: 0, high: 2000 })
    expect found.low <= cast_on <= found.high
  }
}

test "no count that gives a width is left out" (seed: u32, is_shawl: Bool) {
  text = if is_shawl { random_pattern.shawl(seed) } else { random_pattern.text(seed) }
  trace(text)
  pattern = pattern_file.parse(text)
  choice = seed % pattern.choices()
  lengths = pattern.lengths_of(choice)
  (stages, legs) = (plan.plan(pattern, lengths), plan.legs(pattern, lengths))

  chosen: List<Dial> = lengths.map(length => Dial { lengths: Range.single(length), weight: 1 })
  any: List<Dial> = pattern.sections.map(section => Dial { lengths: section.lengths, weight: 1 })
  for cast_on in 0..=90 {
    widest = (knitting.knit(stages, cast_on) catch _ { continue }).widest()
    for dials in [chosen, any] {
      found =
        counts_for(legs, dials, Window { low: widest, high: widest }, Range { low: 0, high: 90 })
      expect found.low <= cast_on <= found.high
    }
  }
}
