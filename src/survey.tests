import ./families { Families }
import ./one_by_one
import ./pattern { Pattern }
import ./pattern_file
import ./random_pattern

fn plain_survey(pattern: Pattern, shawls: Shawls, wanted: Count) -> List<Nearest> {
  var rows = List.filled(shawls.counts.size(), List<Int>())
  for shawl in one_by_one.shawls(pattern, shawls.counts) {
    is_wanted = shawls.widths.low <= shawl.widest <= shawls.widths.high
    if is_wanted and shawl.is_symmetrical == shawls.is_symmetrical {
      rows[shawl.cast_on - shawls.counts.low].push(shawl.rows)
    }
  }

  List
    .filled_by(rows.size, index => Nearest {
      cast_on: shawls.counts.low + index,
      shorter: rows[index].filter(count => count < wanted).max(),
      longer: rows[index].filter(count => count >= wanted).min(),
    })
    .filter(each => not rows[each.cast_on - shawls.counts.low].is_empty())
}

// Returns the survey of a pattern that has one family, and what it should have found.
fn both_ways(
  text: Str,
  widths: Window,
  is_symmetrical: Bool,
  wanted: Count,
) -> (Survey, List<Nearest>) {
  pattern = pattern_file.parse(text)
  family = Families.of(pattern).get(0)
  shawls = Shawls { dials: family.dials, counts: pattern.cast_on, widths, is_symmetrical }
  var surveyor = Surveyor { allowance: 1 << 40 }
  (surveyor.survey(family.legs, shawls, wanted, max_count), plain_survey(pattern, shawls, wanted))
}

test "a survey finds the rows that knitting every choice does" (seed: u32, width: u8, wanted: u8) {
  widths = Window { low: width % 30, high: width % 30 + seed % 4 }
  text = random_pattern.lopsided(seed)
  trace(text)
  (found, plain) = both_ways(text, widths, seed / 4 % 4 == 0, wanted % 50)
  expect found == Survey { counts: plain }
}

test "a section that counts two repeats is loose, unless one of them is idle" {
  (again, is_loose) = each(("row *k1*\nrow *p1*\nrow *k1*", false), ("row ssk, *k1*, k2tog", true))
  (grow, other) = ("repeat a times\nrow yo, *k1*, yo\nend\n", "repeat a times\n{again}\nend\n")
  text = "cast on 12..20\nsection a 1..5\n" + each(grow + other, other + grow)
  (found, plain) = both_ways(text, Window { low: 20, high: 23 }, true, 9)
  if is_loose {
    expect found.loose == 0
    expect plain.all(real => found.counts.any(each => each.cast_on == real.cast_on))
  } else {
    expect found == Survey { counts: plain }
  }
}

test "a survey stops when it runs out of effort or memory" {
  pattern =
    pattern_file.parse("cast on 1\nsection a 1..90000\nrepeat a times\nrow yo, *k1*, yo\nend")
  family = Families.of(pattern).get(0)
  widths = Window { low: 0, high: max_count }
  shawls = Shawls { dials: family.dials, counts: pattern.cast_on, widths, is_symmetrical: true }
  var short = Surveyor { allowance: 1000 }, long = Surveyor { allowance: 1 << 40 }
  expect short.survey(family.legs, shawls, 50, max_count) fails :out_of_effort
  expect long.survey(family.legs, shawls, 50, max_count) fails :out_of_memory
  expect long.survey(family.legs, shawls, 50, 60).counts
    == [Nearest { cast_on: 1, shorter: 49, longer: 50 }]
}
