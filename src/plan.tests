import ./pattern_file

fn plan_of(rows: Str, gap: Count = 2) -> List<Stage> {
  plan(pattern_file.parse("cast on 1\nsection gap 0..9\n{rows}"), [gap])
}

fn shaping_in(written: Str) -> Shaping {
  [:row(PlannedRow { shape: :across(_, shaping), .. })] =
    plan_of("row {written}") else panic("it's one row with no center")
  shaping
}

test "a row becomes its fixed stitches and its repeat" {
  [:row(PlannedRow { line: 3, shape: :centered(first, motif, second), .. })] = plan_of(
    "row k gap, *ssk, k gap*, yo, center [cdd], k1",
    4,
  ) else panic("it's one row with a center")
  expect first == Stretch {
    fixed: Tally { uses: 4, makes: 5, loops: 5 },
    repeat: Tally { uses: 6, makes: 5, loops: 5 },
  }

  expect motif == Tally { uses: 3, makes: 1, loops: 1 }
  expect second == Stretch { fixed: Tally { uses: 1, makes: 1, loops: 1 }, repeat: none }
}

test "shaping is found where it stands" {
  expect shaping_in("k gap, yo3, *k1, k2tog*, [kfb, k1] 5 times") == Shaping {
    lead: Tally { uses: 2, makes: 5, loops: 5 },
    head: [Run { first: 4, spacing: 1, times: 1, gain: 3 }],
    repeat: [Run { first: 8, spacing: 6, times: 1, gain: -1 }],
    tail: [Run { first: 5, spacing: 4, times: 5, gain: 1 }],
  }
}

test "a repeat that keeps its count isn't shaping" {
  expect shaping_in("[yo, ssk] 3 times, *k2tog, k gap, yo*")
    == Shaping { lead: Tally { uses: 6, makes: 6, loops: 6 }, head: [], repeat: [], tail: [] }
}

test "a block that knits nothing is left out" {
  rows = "repeat 1000000 times\nrepeat gap times\nend\nend\nrepeat gap times\nrow k\nend\nrow k"
  expect plan_of(rows, 0) is [:row(PlannedRow { line: 10, .. })]
  expect plan_of(rows, 7) is [
    :repeat(Pass { stages: [:row(PlannedRow { line: 8, .. })], .. }, 7),
    :row(PlannedRow { line: 10, .. }),
  ]
}

test "each outermost repeat is a leg, and so are the rows between them" {
  rows = "row k\nrow k\nrepeat gap times\nrow center []\nend\nrepeat 3 times\nend\nrow k"
  found = legs(pattern_file.parse("cast on 1\nsection gap 0..9\n{rows}"), [0])
  expect found.map(leg => (Int(leg.pass.rows), leg.times, leg.pass.needs_center))
    == [(2, :exactly(1), true), (1, :section(0), true), (1, :exactly(1), false)]
}
