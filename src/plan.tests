import ./pattern_file

fn plan_of(rows: Str, gap: Count = 2) -> List<Stage> {
  plan(pattern_file.parse("cast on 1\nsection gap 0..9\n{rows}"), [gap])
}

fn shaping_in(written: Str) -> Shaping {
  [:row(_, :across(_, shaping))] =
    plan_of("row {written}") else panic("it's one row with no center")
  shaping
}

test "a row becomes its fixed stitches and its repeat" {
  [:row(3, :centered(first, motif, second))] = plan_of(
    "row k gap, *ssk, k gap*, yo, center [cdd], k1",
    4,
  ) else panic("it's one row with a center")
  expect first == Stretch {
    fixed: Tally { uses: 4, makes: 5, loops: 5 },
    repeat: Tally { uses: 6, makes: 5, loops: 5 },
  }

  expect motif == Tally { uses: 3, makes: 1, loops: 1 }
  expect second == Stretch { fixed: Tally { uses: 1, makes: 1, loops: 1 }, repeat: none }
}

test "shaping is found where it stands" {
  expect shaping_in("k gap, yo3, *k1, k2tog*, [kfb, k1] 5 times") == Shaping {
    head: [Run { first: 4, spacing: 1, times: 1, gain: 3 }],
    repeat: [Run { first: 8, spacing: 6, times: 1, gain: -1 }],
    tail: [Run { first: 5, spacing: 4, times: 5, gain: 1 }],
  }
}

test "a repeat that keeps its count isn't shaping" {
  expect shaping_in("[yo, ssk] 3 times, *k2tog, k gap, yo*")
    == Shaping { head: [], repeat: [], tail: [] }
}

test "a block that knits nothing is left out" {
  rows = "repeat 1000000 times\nrepeat gap times\nend\nend\nrepeat gap times\nrow k\nend"
  expect plan_of(rows, 0) == []
  expect plan_of(rows, 7) is [:repeat([:row(8, _)], 7)]
}
