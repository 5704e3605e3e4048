import ./pattern_file

test "only a section that counts outermost repeats is open" {
  pattern = pattern_file.parse("""
    cast on 1
    section hem 1..2
    section gap 3..5
    section inner 1..2
    section unused 0..1
    repeat hem times
      repeat inner times
        row center [k gap]
      end
    end
    """)

  found = Families.of(pattern)
  expect found.is_open == [true, false, false, true]
  expect List.filled_by(found.size, number => found.get(number).first_choice) == [0, 2, 4, 6, 8, 10]
  expect found.get(3).dials.map(dial => "{dial.lengths}") == ["1..2", "4", "2", "0..1"]
}

test "a dial has the rows of every repeat that its section counts" {
  hem = "repeat hem times\nrow *k1*\nrow *p1*\nend\n"
  pattern = pattern_file.parse(
    "cast on 1\nsection hem 1..2\nsection gap 3..5\n{hem}row k gap\n{hem}repeat 3 times\nrow k\nend"
  )
  expect Families.of(pattern).get(0).dials.map(dial => dial.rows) == [4, 0]
}

test "a family's choices stay close together" {
  pattern = pattern_file.parse(
    "cast on 1\nsection a 1..3\nsection b 1..1000000\nsection c 1..1000000\nrow k"
  )
  expect Families.of(pattern).is_open == [false, true, true]
}
