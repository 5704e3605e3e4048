import ./families { Families }
import ./pattern_file

fn whole_scope() -> Scope {
  pattern = pattern_file.parse("""
    cast on 1
    section rise 1..9
    section body 2..6
    repeat rise times
      row yo, *k1*, yo
    end
    repeat body times
      row *k1*
      row *p1*
      row *k1*
    end
    """)

  var scope = Scope()
  scope.cover(Families.of(pattern).get(0))
  scope
}

test "a section can be held to some of its lengths, and put back" {
  var scope = whole_scope()
  expect scope.widest_open_section() == 1

  before = scope.hold(1, Range { low: 4, high: 5 })
  expect (scope.first_choice, scope.rows) == (2, Window { low: 13, high: 24 })
  expect scope.widest_open_section() == 0

  _ = scope.hold(1, before)
  expect scope == whole_scope()
}

test "the longer half of a section comes first only if it widens the shawl" {
  expect whole_scope().halves(0) == (Range { low: 6, high: 9 }, Range { low: 1, high: 5 })
  expect whole_scope().halves(1) == (Range { low: 2, high: 4 }, Range { low: 5, high: 6 })
}
