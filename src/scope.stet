// The choices of a family that src/scout.stet is looking at. It's narrowed in place, one section at
// a time, and put back afterward.
import ./families { Dial, Family }
import ./pattern { Range }
import ./reach { Window }

// The choices are those that the `dials` allow, and `rows` has the fewest and the most that they
// knit. A section `widens` the shawl if one of its repeats can add stitches.
pub type Scope {
  pub readonly dials: List<Dial> = [],
  pub readonly first_choice: Int = 0,
  pub readonly rows: Window = Window.empty(),
  widens: List<Bool> = [],
}

pub fn Scope.new() -> Scope { Scope {} }

// Takes in all of a family's choices. There can be many thousands of families, so the lists are
// reused.
pub inline fn Scope.cover(edit self, family: Family) {
  (@first_choice, @rows) = (family.first_choice, families.rows_of(family.legs, family.dials))
  @dials.clear()
  @dials.extend(family.dials)

  @widens.clear()
  @widens.grow_to(@dials.size, false)
  for leg in family.legs {
    :section(index) = leg.times else continue
    if leg.pass.trend is some(trend) and trend.growth.stitches.most > 0 { @widens[index] = true }
  }
}

// Holds a section to these lengths, and returns those that it had.
pub inline fn Scope.hold(edit self, section: Size, lengths: Range) -> Range {
  edit dial = @dials[section]
  before = replace(edit dial.lengths, lengths)
  @first_choice += (lengths.low - before.low) * dial.weight
  @rows.low += (lengths.low - before.low) * dial.rows
  @rows.high += (lengths.high - before.high) * dial.rows
  before
}

// Returns the open section whose lengths differ by the most rows, or none if all are chosen.
pub inline fn Scope.widest_open_section(self) -> Size? {
  var widest: Size? = none, most_rows = -1
  for index, dial in @dials {
    turns = dial.lengths.size() - 1
    if turns > 0 and turns * dial.rows > most_rows {
      (widest, most_rows) = (index, turns * dial.rows)
    }
  }

  widest
}

// Returns the halves of an open section's lengths, in the order to search them. Ties go to the
// smallest count, so finding that first leaves fewer to be tried.
pub inline fn Scope.halves(self, section: Size) -> (Range, Range) {
  lengths = @dials[section].lengths
  shorter = Range { ..lengths, high: lengths.middle() }
  longer = Range { ..lengths, low: lengths.middle() + 1 }
  if @widens[section] { (longer, shorter) } else { (shorter, longer) }
}
