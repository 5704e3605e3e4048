// A whole pattern: its rows, and the counts and section lengths that the designer left open.
import ./model { all_rows }
import ./row { Amount, Count, Row }
import ./swatch { Swatch }

// Both ends are included.
pub data Range { low: Count, high: Count } where low <= high

pub data Section { name: Text, lengths: Range }

// `line` is where the row stands in the pattern's file.
pub type Step = row(line: Int, Row) | repeat(List<Step>, Amount)

pub data Pattern { swatch: Swatch?, cast_on: Range, sections: List<Section>, steps: List<Step> }

pub Range is Shown {
  fn text(self) -> Text {
    if @low == @high { "{@low}" } else { "{@low}..{@high}" }
  }
}

pub Range is FromText {
  misfit = "has to be a number or a range such as 90..110, from 0 to 1000000"

  fn read(text: Str) -> Range? {
    (first, rest) = text.cut_text("..")
    low = try Count.of(try first.parse_digits(10))
    high = try Count.of(try (rest else first).parse_digits(10))
    if low <= high { Range { low, high } } else { none }
  }
}

pub fn Range.single(count: Count) -> Range { Range { low: count, high: count } }

pub fn Range.size(self) -> Int { @high - @low + 1 }

// Returns the last of the lower half.
pub inline fn Range.middle(self) -> Count { (@low + @high) / 2 }

// Each of the sections has a length that's within its range.
pub spec fn is_choice(lengths: [Count], sections: [Section]) -> Bool {
  lengths.size == sections.size
    and every i, section in sections { section.lengths.low <= lengths[i] <= section.lengths.high }
}

pub spec fn Pattern.always_has_rows(self) -> Bool {
  every lengths: List<Count> {
    if is_choice(lengths, @sections) { all_rows(@steps, lengths).size > 0 }
  }
}

// Returns how many rows are knitted, or none if that's more than `max_count`.
pub fn row_count(steps: [Step], lengths: [Count]) -> Count? {
  claim if result is some(rows) { rows == all_rows(steps, lengths).size }

  var total: Count = 0
  for step in steps {
    proof if step is :repeat(body, amount) {
      model.repeated_size(all_rows(body, lengths), model.number(amount, lengths))
    }

    rows = match step {
      :row(_, _) => 1
      :repeat(body, amount) => (try row_count(body, lengths)) * amount.given(lengths)
    }

    total = try Count.of(total + rows)
  }

  total
}

// Returns how many ways there are to choose the section lengths, or none if an Int can't hold that.
pub fn choice_count(sections: [Section]) -> Int? {
  var product = 1
  for section in sections { product = try product.checked_mul(section.lengths.size()) }
  product
}

pub fn Pattern.choices(self) -> Int {
  choice_count(@sections) else panic("the choices are counted as a pattern is read")
}

// Choices are numbered from 0, with the last section changing fastest.
pub fn Pattern.lengths_of(self, choice: Int) -> List<Count> {
  require choice >= 0

  var lengths = List<Count>(), rest = choice
  for section in reverse @sections {
    lengths.push(section.lengths.low + rest % section.lengths.size())
    rest /= section.lengths.size()
  }

  lengths.reverse()
  lengths
}

// Writes a cast-on with its choice of lengths, as in `95 with edge=3 gap=4`.
pub inline fn add_choice(edit text: Text, cast_on: Count, sections: [Section], lengths: [Count]) {
  text.add_int(cast_on)
  for index, section in sections {
    if index == 0 { text.add(" with") }
    text.add(" {section.name}={lengths[index]}")
  }
}
