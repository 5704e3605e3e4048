import random
import tasks
import ./by_hand
import ./random_pattern
import ./row

const sample = """
  # Every kind of statement.
  cast on 11..41
  section edge 2..3
  section kõrgus 4..6  # Names needn't be ASCII.
  stitch star uses 3 makes 9

  border k edge
  repeat kõrgus times
    row *star*, center [k1], *[k2tog] 2 times, yo*
    repeat 2 times
      row *p1*
    end
  end
  border none
  row *bo*
  swatch 20 stitches x 28 rows = 10x10.5 cm, 5.6 m
  """

fn fault_in(text: Str) -> Text {
  _ = parse(text) catch e { return "{e.line else 0}: {e.message}" }
  "none"
}

test "a pattern is read" {
  parsed = parse(sample)
  gauge = Gauge { stitches: 20, rows: 28, width: 10.0, length: 10.5 }
  expect parsed.swatch == Swatch { gauge, yarn: 5.6 }
  expect parsed.cast_on == Range { low: 11, high: 41 }
  expect parsed.sections.map(section => section.name) == ["edge", "kõrgus"]
  expect row_count(parsed.steps, [2, 5]) == 16
  expect parsed.steps.last()
    == :row(15, :across(Span { repeat: [:stitch(Tally { uses: 1, loops: 1 }, :standard(:bo))] }))
  expect parse("\u{feff}" + sample.replace("\n", "\r\n")) == parsed
}

test "a border is added to the rows that follow it" {
  expect parse("cast on 9\nborder sl, k2\nrow *p*").steps
    == parse("cast on 9\n\nrow sl, k2, *p*, k2, k").steps
}

test "a stitch of the designer's own takes a loop for each that it makes, unless it says" {
  (written, loops) =
    each(("makes 5", 5), ("makes 5 loops 12", 12), ("makes 1 loops 0", 0), ("makes 0", 1))
  [:row(_, :across(span))] =
    parse("cast on 3\nstitch own uses 3 {written}\nrow own").steps else panic("it's one row")
  expect row.tally(span.head, [])?.loops == loops
}

test "every choice of lengths has a number" {
  parsed = parse(sample)
  expect choice_count(parsed.sections) == 6
  expect List.filled_by(6, choice => parsed.lengths_of(choice))
    == [[2, 4], [2, 5], [2, 6], [3, 4], [3, 5], [3, 6]]
}

test "a mistake is reported with its line" {
  expect fault_in("cast on 5\nrow k2 k3") == "2: expected the end of the line, but found 'k3'"
  expect fault_in("cast on 9..5") == "1: the range 9..5 runs backward"
  expect fault_in("cast on 5\ncast on 6") == "2: the pattern has already cast on"
  expect fault_in(sample + "\nswatch") == "17: the pattern already has a swatch"
  expect fault_in("section k2 1..3") == "1: the name 'k2' is taken"
  expect fault_in("section 1..3") == "1: expected a name, but found '1..3'"
  expect fault_in("stitch air uses 0 makes 0") == "1: a stitch has to use or make something"
  expect fault_in("section gap 0..2\nrow *yo, k gap*")
    == "2: a *…* repeat has to use a stitch, even with the shortest sections"
  expect fault_in("end") == "1: this 'end' has no 'repeat'"
  expect fault_in("cast on 5\nrepeat 2 times\nrow k5") == "2: this 'repeat' has no 'end'"
  expect fault_in("row k5") == "0: it needs a line such as 'cast on 41..401'"
  expect fault_in("cast on 5") == "0: it has no rows"
}

test "a pattern is accepted just when every choice of lengths knits a row" (seed: u32) {
  text = random_pattern.optional_rows(seed)
  trace(text)

  // With one more row, any of these patterns can be read and knitted.
  longer = parse(text + "row *k1*")
  rows = List.filled_by(
    longer.choices(),
    choice => by_hand.knit(longer, longer.lengths_of(choice), 1).counts.size - 1,
  )

  if rows.all(count => count == 0) {
    expect fault_in(text) == "0: it has no rows"
  } else if rows.has(0) {
    expect fault_in(text).starts_with("0: it can have no rows.")
  } else {
    expect fault_in(text) == "none"
  }
}

test "a swatch that measures nothing is refused" {
  expect fault_in("swatch 0 stitches x 1 rows") == "1: a swatch needs stitches and rows"
  expect fault_in("swatch 1 stitches x 1 rows = 0 x 1 cm")
    == "1: expected centimeters from 0.1 to 1000000, with at most one decimal, but found '0 x 1 cm'"
  expect fault_in("swatch 1 stitches x 1 rows = 1 x 1 cm, 0.001 m")
    == "1: expected meters from 0.01 to 1000000, with at most two decimals, but found '0.001 m'"
}

test "a pattern that's too large is refused" {
  expect fault_in("cast on 1000001")
    == "1: expected a number from 0 to 1,000,000, but found '1000001'"
  expect fault_in("section a 1..1000\nrow [k a] a times, k1")
    == "2: the row can have more than 1,000,000 stitches"
  expect fault_in("cast on 1\nrow {each("k", "sl")}999994, nupp")
    == "2: the row can take more than 1,000,000 loops of yarn"
  expect fault_in("cast on 1\nrow k\nrepeat 1000000 times\nrow k\nend")
    == "0: it can have more than 1,000,000 rows"
  expect fault_in(
    "cast on 1\nrow k\n" + ["a", "b", "c", "d"].map(name => "section {name} 0..1000000\n").join("")
  ) == "0: its sections have too many choices to count"
  expect fault_in("row " + "[".repeat(101)) == "1: the brackets are nested too deeply"
  expect fault_in("repeat 1 times\n".repeat(101)) == "101: the repeats are nested too deeply"
}

test "a large row is refused just when a total is too large, and for that total" (seed: u32) {
  var rng = random.new(seed), parts = List<Text>(), uses = 0, makes = 0, loops = 0
  stitches = [("k", 1, 1, 1), ("yo", 0, 1, 1), ("bo", 1, 0, 1), ("cdd", 3, 1, 1), ("nupp", 1, 1, 7)]
  for _ in 0..3 {
    (name, used, made, looped) = stitches[rng.below(stitches.size)]
    times = 1 + rng.below(600)
    parts.push("[[{name}] a times] {times} times")
    uses += 1000 * times * used
    makes += 1000 * times * made
    loops += 1000 * times * looped
  }

  middle = each(parts[1], "center [{parts[1]}]", "*k, {parts[1]}*")
  if middle.starts_with("*") { (uses, makes, loops) = (uses + 1, makes + 1, loops + 1) }
  text = "cast on 1\nsection a 1..1000\nrow {parts[0]}, {middle}, {parts[2]}"
  trace(text)
  if max(uses, makes) > 1_000_000 {
    expect fault_in(text) == "3: the row can have more than 1,000,000 stitches"
  } else if loops > 1_000_000 {
    expect fault_in(text) == "3: the row can take more than 1,000,000 loops of yarn"
  } else {
    expect fault_in(text) == "none"
  }
}

test "a damaged pattern is read or refused, without a panic or a hang" (
  position: u16,
  new_byte: u8?,
) {
  var bytes = copy sample.bytes
  index = Int(position) % bytes.size
  if new_byte is some(byte) { bytes[index] = byte } else { bytes.truncate(index) }
  _ = tasks.isolated(
    limits: tasks.Limits { cpu: :total(1s) },
    () => fault_in(bytes.utf8_lossy()).size,
  )
}
