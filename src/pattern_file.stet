// Reads a pattern's file, which has one statement on each line.
//
// For every choice of section lengths, a pattern that's read here has a row and stays within
// `max_count`, and each of its open repeats uses a stitch. Totals only grow with the lengths, so
// it's enough to try the longest and the shortest.
import scan { Scanner }
import ./gauges { Extent, Gauge }
import ./model
import ./notation {
  Glossary, Mistake, eat_keyword, expect_keyword, expect_sign, expected, read_count,
}
import ./pattern { Pattern, Range, Section, Step, choice_count, is_choice, row_count }
import ./row { Amount, Count, Piece, Row, Span, Tally, max_count, tally }
import ./swatch { Swatch }

// `line` is none if the fault is in something that the pattern lacks or adds up to.
pub data BadPattern { line: Int?, message: Text }

const max_nesting = 100
const decimal_bytes = ascii_set("0123456789.")

// A block of rows whose `end` hasn't come yet, and the steps that came before it.
data OpenBlock { line: Int, amount: Amount, earlier: List<Step> }

type Reader {
  glossary: Glossary = Glossary.standard(),
  swatch: Swatch? = none,
  cast_on: Range? = none,
  sections: List<Section> = [],
  border: List<Piece> = [],
  blocks: List<OpenBlock> = [],
  steps: List<Step> = [],
}

pub fn parse(text: Str) -> Pattern {
  claim if succeeds { result.always_has_rows() }

  var reader = Reader {}
  for index, whole_line in text.trim_prefix("\u{feff}").lines() {
    (statement, _) = whole_line.cut('#')
    if statement.is_blank() { continue }

    var line = scan.new(statement)
    reader.read_statement(edit line, index + 1) catch e {
      message = match e {
        Mistake(mistake) => mistake.message
        TooDeep(_) => "the brackets are nested too deeply"
      }

      fail BadPattern { line: index + 1, message }
    }
  }

  reader.finish()
}

fn Reader.read_statement(edit self, edit line: Scanner, number: Int) {
  start = line
  match notation.read_word(edit line) {
    "swatch" => @read_swatch(edit line)
    "cast" => @read_cast_on(edit line)
    "section" => @read_section(edit line)
    "stitch" => @read_stitch(edit line)
    "border" => @read_border(edit line)
    "row" => @read_row(edit line, number)
    "repeat" => @open_block(notation.read_times(edit line, @glossary), number)
    "end" => @close_block()
    else => fail expected("swatch, cast on, section, stitch, border, row, repeat or end", start)
  }

  if line.skip_to_token() is not none { fail expected("the end of the line", line) }
}

// Reads `20 stitches x 28 rows = 10 x 10 cm, 5.6 m`.
fn Reader.read_swatch(edit self, edit line: Scanner) {
  if @swatch is not none { fail Mistake { message: "the pattern already has a swatch" } }

  stitches = read_count(edit line)
  expect_keyword(edit line, "stitches")
  expect_sign(edit line, "x")
  rows = read_count(edit line)
  expect_keyword(edit line, "rows")
  if stitches == 0 or rows == 0 { fail Mistake { message: "a swatch needs stitches and rows" } }

  expect_sign(edit line, "=")
  width = read_extent(edit line)
  expect_sign(edit line, "x")
  length = read_extent(edit line)
  expect_keyword(edit line, "cm")

  expect_sign(edit line, ",")
  start = line
  yarn = swatch.read_yarn(line.eat_word(decimal_bytes))
    else fail expected("meters from 0.01 to 1000000, with at most two decimals", start)
  expect_keyword(edit line, "m")
  @swatch = Swatch { gauge: Gauge { stitches, rows, width, length }, yarn }
}

fn read_extent(edit line: Scanner) -> Extent {
  start = line
  gauges.read_extent(line.eat_word(decimal_bytes))
    else fail expected("centimeters from 0.1 to 1000000, with at most one decimal", start)
}

// Reads `5..9`, or `5` alone.
fn read_range(edit line: Scanner) -> Range {
  low = read_count(edit line)
  high = if line.eat_token("..") { read_count(edit line) } else { low }
  if low > high {
    fail Mistake { message: "the range {low}..{high} runs backward" }
  }

  Range { low, high }
}

fn Reader.read_cast_on(edit self, edit line: Scanner) {
  expect_keyword(edit line, "on")
  if @cast_on is not none { fail Mistake { message: "the pattern has already cast on" } }
  @cast_on = read_range(edit line)
}

fn Reader.read_new_name(self, edit line: Scanner) -> Text {
  start = line
  name = notation.read_word(edit line)
  if name.bytes.all(byte => byte.is_digit()) { fail expected("a name", start) }

  is_keyword = name is "center" | "times" | "none"
  if is_keyword or @glossary.sections.has(name) or @glossary.piece(name) is not none {
    fail Mistake { message: "the name '{name}' is taken" }
  }

  name
}

fn Reader.read_section(edit self, edit line: Scanner) {
  name = @read_new_name(edit line)
  @sections.push(Section { name, lengths: read_range(edit line) })
  @glossary.sections.push(name)
}

// Reads `star uses 3 makes 9`, which may end with its yarn, as in `loops 12`.
fn Reader.read_stitch(edit self, edit line: Scanner) {
  name = @read_new_name(edit line)
  expect_keyword(edit line, "uses")
  uses = read_count(edit line)
  expect_keyword(edit line, "makes")
  makes = read_count(edit line)
  loops = if eat_keyword(edit line, "loops") { read_count(edit line) } else { max(makes, 1) }
  if uses == 0 and makes == 0 {
    fail Mistake { message: "a stitch has to use or make something" }
  }

  @glossary.stitches[name] = Tally { uses, makes, loops }
}

fn Reader.read_border(edit self, edit line: Scanner) {
  @border = if eat_keyword(edit line, "none") {
    []
  } else {
    notation.read_pieces(edit line, @glossary)
  }
}

fn Reader.read_row(edit self, edit line: Scanner, number: Int) {
  var written = notation.read_row(edit line, @glossary)
  written.add_border(@border)
  pieces = match written {
    :across(span) => @checked_pieces(span)
    :centered(first, motif, second) => @checked_pieces(first) + motif + @checked_pieces(second)
  }

  if tally(pieces, @longest()) is none { fail too_large(pieces, @longest()) }

  @steps.push(:row(number, written))
}

// The loops are only blamed if the stitches aren't too many.
fn too_large(pieces: [Piece], lengths: [Count]) -> Mistake {
  if tally(without_yarn(pieces), lengths) is none {
    Mistake { message: "the row can have more than {max_count.with_commas()} stitches" }
  } else {
    Mistake { message: "the row can take more than {max_count.with_commas()} loops of yarn" }
  }
}

fn without_yarn(pieces: [Piece]) -> List<Piece> {
  pieces.map(piece => match piece {
    :stitch(stitch, name) => Piece.stitch(Tally { ..stitch, loops: 0 }, name)
    :group(inner, amount) => Piece.group(without_yarn(inner), amount)
  })
}

// Returns the span with its open repeat worked once, and fails if that repeat would never end.
fn Reader.checked_pieces(self, span: Span) -> List<Piece> {
  repeat = span.repeat else return span.head + span.tail
  if tally(repeat, @shortest()) is some(once) and once.uses == 0 {
    fail Mistake { message: "a *…* repeat has to use a stitch, even with the shortest sections" }
  }

  span.head + repeat + span.tail
}

fn Reader.shortest(self) -> List<Count> { @sections.map(section => section.lengths.low) }

fn Reader.longest(self) -> List<Count> { @sections.map(section => section.lengths.high) }

fn Reader.open_block(edit self, amount: Amount, number: Int) {
  if @blocks.size == max_nesting {
    fail Mistake { message: "the repeats are nested too deeply" }
  }

  @blocks.push(OpenBlock { line: number, amount, earlier: replace(edit @steps, []) })
}

fn Reader.close_block(edit self) {
  block = @blocks.pop() else fail Mistake { message: "this 'end' has no 'repeat'" }
  body = replace(edit @steps, block.earlier)
  @steps.push(:repeat(body, block.amount))
}

fn whole_pattern(message: Str) -> BadPattern { BadPattern { line: none, message } }

fn Reader.finish(take self) -> Pattern {
  claim if succeeds { result.always_has_rows() }

  if @blocks.last() is some(block) {
    fail BadPattern { line: block.line, message: "this 'repeat' has no 'end'" }
  }

  cast_on = @cast_on else fail whole_pattern("it needs a line such as 'cast on 41..401'")
  rows = row_count(@steps, @longest())
    else fail whole_pattern("it can have more than {max_count.with_commas()} rows")
  if rows == 0 { fail whole_pattern("it has no rows") }
  if choice_count(@sections) is none {
    fail whole_pattern("its sections have too many choices to count")
  }

  fewest = row_count(@steps, @shortest()) else panic("the longest sections have the most rows")
  if fewest == 0 {
    fail whole_pattern(
      "it can have no rows. Some section has to start above 0, "
        + "or a row has to go outside the repeats"
    )
  }

  prove every lengths: List<Count> {
    if is_choice(lengths, @sections) { model.all_rows(@steps, lengths).size > 0 }
  } by {
    model.keeps_a_row(@steps, @shortest(), lengths)
  }

  Pattern { swatch: @swatch, cast_on, sections: @sections, steps: @steps }
}
