// Reads the stitches of one row, such as `k edge, *yo, k2tog*, [k1, p1] 2 times`.
import scan { Scanner }
import unicode
import ./row { Amount, Count, Piece, Row, Span, Tally, max_count }
import ./stitch { Name, Standard }

// Something that's wrong on one line of a pattern.
pub data Mistake { message: Text }

// The words that a row may use.
pub data Glossary { stitches: Map<Text, Tally>, sections: List<Text> = [] }

const digits = ascii_set("0123456789")

pub fn Glossary.standard() -> Glossary {
  // A swatch counts a loop for each of its stitches, so one with fewer would leave a shawl short.
  claim every _, stitch in result.stitches { stitch.loops >= stitch.makes }

  var stitches = Map<Text, Tally>()
  for stitch in Standard.all {
    stitches[stitch.name] = Tally { uses: stitch.uses, makes: stitch.makes, loops: stitch.loops }
  }

  Glossary { stitches }
}

// Returns the knitting that a word such as `ssk` or `k3` stands for.
pub fn Glossary.piece(self, word: Str) -> Piece? {
  if @stitches.get(word) is some(stitch) { return :stitch(stitch, Name.of(word)) }

  first_digit = try word.find_in(digits)
  name = word[..first_digit]
  if not (try Standard.from_name(name)).is_counted { return none }
  :group([try @piece(name)], :exactly(try to_count(word[first_digit..])))
}

// Makes a failure that says what was expected, and what came instead.
pub fn expected(what: Str, line: Scanner) -> Mistake {
  rest = line.rest.trim()
  found = if rest.is_empty() { "the end of the line" } else { "'{rest.first_bytes(20)}'" }
  Mistake { message: "expected {what}, but found {found}" }
}

pub fn read_word(edit line: Scanner) -> Text {
  _ = line.skip_to_token()
  line.eat_chars_while(c => unicode.is_letter(c) or c.is_digit() or c == '_')
}

pub fn eat_keyword(edit line: Scanner, keyword: Str) -> Bool {
  var ahead = line
  if read_word(edit ahead) != keyword { return false }
  line = ahead
  true
}

pub fn expect_keyword(edit line: Scanner, keyword: Str) {
  if not eat_keyword(edit line, keyword) { fail expected("'{keyword}'", line) }
}

pub fn expect_sign(edit line: Scanner, sign: Str) {
  if not line.eat_token(sign) { fail expected("'{sign}'", line) }
}

pub fn to_count(text: Str) -> Count? { Count.of(try text.parse_digits(10)) }

pub fn read_count(edit line: Scanner) -> Count {
  start = line
  to_count(line.eat_word(digits))
    else fail expected("a number from 0 to {max_count.with_commas()}", start)
}

// Reads a section's name, if one comes next.
fn eat_section(edit line: Scanner, glossary: Glossary) -> Amount? {
  var ahead = line
  index = try glossary.sections.find(read_word(edit ahead))
  line = ahead
  :section(index)
}

// Reads `3 times` or `panels times`.
pub fn read_times(edit line: Scanner, glossary: Glossary) -> Amount {
  amount = if eat_section(edit line, glossary) is some(section) {
    section
  } else if line.skip_to_token() is some(byte) and byte.is_digit() {
    Amount.exactly(read_count(edit line))
  } else {
    fail expected("a number or the name of a section", line)
  }

  expect_keyword(edit line, "times")
  amount
}

// Reads stitches and bracketed groups, with commas between them.
pub fn read_pieces(edit line: Scanner, glossary: Glossary) -> List<Piece> {
  var pieces: List<Piece> = [read_piece(edit line, glossary)]
  while line.eat_token(",") { pieces.push(read_piece(edit line, glossary)) }
  pieces
}

fn read_piece(edit line: Scanner, glossary: Glossary) -> Piece {
  max_depth 100

  if line.eat_token("[") {
    inner = read_pieces(edit line, glossary)
    expect_sign(edit line, "]")
    return :group(inner, read_times(edit line, glossary))
  }

  start = line
  piece = glossary.piece(read_word(edit line)) else fail expected("a stitch", start)
  if piece is :stitch(_, _) and eat_section(edit line, glossary) is some(section) {
    return :group([piece], section)
  }

  piece
}

// Reads the brackets after `center`. With nothing in them, the center is between two stitches.
fn read_motif(edit line: Scanner, glossary: Glossary) -> List<Piece> {
  expect_sign(edit line, "[")
  if line.eat_token("]") { return [] }
  motif = read_pieces(edit line, glossary)
  expect_sign(edit line, "]")
  motif
}

pub fn read_row(edit line: Scanner, glossary: Glossary) -> Row {
  var span = Span {}, first_half: (Span, List<Piece>)? = none
  loop {
    if eat_keyword(edit line, "center") {
      if first_half is not none { fail Mistake { message: "a row can have only one center" } }
      first_half = (replace(edit span, Span {}), read_motif(edit line, glossary))
    } else if line.eat_token("*") {
      if span.repeat is not none {
        fail Mistake { message: "two *…* repeats in a row need a center between them" }
      }

      span.repeat = read_pieces(edit line, glossary)
      expect_sign(edit line, "*")
    } else {
      edit pieces = if span.repeat is none { span.head } else { span.tail }
      pieces.push(read_piece(edit line, glossary))
    }

    if not line.eat_token(",") { break }
  }

  if first_half is some((first, motif)) { :centered(first, motif, span) } else { :across(span) }
}
