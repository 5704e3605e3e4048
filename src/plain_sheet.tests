// The plain version of a sheet's rows. It's taken from the words in NOTES.md: it spells each row
// out a stitch at a time, and folds passes by comparing their text.
import ./by_hand { number }
import ./pattern { Pattern, Step }
import ./row { Count, Piece, Row, Span }

pub data Stitch { name: Text, uses: Int, makes: Int, loops: Int }

pub fn spell(pieces: [Piece], lengths: [Count]) -> List<Stitch> {
  pieces.flat_map(piece => match piece {
    :stitch(tally, name) => {
      text = match name {
        :standard(known) => "{known.name}"
        :own(own) => own
        :unnamed => panic("every stitch that's read has a name")
      }

      [Stitch { name: text, uses: tally.uses, makes: tally.makes, loops: tally.loops }].list()
    }
    :group(inner, amount) => copies(spell(inner, lengths), number(amount, lengths))
  })
}

fn copies<T: Copy>(items: [T], times: Int) -> List<T> {
  var all = List<T>()
  for _ in 0..times { all.extend(items) }
  all
}

fn uses(pieces: [Piece], lengths: [Count]) -> Int { spell(pieces, lengths).sum(each => each.uses) }

// A row whose open repeats have been given their numbers.
pub data Filled { before: List<Piece>, motif: List<Piece>? = none, after: List<Piece> = [] }

pub fn Filled.pieces(self) -> List<Piece> { @before + (@motif else []) + @after }

fn fill(span: Span, stitches: Int, lengths: [Count]) -> List<Piece> {
  repeat = span.repeat else return span.head + span.tail
  times = (stitches - uses(span.head + span.tail, lengths)) / uses(repeat, lengths)
  span.head + [Piece.group(repeat, :exactly(times))] + span.tail
}

pub fn filled(written: Row, stitches: Int, center: Int, lengths: [Count]) -> Filled {
  match written {
    :across(span) => Filled { before: fill(span, stitches, lengths) }
    :centered(first, motif, second) => Filled {
      before: fill(first, (center - uses(motif, lengths)) / 2, lengths),
      motif,
      after: fill(second, stitches - (center + uses(motif, lengths)) / 2, lengths),
    }
  }
}

// Returns every row of a shawl that works.
pub fn filled_rows(pattern: Pattern, lengths: [Count], cast_on: Int) -> List<Filled> {
  shawl = by_hand.knit(pattern, lengths, cast_on)
  (rows, counts) = (by_hand.all_rows(pattern.steps, lengths), [cast_on] + shawl.counts)
  List.filled_by(rows.size, i => filled(rows[i], counts[i], shawl.centers[i], lengths))
}

fn is_added_up(word: Str) -> Bool { word is "k" | "p" | "sl" | "yo" | "co" | "bo" }

// A word is one stitch, or a whole bracket that remains.
fn words(pieces: [Piece], lengths: [Count]) -> List<Text> {
  pieces.flat_map(piece => {
    :group(inner, amount) = piece else return spell([piece], lengths).map(each => each.name)
    (once, times) = (words(inner, lengths), number(amount, lengths))
    if times <= 1 or once.all(word => is_added_up(word) and word == once[0]) {
      return copies(once, times)
    }

    ["[{joined(once)}] {times} times"]
  })
}

fn joined(all: [Text]) -> Text {
  var parts = List<Text>()
  for run in all.chunks_by(word => word[..]) {
    if is_added_up(run[0]) and run != ["yo"] {
      parts.push("{run[0]}{run.size}")
    } else {
      parts.extend(run)
    }
  }

  parts.join(", ")
}

fn row_text(row: Filled, lengths: [Count]) -> Text {
  var all = words(row.before, lengths)
  if row.motif is some(motif) { all.push("center [{joined(words(motif, lengths))}]") }
  made = spell(row.pieces(), lengths).sum(each => each.makes)
  "{joined(all + words(row.after, lengths))} ({made} {if made == 1 { "st" } else { "sts" }})"
}

// Returns the lines that follow the heading.
pub fn lines(pattern: Pattern, lengths: [Count], cast_on: Int) -> List<Text> {
  texts = filled_rows(pattern, lengths, cast_on).map(row => row_text(row, lengths))
  fold(pattern.steps, lengths, texts, 0)
}

// `done` is how many rows come before these steps.
fn fold(steps: [Step], lengths: [Count], texts: [Text], done: Int) -> List<Text> {
  var all = List<Text>(), at = done
  for step in steps {
    :repeat(body, amount) = step else {
      all.push("Row {at + 1}: {texts[at]}")
      at += 1
      continue
    }

    size = by_hand.all_rows(body, lengths).size
    if size == 0 { continue }

    passes = texts[at..][..size * number(amount, lengths)].chunks(size).list()
    for run in passes.chunks_by(pass => pass.join("\n")) {
      all += fold(body, lengths, texts, at)
      (written_end, end) = (at + size, at + size * run.size)
      if run.size > 1 {
        times = if run.size == 2 { "1 more time" } else { "{run.size - 1} more times" }
        all.push("Row{span(written_end + 1, end)}: repeat row{span(at + 1, written_end)}, {times}")
      }

      at = end
    }
  }

  all
}

fn span(first: Int, last: Int) -> Text {
  if first == last { " {first}" } else { "s {first}-{last}" }
}
