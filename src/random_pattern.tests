// Writes patterns for tests. Their repeats are short, so that some counts get through many rows.
import random { Rng }

const stitches: List<Text> = [
  "k1", "k1", "p1", "k2", "k a", "k b", "sl", "yo", "yo2", "kfb", "k2tog", "cdd", "bo1", "nupp",
]

const repeats: List<Text> = [
  "k1",
  "k1",
  "p1",
  "k1",
  "yo, k2tog",
  "yo, cdd, yo",
  "k b, yo",
  "yo, k b, p1",
  "k1, k2tog",
  "kfb",
  "yo, k2, yo",
  "[k2tog] b times, [yo, k1] a times",
  "five",
]

pub fn text(seed: u32) -> Text {
  var rng = random.new(seed)
  start = "cast on 0..40\nsection a 0..2\nsection b 1..2\nstitch five uses 5 makes 1\n"
  border = if rng.below(3) == 0 { "border {pieces(edit rng, 1)}\n" } else { "" }
  start + border + steps(edit rng, 0) + "row *k1*\n"
}

fn pick(edit rng: Rng, choices: [Text]) -> Text { choices[rng.below(choices.size)] }

fn times(edit rng: Rng) -> Text { pick(edit rng, ["a", "b", "2", "3"]) + " times" }

fn steps(edit rng: Rng, depth: Int) -> Text {
  var lines = ""
  for _ in 0..=rng.below(3 - depth) {
    if depth < 2 and rng.below(4) == 0 {
      lines += "repeat {times(edit rng)}\n{steps(edit rng, depth + 1)}end\n"
    } else {
      lines += "row {row(edit rng)}\n"
    }
  }

  lines
}

fn row(edit rng: Rng) -> Text {
  if rng.below(3) > 0 { return span(edit rng).join(", ") }

  first = span(edit rng)
  second = if rng.below(2) == 0 { first.reversed() } else { span(edit rng) }
  motif = pick(edit rng, ["", "k1", "k1", "yo, k1, yo", "cdd", "k b", "k2tog"])
  (first + ["center [{motif}]"] + second).join(", ")
}

fn span(edit rng: Rng) -> List<Text> {
  var parts = List<Text>()
  if rng.below(2) == 0 { parts.push(pieces(edit rng, 0)) }
  if rng.below(10) > 0 { parts.push("*{pick(edit rng, repeats)}*") }
  if parts.is_empty() or rng.below(3) == 0 { parts.push(pieces(edit rng, 0)) }
  parts
}

fn pieces(edit rng: Rng, depth: Int) -> Text {
  var parts = List<Text>()
  for _ in 0..=rng.below(2) {
    if depth < 2 and rng.below(4) == 0 {
      parts.push("[{pieces(edit rng, depth + 1)}] {times(edit rng)}")
    } else {
      parts.push(pick(edit rng, stitches))
    }
  }

  parts.join(", ")
}

// Writes a pattern whose rows may all be in repeats that aren't worked. Any count fits every row.
pub fn optional_rows(seed: u32) -> Text {
  var rng = random.new(seed), lines = "cast on 1\n"
  for name in ["a", "b", "c"] {
    lines += "section {name} {pick(edit rng, ["0", "0..1", "0..2", "1", "1..2"])}\n"
  }

  lines + optional_steps(edit rng, 0)
}

fn optional_steps(edit rng: Rng, depth: Int) -> Text {
  var lines = ""
  for _ in 0..rng.below(4) {
    if rng.below(4) <= depth {
      lines += "row *k1*\n"
    } else {
      amount = pick(edit rng, ["a", "b", "c", "a", "b", "0", "2"])
      lines += "repeat {amount} times\n{optional_steps(edit rng, depth + 1)}end\n"
    }
  }

  lines
}

// Pairs of rows that many counts get through many times, as in a real shawl.
const shawl_rows: List<Text> = [
  "row *k1*\nrow *p1*",
  "row *k1*",
  "row yo, *k1*, yo\nrow *p1*",
  "row yo, *k1*, yo\nrow *p1*",
  "row ssk, *k1*, k2tog\nrow *p1*",
  "row k2, ssk, *k1*, k2tog, k2\nrow *p2*",
  "row kfb, *k1*\nrow *p1*",
  "row *k1*, k2tog\nrow *p1*",
  "row yo, *k1*",
  "row k4, yo, *k1*, k2tog\nrow *p1*",
  "row k1, *yo, k2tog*\nrow *p1*",
  "row *k2tog, yo, k gap*, k1\nrow *p1*",
  "row yo, *k gap*, yo, center [k1], yo, *k gap*, yo\nrow *p1*",
  "row *k2*, center [k gap], *k2*\nrow *p1*",
  "row *k1*, center [cdd], *k1*\nrow *p1*",
  "row k1, *k1, yo, k1*\nrow k1, *k1, k2tog*",
  "row yo2, *k2, yo*\nrow *k2tog, k1*, k2",
  "row *k2, k2tog*, center [k1], *ssk, k2*",
  "row *kfb*, center [], *k1*",
  "row *k1, k2tog*",
  "repeat up times\nrow yo, *k1*, yo\nend",
  "repeat 3 times\nrow k2tog, *k1*\nend\nrow *p1*",
]

// Writes a shawl with long repeats. Its sections may count one repeat, several or none.
pub fn shawl(seed: u32) -> Text {
  var rng = random.new(seed)
  (up, down) = (rng.below(3), rng.below(3))
  var lines = "cast on 0..90\nsection up {up}..{up + 3}\nsection gap 1..2\n"
  lines += "section down {down}..{down + 4}\n"
  if rng.below(3) == 0 {
    lines += "border {pick(edit rng, ["k2", "sl, k gap", "k1, yo, ssk"])}\n"
  }

  for _ in 0..2 + rng.below(3) {
    var rows = pick(edit rng, shawl_rows) + "\n"
    if rng.below(4) == 0 { rows += pick(edit rng, shawl_rows) + "\n" }
    amount = pick(edit rng, ["up", "up", "down", "down", "6", ""])
    lines += if amount == "" { rows } else { "repeat {amount} times\n{rows}end\n" }
  }

  lines + "border none\nrow {pick(edit rng, ["*bo1*", "*k3*", "*k1*, center [k1], *k1*", "k5"])}\n"
}

// Returns a number from 1 to `most`, which is as likely to have few digits as many.
pub fn any_size(edit rng: Rng, most: Int) -> Int { 1 + rng.below(max(most >> rng.below(18), 1)) }

// Writes a pattern of one row, whose stitches and repeats may be very wide.
pub fn large_row(seed: u32) -> Text {
  var rng = random.new(seed), lines = "cast on 1\n"
  for name in ["one", "other"] {
    lines += "stitch {name} uses {any_size(edit rng, 300)} makes {any_size(edit rng, 300)}\n"
  }

  lines += "row {large_span(edit rng)}"
  if rng.below(3) > 0 { return lines }
  "{lines}, center [{large_piece(edit rng)}], {large_span(edit rng)}"
}

fn large_span(edit rng: Rng) -> Text {
  var parts = [large_piece(edit rng)].list()
  if rng.below(8) > 0 {
    more = if rng.below(2) == 0 { ", {large_piece(edit rng)}" } else { "" }
    parts.push("*{pick(edit rng, ["k1", "one", "k2tog", "bo1"])}{more}*")
  }

  if rng.below(2) == 0 { parts.push(large_piece(edit rng)) }
  parts.join(", ")
}

fn large_piece(edit rng: Rng) -> Text {
  if rng.below(2) == 0 {
    return "{pick(edit rng, ["k", "yo", "bo"])}{any_size(edit rng, 100_000)}"
  }

  "[{pick(edit rng, ["one", "other, yo", "yo, k2tog", "k3, cdd"])}] {any_size(edit rng, 300)} times"
}

// `#` stands for a long run of stitches, and `%` for the width of a repeat.
const large_rows: List<Text> = [
  "row co#, *k1*, co#\nrow *p1*",
  "row co#, *k1*",
  "row bo#, *k1*\nrow *p1*",
  "row bo#, *k1*, bo#",
  "row co%, *k%*, co%\nrow *p1*",
  "row k#, yo%, *k1*, bo%\nrow *p1*",
  "row *k1*, yo#, center [], yo#, *k1*",
  "row *k1*, bo%, center [k1], bo%, *k1*\nrow *p1*",
  "row *spread*",
  "row *gather*",
  "row *spread*\nrow *gather*",
  "row yo#, *spread*\nrow *gather*, k#",
  "row *spread*, center [], *spread*\nrow *gather*, center [], *gather*",
  "row *k%, yo*\nrow *gather, kfb*",
  "row *k1, yo#*\nrow *k1, bo#*",
  "row co#, *bo1*",
  "repeat 3 times\nrow *spread*\nend\nrow *k1*, center [], *k1*",
]

// Writes a shawl whose rows are steep, or gain many stitches. It's often too much for a trend.
pub fn large_shawl(seed: u32) -> Text {
  var rng = random.new(seed)
  (run, repeat) = (any_size(edit rng, 300_000), 1 + any_size(edit rng, 3000))
  low = [0, any_size(edit rng, 999_970), run, 2 * run, repeat * repeat][rng.below(5)].clamp(
    10,
    999_980,
  )
  var lines = "cast on {low - 10}..{low + 20}\nsection up {rng.below(2)}..3\nsection down 0..2\n"
  lines += "stitch spread uses 1 makes %\nstitch gather uses % makes 1\n"
  for _ in 0..1 + rng.below(4) {
    rows = pick(edit rng, large_rows) + "\n"
    amount = pick(edit rng, ["up", "up", "down", "2", "11", "", ""])
    lines += if amount == "" { rows } else { "repeat {amount} times\n{rows}end\n" }
  }

  lines += "row {pick(edit rng, ["*bo1*", "*k2*", "*k1*, center [k1], *k1*"])}\n"
  lines.replace("#", "{run}").replace("%", "{repeat}")
}

const lace_bands: List<Text> = [
  "row k1, *yo, k2tog*\nrow *p1*",
  "row k1, *yo, cdd, yo, k1*\nrow *p1*\nrow *k1*, center [nupp], *k1*\nrow *p1*",
  "repeat 3 times\nrow *k1*\nrow *p1*\nend",
]

const shaped_bands: List<Text> = [
  "row yo, *k1*, yo, center [k1], yo, *k1*, yo\nrow *p1*",
  "row yo2, *k1*, yo2\nrow yo, *p1*, yo",
  "row yo2, *k1*, k2tog\nrow *p1*\nrow *k1*\nrow *p1*",
]

// Writes a shawl with two kinds of rows, each in this many bands of open length. The number must
// divide 48, and it doesn't change which shawls can be knitted. A lace hem may come at both ends.
pub fn banded(seed: u32, bands: Int) -> Text {
  var rng = random.new(seed), lines = "cast on 7..61\n", blocks = List<Text>()
  has_hems = rng.below(3) == 0
  outer = pick(edit rng, if has_hems { lace_bands } else { lace_bands + shaped_bands })
  inner = pick(edit rng, lace_bands + shaped_bands)
  for (name, rows) in [("outer", outer), ("inner", inner)] {
    for band in 0..bands {
      lines += "section {name}{band} 0..{48 / bands}\n"
      blocks.push("repeat {name}{band} times\n{rows}\nend\n")
    }
  }

  if has_hems { blocks += blocks[..bands].reversed() }
  lines + blocks.join("") + "row {pick(edit rng, ["*bo1*", "k1, *k3*"])}\n"
}

const lopsided_bands: List<Text> = [
  "row co3, *k1*\nrow *p1*",
  "row *k1*, co2\nrow *p1*",
  "row yo, *k1*, k2tog\nrow *p1*",
  "row ssk, *k1*, yo\nrow *p1*\nrow *k1*\nrow *p1*",
  "row bo2, *k1*\nrow *p1*",
  "row *k1*, k2tog\nrow *p2*",
  "row yo, *k1*, yo\nrow *p1*",
  "row co4, *k1*\nrow bo5, *k1*",
  "row yo, *k1*",
  "row *k1*",
]

// Writes a shawl with three bands before a motif. Most shape one side, and may use up the other.
// The sections aren't declared in the order that they're knitted.
pub fn lopsided(seed: u32) -> Text {
  var rng = random.new(seed), lines = "cast on 1..14\n", names = ["a", "b", "c"]
  for name in names {
    lines += "section {name} {rng.below(2)}..{3 + rng.below(5)}\n"
  }

  rng.shuffle(edit names)
  for name in names {
    lines += "repeat {name} times\n{pick(edit rng, lopsided_bands)}\nend\n"
  }

  lines + "row *k1*, center [{pick(edit rng, ["", "yo, cdd, yo"])}], *k{1 + rng.below(2)}*\n"
}
