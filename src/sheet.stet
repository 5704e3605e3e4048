// Writes out the rows of a shawl that has been knitted, for a knitter to follow.
import ./needle { Worked }
import ./pattern { Step, row_count }
import ./row { Count }
import ./wording { Wording }

// A step with its lengths chosen. `rows` is how many one pass has. A repeat that would knit no rows
// is left out, so that it takes no time.
type Block = row(Frozen<Wording>) | repeat(List<Block>, rows: Count, times: Count)

// What can differ between two times that the same row is knitted.
data Numbers { repeats: (Count, Count), stitches: Count }

// A `repeat` says to work the last so many rows again.
pub type Line = row(Frozen<Wording>, Numbers) | repeat(rows: Count, times: Count)

// `record` has what each row did when these steps were knitted.
pub fn lines_of(steps: [Step], lengths: [Count], record: [Worked]) -> List<Line> {
  var lines = List<Line>()
  add_blocks(edit lines, blocks_of(steps, lengths), record.map(numbers_of))
  lines
}

fn numbers_of(worked: Worked) -> Numbers {
  Numbers { repeats: worked.repeats, stitches: worked.made.stitches }
}

fn blocks_of(steps: [Step], lengths: [Count]) -> List<Block> {
  var blocks = List<Block>()
  for step in steps {
    match step {
      :row(_, written) => blocks.push(:row(Frozen.of(Wording.of(written, lengths))))
      :repeat(body, amount) => {
        rows = row_count(body, lengths) else panic("the rows are counted as a pattern is read")
        times = amount.given(lengths)
        if rows > 0 and times > 0 { blocks.push(:repeat(blocks_of(body, lengths), rows, times)) }
      }
    }
  }

  blocks
}

fn add_blocks(edit lines: List<Line>, blocks: [Block], numbers: [Numbers]) {
  var done = 0
  for block in blocks {
    match block {
      :row(wording) => {
        lines.push(:row(wording, numbers[done]))
        done += 1
      }
      :repeat(body, rows, times) => {
        add_passes(edit lines, body, rows, times, numbers[done..done + rows * times])
        done += rows * times
      }
    }
  }
}

// Two passes have the same rows, so they read alike just when they have the same numbers.
fn add_passes(
  edit lines: List<Line>,
  body: [Block],
  rows: Count,
  times: Count,
  numbers: [Numbers],
) {
  var done: Count = 0
  while done < times {
    pass = numbers[done * rows..][..rows]
    add_blocks(edit lines, body, pass)
    done += 1

    more = passes_like(pass, numbers[done * rows..], times - done)
    if more > 0 { lines.push(:repeat(rows, more)) }
    done += more
  }
}

// Returns how many of the passes that are left are like this one, up to the first that isn't.
fn passes_like(pass: [Numbers], later: [Numbers], left: Count) -> Count {
  var alike: Count = 0
  while alike < left and later[alike * pass.size..][..pass.size] == pass { alike += 1 }
  alike
}

pub fn print_lines<E>(lines: [Line], print: fn([u8]) fails E) {
  var text = "", next = 1
  for line in lines {
    text.clear()
    match line {
      :row(worded, numbers) => {
        text.add("Row {next}: ")
        wording.add_text(edit text, worded.with_repeats(numbers.repeats))
        text.add(" ({counted(numbers.stitches, "st")})\n")
        next += 1
      }
      :repeat(rows, times) => {
        text.add("{span("Row", next, rows * times)}: repeat {span("row", next - rows, rows)}, ")
        text.add("{counted(times, "more time")}\n")
        next += rows * times
      }
    }

    print(text)
  }
}

// Unlike `with_noun`, this puts no commas in the number.
pub fn counted(count: Int, noun: Str) -> Text {
  if count == 1 { "1 {noun}" } else { "{count} {noun}s" }
}

fn span(noun: Str, first: Int, rows: Int) -> Text {
  if rows == 1 { "{noun} {first}" } else { "{noun}s {first}-{first + rows - 1}" }
}
