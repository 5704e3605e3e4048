// Writes out a shawl for a knitter to follow: a heading, and then its rows.
part proofs/sheet

import ./checker { disagreement }
import ./knitting { Knitting }
import ./measures { measures_of }
import ./model { Layout, all_rows, repeated }
import ./needle { Worked }
import ./pattern { Pattern, Step, add_choice, row_count }
import ./picks { Pick }
import ./plan
import ./row { Count }
import ./swatch { Fabric }
import ./wording { Wording }

// With no fabric, the heading has no size or yarn.
pub fn print_sheet<E>(pattern: Pattern, fabric: Fabric?, pick: Pick, print: fn([u8]) fails E) {
  stages = plan.plan(pattern, pick.lengths)
  knitted = knitting.knit(stages, pick.cast_on) catch _ { panic(disagreement) }
  print(heading(pattern, fabric, pick.lengths, knitted))
  print_lines(lines_of(pattern.steps, pick.lengths, knitted), print)
}

fn heading(pattern: Pattern, fabric: Fabric?, lengths: [Count], knitted: Knitting) -> Text {
  var text = "Cast on "
  add_choice(edit text, knitted.cast_on, pattern.sections, lengths)

  var figures = counted(knitted.rows.size, "row")
  if fabric is some(known) {
    size = measures_of(knitted, known)
    figures = "{size.width} x {size.length} cm, {figures}, {size.yarn} m"
  }

  mark = if knitted.is_symmetrical() { ", symmetrical" } else { "" }
  "{text}\n{figures}{mark}\n"
}

// A step with its lengths chosen. A repeat that would knit no rows is left out, so that it takes no
// time.
type Block = row(Frozen<Wording>) | repeat(Pass, times: Count)

type Pass { blocks: List<Block>, rows: Count }
  claim @rows == layouts_in(@blocks).size

// What can differ between two times that the same row is knitted.
data Numbers { repeats: (Count, Count), stitches: Count }

// A `repeat` says to work the last so many rows again.
type Line = row(Frozen<Wording>, Numbers) | repeat(rows: Count, times: Count)

// A row that a sheet asks for.
spec data Asked { layout: Layout, numbers: Numbers }

// These are the stitches that `Wording.with_repeats` is proved to spell.
spec fn Asked.stitches(self) -> [model.Stitch] {
  model.stitches_in(@layout, model.Repeats { near: @numbers.repeats.0, far: @numbers.repeats.1 })
}

// Returns each row that a knitter works by following the lines.
spec fn followed(lines: [Line]) -> [Asked] {
  last = lines.last() else return []
  earlier = followed(lines[..lines.size - 1])
  match last {
    :row(worded, numbers) => earlier + [Asked { layout: worded.layout, numbers }]
    :repeat(rows, times) => earlier + repeated(earlier[max(earlier.size - rows, 0)..], times)
  }
}

fn lines_of(steps: [Step], lengths: [Count], knitted: Knitting) -> List<Line> {
  spec written = all_rows(steps, lengths)
  spec asked = followed(result)
  proved require knitted.written == written

  // The sheet has the pattern's rows in order, each with the stitches that it has by hand.
  claim asked.size == written.size
  claim every i, next in written {
    before = model.after(model.cast_on(knitted.cast_on), written[..i])
    repeats = model.repeats_for(next.layout, before.stitches, before.center)
    asked[i].stitches() == model.stitches_in(next.layout, repeats)
  }

  // Each row uses just what's on the needle, and leaves the count at its end.
  claim every i, next in asked {
    on_needle = if i == 0 { knitted.cast_on } else { asked[i - 1].numbers.stitches }
    model.uses(next.stitches()) == on_needle
      and model.makes(next.stitches()) == next.numbers.stitches
  }

  var lines = List<Line>()
  add_blocks(edit lines, blocks_of(steps, lengths), knitted.rows.map(numbers_of))
  prove every i in 0..written.size { is_right(followed(lines), knitted, i) } by {
    row_is_right(followed(lines), knitted, i)
  }

  lines
}

fn numbers_of(worked: Worked) -> Numbers {
  Numbers { repeats: worked.repeats, stitches: worked.made.stitches }
}

fn blocks_of(steps: [Step], lengths: [Count]) -> List<Block> {
  claim layouts_in(result) == all_rows(steps, lengths).map(each => each.layout)

  var blocks = List<Block>()
  for at, step in steps {
    invariant layouts_in(blocks) == all_rows(steps[..at], lengths).map(each => each.layout)

    proof model.one_more_step(steps, at, lengths)

    match step {
      :row(_, written) => blocks.push(:row(Frozen.of(Wording.of(written, lengths))))
      :repeat(body, amount) => {
        rows = row_count(body, lengths) else panic("the rows are counted as a pattern is read")
        times = amount.given(lengths)
        proof model.repeated_size(all_rows(body, lengths), times)
        proof repeated_layouts(all_rows(body, lengths), times)
        if rows == 0 or times == 0 { continue }

        blocks.push(:repeat(Pass { blocks: blocks_of(body, lengths), rows }, times))
      }
    }
  }

  blocks
}

fn add_blocks(edit lines: List<Line>, blocks: [Block], numbers: [Numbers]) {
  proved require numbers.size == layouts_in(blocks).size
  claim adds(followed(old lines), followed(lines), layouts_in(blocks), numbers)

  var done = 0
  for at, block in blocks {
    invariant done == layouts_in(blocks[..at]).size and done <= numbers.size
    invariant adds(followed(old lines), followed(lines), layouts_in(blocks[..at]), numbers[..done])

    proof one_more_block(blocks, at)

    match block {
      :row(worded) => {
        lines.push(:row(worded, numbers[done]))
        done += 1
      }
      :repeat(pass, times) => {
        add_passes(edit lines, pass, times, numbers[done..done + pass.rows * times])
        done += pass.rows * times
      }
    }
  }
}

// Two passes have the same rows, so they read alike just when they have the same numbers.
fn add_passes(edit lines: List<Line>, pass: Pass, times: Count, numbers: [Numbers]) {
  spec once = layouts_in(pass.blocks)
  proved require numbers.size == pass.rows * times
  claim adds(followed(old lines), followed(lines), repeated(once, times), numbers)

  var done: Count = 0
  while done < times {
    invariant adds(
      followed(old lines),
      followed(lines),
      repeated(once, done),
      numbers[..done * pass.rows],
    )

    spec earlier = followed(lines)

    written = numbers[done * pass.rows..][..pass.rows]
    add_blocks(edit lines, pass.blocks, written)
    done += 1

    more = passes_like(written, numbers[done * pass.rows..], times - done)
    proof adds_again(earlier, followed(lines), once, written, more)
    proof model.repeats_add(once, done, more)
    if more > 0 { lines.push(:repeat(pass.rows, more)) }
    done += more
  }
}

// Returns how many of the passes that are left are like this one, up to the first that isn't.
fn passes_like(pass: [Numbers], later: [Numbers], left: Count) -> Count {
  proved require later.size == left * pass.size
  claim result <= left and later[..result * pass.size] == repeated(pass, result)

  var alike: Count = 0
  while alike < left and later[alike * pass.size..][..pass.size] == pass { alike += 1 }

  alike
}

fn print_lines<E>(lines: [Line], print: fn([u8]) fails E) {
  var text = "", next = 1
  for line in lines {
    text.clear()
    match line {
      :row(worded, numbers) => {
        text.add("Row {next}: ")
        wording.add_text(edit text, worded.with_repeats(numbers.repeats))
        text.add(" ({counted(numbers.stitches, "st")})\n")
        next += 1
      }
      :repeat(rows, times) => {
        text.add("{span("Row", next, rows * times)}: repeat {span("row", next - rows, rows)}, ")
        text.add("{counted(times, "more time")}\n")
        next += rows * times
      }
    }

    print(text)
  }
}

// Unlike `with_noun`, this puts no commas in the number.
fn counted(count: Int, noun: Str) -> Text {
  if count == 1 { "1 {noun}" } else { "{count} {noun}s" }
}

fn span(noun: Str, first: Int, rows: Int) -> Text {
  if rows == 1 { "{noun} {first}" } else { "{noun}s {first}-{first + rows - 1}" }
}
