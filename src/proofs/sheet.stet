// Says what following a sheet's lines comes to.
part of sheet

spec fn layouts_in(blocks: [Block]) -> [Layout] { blocks.flat_map(block => layouts_of(block)) }

spec fn layouts_of(block: Block) -> [Layout] {
  match block {
    :row(worded) => [worded.layout]
    :repeat(pass, times) => repeated(layouts_in(pass.blocks), times)
  }
}

spec fn layouts_asked(asked: [Asked]) -> [Layout] { asked.map(each => each.layout) }

spec fn numbers_asked(asked: [Asked]) -> [Numbers] { asked.map(each => each.numbers) }

// After the `earlier` rows come ones with these layouts and numbers.
spec fn adds(earlier: [Asked], asked: [Asked], layouts: [Layout], numbers: [Numbers]) -> Bool {
  layouts_asked(asked) == layouts_asked(earlier) + layouts
    and numbers_asked(asked) == numbers_asked(earlier) + numbers
}

proof fn repeated_layouts(rows: [model.Row], times: Int) {
  claim repeated(rows, times).map(each => each.layout)
    == repeated(rows.map(each => each.layout), times)

  if times > 0 { repeated_layouts(rows, times - 1) }
}

proof fn one_more_block(blocks: [Block], at: Int) {
  require 0 <= at < blocks.size
  claim layouts_in(blocks[..at + 1]) == layouts_in(blocks[..at]) + layouts_of(blocks[at])
  claim layouts_in(blocks[..at + 1]).size <= layouts_in(blocks).size
  claim if blocks[at] is :repeat(pass, times) { layouts_of(blocks[at]).size == pass.rows * times }

  if blocks[at] is :repeat(pass, times) { model.repeated_size(layouts_in(pass.blocks), times) }
}

// Says what a repeat line adds, after a pass has been written.
proof fn adds_again(
  earlier: [Asked],
  asked: [Asked],
  once: [Layout],
  numbers: [Numbers],
  times: Int,
) {
  require adds(earlier, asked, once, numbers)

  spec again = asked + repeated(asked[max(asked.size - once.size, 0)..], times)
  claim adds(asked, again, repeated(once, times), repeated(numbers, times))
}

spec fn is_right(asked: [Asked], knitted: Knitting, at: Int) -> Bool {
  next = asked.get(at) else return false
  written = knitted.written.get(at) else return false
  before = model.after(model.cast_on(knitted.cast_on), knitted.written[..at])
  on_needle = if at == 0 { knitted.cast_on } else { asked[at - 1].numbers.stitches }
  next.stitches() == model.stitches_in(
    written.layout,
    model.repeats_for(written.layout, before.stitches, before.center),
  )
    and model.uses(next.stitches()) == on_needle
    and model.makes(next.stitches()) == next.numbers.stitches
}

proof fn row_is_right(asked: [Asked], knitted: Knitting, at: Int) {
  require 0 <= at < knitted.written.size
  require layouts_asked(asked) == knitted.written.map(each => each.layout)
  require numbers_asked(asked) == knitted.rows.map(numbers_of)
  claim is_right(asked, knitted, at)

  knitting.starts_by_hand(knitted, at)
  prove asked[at].layout == knitted.written[at].layout
  prove asked[at].numbers == numbers_of(knitted.rows[at])
}
