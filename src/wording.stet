// Words one row as a sheet has it: with a number for each section and open repeat, and tidied.
part proofs/wording

import ./model { Layout, Part, names, repeated, write_out }
import ./row { Count, Piece, Row, Span }
import ./stitch { Name, Standard }

// A `run` is of a stitch that shows its number, as in k3.
pub type Item =
  | run(Standard, Count)
  | single(Name)
  | bracket(List<Item>, times: Count)
  | center(List<Item>)

// Returns each stitch that the items have a knitter work, in order.
pub spec fn spelled(items: [Item]) -> [Name] { items.flat_map(item => spell(item)) }

spec fn spell(item: Item) -> [Name] {
  match item {
    :run(known, count) => repeated([Name.standard(known)], count)
    :single(name) => [name]
    :bracket(inner, times) => repeated(spelled(inner), times)
    :center(motif) => spelled(motif)
  }
}

data Side { head: List<Item> = [], repeat: List<Item> = [], tail: List<Item> = [] }

// A row that's tidied as far as it can be before its open repeats are known. That's done once,
// however often the row is knitted. With no center, all of it is in `first`.
pub type Wording {
  first: Side,
  motif: List<Item>? = none,
  second: Side = Side {},
  pub readonly layout: ProofOnly<Layout>,
}
  claim match @layout {
    :across(part) => spells(@first, part) and @motif is none and @second == Side {}
    :centered(first, motif, second) => spells(@first, first)
      and @motif is some(items)
      and spelled(items) == names(motif)
      and spells(@second, second)
  }

spec fn spells(side: Side, part: Part) -> Bool {
  spelled(side.head) == names(part.head)
    and spelled(side.repeat) == names(part.repeat)
    and spelled(side.tail) == names(part.tail)
}

pub fn Wording.of(written: Row, lengths: [Count]) -> Wording {
  claim result.layout == model.layout_of(written, lengths)

  layout: ProofOnly<Layout> = proof_only(model.layout_of(written, lengths))
  match written {
    :across(span) => Wording { first: side_of(span, lengths), layout }
    :centered(first, motif, second) => Wording {
      first: side_of(first, lengths),
      motif: tidy(motif, lengths),
      second: side_of(second, lengths),
      layout,
    }
  }
}

fn side_of(span: Span, lengths: [Count]) -> Side {
  claim spells(result, model.part_of(span, lengths))

  Side {
    head: tidy(span.head, lengths),
    repeat: if span.repeat is some(pieces) { tidy(pieces, lengths) } else { [] },
    tail: tidy(span.tail, lengths),
  }
}

fn tidy(pieces: [Piece], lengths: [Count]) -> List<Item> {
  claim spelled(result) == names(write_out(pieces, lengths))

  var items = List<Item>()
  for at, piece in pieces {
    invariant spelled(items) == names(write_out(pieces[..at], lengths))

    proof if piece is :group(inner, amount) {
      keeps_names(write_out(inner, lengths), model.number(amount, lengths))
    }

    match piece {
      :stitch(_, name) => add(edit items, item_for(name))
      :group(inner, amount) => add_repeated(edit items, tidy(inner, lengths), amount.given(lengths))
    }
  }

  items
}

fn item_for(name: Name) -> Item {
  claim spell(result) == [name]

  if name is :standard(known) and known.is_counted { :run(known, 1) } else { :single(name) }
}

fn add(edit items: List<Item>, item: Item) {
  claim spelled(items) == spelled(old items) + spell(item)

  if item is :run(known, more) and items.last() is some(:run(earlier, count)) and earlier == known {
    proof model.repeats_add([Name.standard(known)], count, more)
    items[items.size - 1] = :run(known, count + more)
  } else {
    items.push(item)
  }
}

fn add_all(edit items: List<Item>, more: [Item]) {
  claim spelled(items) == spelled(old items) + spelled(more)

  for item in more { add(edit items, item) }
}

// `inner` is tidy already.
fn add_repeated(edit items: List<Item>, inner: [Item], times: Count) {
  claim spelled(items) == spelled(old items) + repeated(spelled(inner), times)

  if times == 0 or inner.is_empty() { return }

  if times == 1 {
    add_all(edit items, inner)
  } else if inner is [:run(known, count)] {
    proof model.repeats_multiply([Name.standard(known)], count, times)
    add(edit items, :run(known, count * times))
  } else {
    items.push(:bracket(inner, times))
  }
}

// Returns the whole row, with each of its open repeats worked this often.
pub fn Wording.with_repeats(self, repeats: (Count, Count)) -> List<Item> {
  // However it's tidied, it has the row's own stitches in their order.
  spec worked = model.stitches_in(@layout, model.Repeats { near: repeats.0, far: repeats.1 })
  claim spelled(result) == names(worked)

  proof row_names(@layout, repeats.0, repeats.1)
  proof model.repeats_nothing(spelled(@second.repeat), repeats.1)

  var items = List<Item>()
  add_side(edit items, @first, repeats.0)
  if @motif is some(motif) { items.push(:center(motif)) }
  add_side(edit items, @second, repeats.1)
  items
}

fn add_side(edit items: List<Item>, side: Side, repeats: Count) {
  add_all(edit items, side.head)
  add_repeated(edit items, side.repeat, repeats)
  add_all(edit items, side.tail)
}

pub fn add_text(edit text: Text, items: [Item]) {
  for index, item in items {
    if index > 0 { text.add(", ") }
    match item {
      :run(known, count) => {
        text.add(known.name)
        if known != :yo or count > 1 { text.add_int(count) }
      }
      :single(:standard(known)) => text.add(known.name)
      :single(:own(name)) => text.add(name)
      :single(:unnamed) => panic("a sheet is made from the rows as they were written")
      :bracket(inner, times) => {
        text.push('[')
        add_text(edit text, inner)
        text.add("] {times} times")
      }
      :center(motif) => {
        text.add("center [")
        add_text(edit text, motif)
        text.push(']')
      }
    }
  }
}
