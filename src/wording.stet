// Words one row as a sheet has it: with a number for each section and open repeat, and tidied.
import ./row { Count, Piece, Row, Span }
import ./stitch { Name, Standard }

// A `run` is of a stitch that shows its number, as in k3.
pub type Item =
  | run(Standard, Count)
  | single(Name)
  | bracket(List<Item>, times: Count)
  | center(List<Item>)

data Side { head: List<Item> = [], repeat: List<Item> = [], tail: List<Item> = [] }

// A row that's tidied as far as it can be before its open repeats are known. That's done once,
// however often the row is knitted. With no center, all of it is in `first`.
pub type Wording { first: Side, motif: List<Item>? = none, second: Side = Side {} }

pub fn Wording.of(written: Row, lengths: [Count]) -> Wording {
  match written {
    :across(span) => Wording { first: side_of(span, lengths) }
    :centered(first, motif, second) => Wording {
      first: side_of(first, lengths),
      motif: tidy(motif, lengths),
      second: side_of(second, lengths),
    }
  }
}

fn side_of(span: Span, lengths: [Count]) -> Side {
  Side {
    head: tidy(span.head, lengths),
    repeat: if span.repeat is some(pieces) { tidy(pieces, lengths) } else { [] },
    tail: tidy(span.tail, lengths),
  }
}

fn tidy(pieces: [Piece], lengths: [Count]) -> List<Item> {
  var items = List<Item>()
  for piece in pieces {
    match piece {
      :stitch(_, name) => add(edit items, item_for(name))
      :group(inner, amount) => add_repeated(edit items, tidy(inner, lengths), amount.given(lengths))
    }
  }

  items
}

fn item_for(name: Name) -> Item {
  if name is :standard(known) and known.is_counted { :run(known, 1) } else { :single(name) }
}

fn add(edit items: List<Item>, item: Item) {
  if item is :run(known, more) and items.last() is some(:run(earlier, count)) and earlier == known {
    items[items.size - 1] = :run(known, count + more)
  } else {
    items.push(item)
  }
}

fn add_all(edit items: List<Item>, more: [Item]) {
  for item in more { add(edit items, item) }
}

// `inner` is tidy already.
fn add_repeated(edit items: List<Item>, inner: [Item], times: Count) {
  if times == 0 or inner.is_empty() { return }

  if times == 1 {
    add_all(edit items, inner)
  } else if inner is [:run(known, count)] {
    add(edit items, :run(known, count * times))
  } else {
    items.push(:bracket(inner, times))
  }
}

// Returns the whole row, with each of its open repeats worked this often.
pub fn Wording.with_repeats(self, repeats: (Count, Count)) -> List<Item> {
  var items = List<Item>()
  add_side(edit items, @first, repeats.0)
  if @motif is some(motif) { items.push(:center(motif)) }
  add_side(edit items, @second, repeats.1)
  items
}

fn add_side(edit items: List<Item>, side: Side, repeats: Count) {
  add_all(edit items, side.head)
  add_repeated(edit items, side.repeat, repeats)
  add_all(edit items, side.tail)
}

pub fn add_text(edit text: Text, items: [Item]) {
  for index, item in items {
    if index > 0 { text.add(", ") }
    match item {
      :run(known, count) => {
        text.add(known.name)
        if known != :yo or count > 1 { text.add_int(count) }
      }
      :single(:standard(known)) => text.add(known.name)
      :single(:own(name)) => text.add(name)
      :single(:unnamed) => panic("a sheet is made from the rows as they were written")
      :bracket(inner, times) => {
        text.push('[')
        add_text(edit text, inner)
        text.add("] {times} times")
      }
      :center(motif) => {
        text.add("center [")
        add_text(edit text, motif)
        text.push(']')
      }
    }
  }
}
