// Keeps a set of small numbers for each of many needles, as rows of bits. src/survey.stet uses them
// for the numbers of rows that can still be knitted from each needle.
import ./chains { Link, nowhere }

// Each set takes `words` of the `bits`. None has a number above `highest`.
pub type RowSets { words: Size, bits: List<u64>, pub readonly highest: Size }

// Returns this many empty sets, with room for numbers up to `highest`.
pub fn RowSets.new(sets: Size, highest: Size = 0) -> RowSets {
  words = RowSets.words_for(highest)
  RowSets { words, bits: List.filled(sets * words, u64(0)), highest }
}

pub fn RowSets.words_for(highest: Size) -> Size { highest / 64 + 1 }

pub fn RowSets.add_zero(edit self, set: Size) { @bits[set * @words] |= 1 }

inline fn RowSets.at(self, set: Int) -> [u64] { @bits[set * @words..][..@words] }

// Adds the numbers in `other`, each with `raise` added, as far as there's room for them.
inline fn RowSets.add_all(edit self, set: Int, other: [u64], raise: Size) {
  (skipped, shift) = (min(raise / 64, @words), raise % 64)
  edit into = @bits[set * @words..][skipped..@words]
  var carry: u64 = 0
  for at, word in other.first_items(into.size) {
    into[at] |= (word <<% shift) | carry
    carry = (word >> 1) >> (63 - shift)
  }

  if other.size < into.size { into[other.size] |= carry }
}

// Returns `size` sets. Each of the `entries` names one of them, and the set here that it gets.
pub fn RowSets.gather(self, size: Size, entries: [(i32, Link)]) -> RowSets {
  var gathered = RowSets(size, @highest)
  for (set, link) in entries { gathered.add_all(set, @at(link), 0) }
  gathered
}

// A repeat starts with one of the first `starts` needles, and follows up to `turns` of the `links`.
pub data Repeat { starts: Size, links: List<Link>, turns: Size }

// Returns about how many sets have to be read to spread them over the repeat, the quicker way.
pub fn Repeat.steps(self) -> Int { min(@starts * @turns, @links.size * @turns.bit_width()) }

// Gives each of a repeat's starts the numbers of the sets that are up to `turns` links further on,
// with `step` added for each link. The other sets may be dropped, and so may numbers above `most`.
pub fn RowSets.spread(edit self, repeat: Repeat, step: Size, most: Size) {
  if repeat.steps() == repeat.starts * repeat.turns {
    @spread_by_walking(repeat, step, most)
  } else {
    @spread_by_doubling(repeat, step, most)
  }
}

fn RowSets.spread_by_walking(edit self, repeat: Repeat, step: Size, most: Size) {
  Repeat { starts, links, turns } = repeat
  var wider = RowSets(starts, min(@highest + turns * step, most))
  var places = List.filled_by(starts, set => Link(set))
  for turn in 0..=turns {
    for set, edit place in places {
      if place == nowhere { continue }
      wider.add_all(set, @at(place), turn * step)
      place = links[place]
    }
  }

  self = wider
}

fn RowSets.spread_by_doubling(edit self, repeat: Repeat, step: Size, most: Size) {
  Repeat { links, turns, .. } = repeat

  // The sets have been spread over `done` links, and `jumps` goes over that many. Each round
  // doubles that, or nearly, so a long repeat takes little longer than a short one.
  var done = 0, jumps = List.filled_by(links.size, set => Link(set))
  for bit in reverse 0..turns.bit_width() {
    more = (turns >> bit) - done
    var wider = RowSets(links.size, min(@highest + more * step, most))
    var longer = List.filled(links.size, nowhere)
    for set, jump in jumps {
      wider.add_all(set, @at(set), 0)
      further = if more > done and jump != nowhere { links[jump] } else { jump }
      if further == nowhere { continue }

      wider.add_all(set, @at(further), more * step)
      longer[set] = jumps[further]
    }

    (self, jumps) = (wider, longer)
    done += more
  }
}

// Returns the set's highest number that's below `wanted`.
pub fn RowSets.last_below(self, set: Size, wanted: Size) -> Size? {
  for at, word in reverse @at(set).first_items(wanted / 64 + 1) {
    below = if at == wanted / 64 { word & ((u64(1) << (wanted % 64)) - 1) } else { word }
    if below != 0 { return 64 * at + below.bit_width() - 1 }
  }

  none
}

// Returns the set's lowest number that's at least `wanted`.
pub fn RowSets.first_from(self, set: Size, wanted: Size) -> Size? {
  words = @at(set)
  for at in wanted / 64..words.size {
    above = if at == wanted / 64 {
      words[at] & (u64.max_value() <<% (wanted % 64))
    } else {
      words[at]
    }

    if above != 0 { return 64 * at + above.trailing_zeros() }
  }

  none
}
