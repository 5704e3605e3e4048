// Finds just how near each count can come to a length, over many choices at once. It knits the
// needles that the counts come to, and then goes back from the last leg with the numbers of rows
// that can still be knitted from each. So its time doesn't grow with the number of choices.
import ./chains { Chains, Link, max_new_needles }
import ./families { Dial, times_of }
import ./lanes as vector
import ./pattern { Range }
import ./plan { Leg }
import ./reach { Window }
import ./row { Count, max_count }
import ./row_sets { Repeat, RowSets }
import ./sweep { Lanes }

// The shawls with these lengths and counts, this mark, and their widest row within `widths`.
pub data Shawls { dials: List<Dial>, counts: Range, widths: Window, is_symmetrical: Bool }

// The rows that a count's shawls can have: the most that are too few, and the fewest that aren't.
pub data Nearest { cast_on: Count, shorter: Int?, longer: Int? }

// `counts` leaves out those with no shawl. A section is `loose` if it changes the needles in
// several repeats. Those are taken to have lengths of their own, so some of the shawls may not be
// real.
pub data Survey { counts: List<Nearest> = [], loose: Size? = none }

pub type Unfinished = out_of_effort | out_of_memory

// Effort is counted in lanes, as in src/pacer.stet.
pub data Surveyor { allowance: Int }

// A needle takes about as much effort as a lane, and so do this many words of its rows.
const words_for_a_lane = 4

// This bounds the memory for the rows of one repeat's needles.
const max_words = 1 << 23

// A repeat of open length, which `lanes_before` lanes led to. It `is_idle` if it changes no needle.
data Layer {
  section: Size,
  lanes_before: Size,
  entries: List<(i32, Link)>,
  repeat: Repeat,
  is_idle: Bool,
}

pub fn Surveyor.spend(edit self, effort: Int) {
  @allowance -= effort
  if @allowance < 0 { fail Unfinished.out_of_effort }
}

// The shawls should have `wanted` rows, and any with more than `most_rows` may be left out. If any
// length will do, each count that has a shawl is just given the rows of the shortest lengths.
pub fn Surveyor.survey(
  edit self,
  legs: [Leg],
  shawls: Shawls,
  wanted: Int?,
  most_rows: Count,
) -> Survey {
  fewest = families.rows_of(legs, shawls.dials).low
  if fewest > most_rows { return Survey {} }

  var layers = List<Layer>()
  lanes = @knit(legs, shawls, edit layers)
  if lanes.size == 0 { return Survey {} }

  var sets = RowSets(layers.last()?.repeat.links.size else shawls.counts.size())
  for index in 0..lanes.size { sets.add_zero(lanes.lane(index).origin) }

  // The sets count rows past the fewest, in the largest unit that every repeat is a multiple of.
  per_turn = shawls.dials.map(dial => if wanted is none { 0 } else { dial.rows })
  var unit = 0, loose: Size? = none
  for layer in layers { unit = unit.gcd(per_turn[layer.section]) }
  unit = max(unit, 1)

  for at, layer in reverse layers {
    is_counted = at == counting_layer(layers, layer.section)
    if not is_counted and not layer.is_idle { loose = layer.section }

    step = if is_counted { per_turn[layer.section] / unit } else { 0 }
    @go_back(layer, step, (most_rows - fewest) / unit, edit sets)
  }

  first_long = max((wanted else 0) - fewest, 0).ceil_div(unit)
  var counts = List<Nearest>()
  for index in 0..shawls.counts.size() {
    shorter = sets.last_below(index, first_long).map(units => fewest + units * unit)
    longer = sets.first_from(index, first_long).map(units => fewest + units * unit)
    if shorter is none and longer is none { continue }
    counts.push(Nearest { cast_on: shawls.counts.low + index, shorter, longer })
  }

  Survey { counts, loose }
}

// All of a section's rows are counted in one of its repeats, which is exact if the rest are idle.
fn counting_layer(layers: [Layer], section: Size) -> Size? {
  layers.find_where(layer => layer.section == section and not layer.is_idle)
    else layers.find_where(layer => layer.section == section)
}

// Changes the sets from those of the layer's needles to those of the lanes before it.
fn Surveyor.go_back(edit self, layer: Layer, step: Size, most: Size, edit sets: RowSets) {
  words = RowSets.words_for(min(sets.highest + layer.repeat.turns * step, most))
  if words * layer.repeat.links.size > max_words { fail Unfinished.out_of_memory }

  @spend(words * layer.repeat.steps() / words_for_a_lane)
  sets.spread(layer.repeat, step, most)
  sets = sets.gather(layer.lanes_before, layer.entries)
}

// Returns the lanes that end as one of the shawls. Their origins are the needles of the last layer,
// or else the counts' positions.
fn Surveyor.knit(edit self, legs: [Leg], shawls: Shawls, edit layers: List<Layer>) -> Lanes {
  var lanes = Lanes(), lanes_before = shawls.counts.size()
  @spend(lanes_before)
  lanes.cast_on(shawls.counts, 0)
  for index, leg in legs {
    times = times_of(leg, shawls.dials)
    @spend(vector.width + lanes.size / 4)
    shawls.drop_hopeless(legs[index..], edit lanes)
    lanes.work(leg.pass, times.low)
    lanes.fail_if_wider(shawls.widths.high)
    lanes.drop_failed((_, _) => {})
    if lanes.size == 0 { return lanes }

    :section(section) = leg.times else continue
    if times.size() == 1 { continue }

    most_new = min(@allowance, max_new_needles)
    joined = Chains.of(lanes, leg.pass, times.size(), shawls.widths, most_new) else {
      @spend(lanes.size + most_new)
      fail Unfinished.out_of_memory
    }

    @spend(joined.size() + 4 * times.size())
    links = joined.links()
    is_idle = links == List.filled_by(links.size, link => Link(link))
    repeat = Repeat { starts: joined.starts, links, turns: times.size() - 1 }
    layers.push(Layer { section, lanes_before, entries: joined.entries, repeat, is_idle })
    (lanes, lanes_before) = (joined.lanes(), joined.size())
  }

  lanes.fail_where(
    (_, widest, is_symmetrical) => (widest < F32(shawls.widths.low))
      | (is_symmetrical != shawls.is_symmetrical)
  )
  lanes.drop_failed((_, _) => {})
  lanes
}

// Drops lanes that are sure not to end as one of the shawls, once they've knitted these legs.
fn Shawls.drop_hopeless(self, legs: [Leg], edit lanes: Lanes) {
  any_count = Range { low: 0, high: max_count }
  through = reach.counts_for(legs, @dials, Window { ..@widths, low: 0 }, any_count)
  enough = reach.counts_for(legs, @dials, @widths, any_count).low
  lanes.fail_where(
    (stitches, widest, is_symmetrical) => (stitches < F32(through.low))
      | (stitches > F32(through.high))
      | ((stitches < F32(enough)) & (widest < F32(@widths.low)))
      | (@is_symmetrical & (not is_symmetrical))
  )
  lanes.drop_failed((_, _) => {})
}
