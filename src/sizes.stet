// Finds the workable sizes that are nearest to the ones that were asked for.
import parallel
import ./pattern { Pattern }
import ./plan
import ./row { max_count }
import ./swatch { Centimeters, Extent, Swatch }
import ./sweep { Survivor }

// With no length, any length will do.
pub data Request { width: Extent, length: Extent? }

pub Request is Shown {
  fn text(self) -> Text {
    width = @width.text().without_trailing_zeros()
    length = @length else return width
    "{width}x{length.text().without_trailing_zeros()}"
  }
}

pub Request is FromText {
  misfit = "has to be centimeters from 0.1 to 1000000, such as 60 or 62.5x180"

  fn read(text: Str) -> Request? {
    (first, rest) = text.cut('x')
    width = try swatch.read_extent(first)
    second = rest else return Request { width, length: none }
    Request { width, length: try swatch.read_extent(second) }
  }
}

// `distance` is how far the width is from the request, plus how far the length is.
pub data Offer { distance: Centimeters, choice: Int, lane: Survivor }

pub type Limit = Int where 1 <= it <= max_count

pub data Search { requests: List<Request>, limit: Limit, only_symmetrical: Bool }

// Many more parts than cores keep them all busy, though some choices take much longer than others.
const parts = 64

// Returns the offers for each request, nearest first.
pub fn nearest(pattern: Pattern, gauge: Swatch, search: Search) -> List<List<Offer>> {
  shortlists = parallel.fold(
    pattern.choices(),
    parts,
    List.filled(search.requests.size, Shortlist { limit: search.limit }),
    (edit lists, choice) => add_choice(edit lists, pattern, choice, gauge, search),
    (edit lists, take later) => {
      for index, list in later {
        for offer in list.offers { lists[index].add(offer) }
      }
    },
  )

  shortlists.map(list => list.best())
}

fn add_choice(
  edit lists: [Shortlist],
  pattern: Pattern,
  choice: Int,
  gauge: Swatch,
  search: Search,
) {
  lengths = pattern.lengths_of(choice)
  swept = sweep.sweep(plan.legs(pattern, lengths), lengths, pattern.cast_on)
  length = gauge.length_of(swept.rows)
  for lane in swept.survivors {
    if search.only_symmetrical and not lane.is_symmetrical { continue }

    width = gauge.width_of(lane.widest)
    for index, request in search.requests {
      distance = (width - request.width).abs() + (length - (request.length else length)).abs()
      lists[index].add(Offer { distance, choice, lane })
    }
  }
}

// Of sizes that are equally near, symmetrical ones come first. No two offers have the same rank.
fn Offer.rank(self) -> (Int, Bool, Int, Int) {
  (@distance.units, not @lane.is_symmetrical, @lane.cast_on, @choice)
}

// Holds the best `limit` offers so far, among at most as many others. Once it has been trimmed,
// nothing that's further than `furthest` can be among the best.
type Shortlist { limit: Limit, offers: List<Offer> = [], furthest: Centimeters? = none }

inline fn Shortlist.add(edit self, offer: Offer) {
  if @furthest is some(distance) and offer.distance > distance { return }

  @offers.push(offer)
  if @offers.size == 2 * @limit {
    @offers = @best()
    @furthest = @offers[@limit - 1].distance
  }
}

fn Shortlist.best(self) -> List<Offer> {
  var best = @offers.sorted_by(offer => offer.rank())
  best.truncate(@limit)
  best
}
