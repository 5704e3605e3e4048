// Finds the workable sizes that are nearest to the ones that were asked for.
import parallel
import ./families { Families }
import ./gauges { Extent, Gauge }
import ./pattern { Pattern, Range }
import ./scout { Scout }
import ./shortlist { Limit, Offer }

// With no length, any length will do.
pub data Request { width: Extent, length: Extent? }

pub Request is Shown {
  fn text(self) -> Text {
    width = @width.text().without_trailing_zeros()
    length = @length else return width
    "{width}x{length.text().without_trailing_zeros()}"
  }
}

pub Request is FromText {
  misfit = "has to be centimeters from 0.1 to 1000000, such as 60 or 62.5x180"

  fn read(text: Str) -> Request? {
    (first, rest) = text.cut('x')
    width = try gauges.read_extent(first)
    second = rest else return Request { width, length: none }
    Request { width, length: try gauges.read_extent(second) }
  }
}

pub data Search { requests: List<Request>, limit: Limit, only_symmetrical: Bool }

// What stays the same for every family.
pub data Brief { search: Search, gauge: Gauge, cast_on: Range }

// A search rules out more the more it has seen, so it's best split by request. But that plans each
// family once for each request, so past this many families it's split by family.
const few_families = 256

// The search is split into about this many jobs, if it has fewer requests.
const least_jobs = 4

// Returns the offers for each request, nearest first.
pub fn nearest(pattern: Pattern, gauge: Gauge, search: Search) -> List<List<Offer>> {
  all = Families.of(pattern)
  group_size = if all.size <= few_families { 1 } else { max(search.requests.size, 1) }
  groups = search.requests.chunks(group_size).list()
  parts = min(least_jobs.ceil_div(max(groups.size, 1)), all.size)
  found = parallel.map(groups, requests => {
    brief = Brief { search: Search { ..search, requests }, gauge, cast_on: pattern.cast_on }
    (best, _) = parallel.fold(
      all.size,
      parts,
      (Scout(brief.search), copy all),
      (edit part, turn) => part.0.add_family(part.1.get(scattered(turn, all.size)), brief),
      (edit part, take later) => part.0.add_all(later.0),
    )

    best
  })

  found.flat_map(scout => scout.lists.map(list => list.nearest_first()))
}

// Sizes often get a little nearer with each family. Taking the families out of order finds a near
// one sooner. The multiplier is a prime, so this is a shuffle of any number below it.
fn scattered(turn: Int, count: Int) -> Int {
  require 0 <= turn < count

  if count < 2_654_435_761 { turn * 2_654_435_761 % count } else { turn }
}
