// Finds the workable sizes that are nearest to the ones that were asked for.
import parallel
import ./families { Families }
import ./pattern { Pattern }
import ./scout { Brief, Scout }
import ./shortlist { Limit, Offer }
import ./swatch { Extent, Swatch }

// With no length, any length will do.
pub data Request { width: Extent, length: Extent? }

pub Request is Shown {
  fn text(self) -> Text {
    width = @width.text().without_trailing_zeros()
    length = @length else return width
    "{width}x{length.text().without_trailing_zeros()}"
  }
}

pub Request is FromText {
  misfit = "has to be centimeters from 0.1 to 1000000, such as 60 or 62.5x180"

  fn read(text: Str) -> Request? {
    (first, rest) = text.cut('x')
    width = try swatch.read_extent(first)
    second = rest else return Request { width, length: none }
    Request { width, length: try swatch.read_extent(second) }
  }
}

pub data Search { requests: List<Request>, limit: Limit, only_symmetrical: Bool }

// Each part of the search fills shortlists of its own before it can rule anything out.
const parts = 8

// Returns the offers for each request, nearest first.
pub fn nearest(pattern: Pattern, gauge: Swatch, search: Search) -> List<List<Offer>> {
  all = Families.of(pattern)
  brief = Brief { search, gauge, cast_on: pattern.cast_on }
  found = parallel.fold(
    all.size,
    parts,
    Scout(search),
    (edit scout, number) => scout.add_family(all.get(pattern, number), brief),
    (edit scout, take later) => scout.add_all(later),
  )

  found.lists.map(list => list.nearest_first())
}
