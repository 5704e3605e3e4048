// Picks the shawl that a sheet is written for. The lanes' answer is checked as it would be for a
// table or a count's line.
import ./checker { Checker }
import ./count_lines
import ./measures { measure_offer }
import ./pattern { Pattern, Range }
import ./row { Count }
import ./shortlist { Offer }
import ./sizes { Request }
import ./swatch { Fabric }
import ./verdicts { Verdicts }

// A cast-on and a choice of lengths that work together.
pub data Pick { cast_on: Count, lengths: List<Count> }

pub fn pick_size(pattern: Pattern, fabric: Fabric, request: Request, offer: Offer) -> Pick {
  lengths = pattern.lengths_of(offer.choice)
  Pick { cast_on: measure_offer(pattern, lengths, fabric, request, offer).cast_on, lengths }
}

pub type CountPick = works(Pick) | fails_with(line: Text)

// Returns the choice on the count's line, or else the line that says where it fails.
pub fn pick_count(pattern: Pattern, cast_on: Count, found: Verdicts) -> CountPick {
  verdict = found.list(Range.single(cast_on))[0]
  lengths = pattern.lengths_of(verdict.choice)
  var checker = Checker(pattern)
  match checker.confirm(lengths, cast_on, verdict.score) {
    :works(_) => :works(Pick { cast_on, lengths })
    :fails_with(failure) =>
      :fails_with(count_lines.failure_line(pattern, cast_on, lengths, failure))
  }
}
