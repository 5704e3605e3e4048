// Words the answers for the designer. Whatever the lanes found is knitted again here by the integer
// code, and a disagreement stops the program before it's printed.
import unicode
import ./checker { Checker, disagreement }
import ./count_lines
import ./gauges { Centimeters, is_nearest }
import ./knitting { Knitting }
import ./model
import ./pattern { Pattern, Range, add_choice }
import ./plan
import ./row { Count }
import ./sheet
import ./shortlist { Offer, Survivor }
import ./sizes { Request }
import ./swatch { Fabric }
import ./verdicts { Verdicts }

// Returns a table of the sizes that are offered for one request.
pub fn size_table(pattern: Pattern, fabric: Fabric, request: Request, offers: [Offer]) -> Text {
  var header: List<Text> = ["Width", "Length", "Cast on"]
  header += pattern.sections.map(section => section.name)
  header += ["Rows", "Yarn"]

  var lines: List<List<Text>> = [header]
  for offer in offers {
    lengths = pattern.lengths_of(offer.choice)
    lines.push(size_cells(measure_offer(pattern, lengths, fabric, request, offer), lengths))
  }

  "Near {request} cm\n" + unicode.format_table(lines, List.filled(header.size, unicode.Align.right))
}

// What's printed about a size. `yarn` is in meters.
data Measures {
  widest: Count,
  width: Centimeters,
  length: Centimeters,
  cast_on: Count,
  rows: Count,
  yarn: i128,
  is_symmetrical: Bool,
}

fn Measures.distance_from(self, request: Request) -> Centimeters {
  (@width - request.width).abs() + (@length - (request.length else @length)).abs()
}

fn measure_offer(
  pattern: Pattern,
  lengths: [Count],
  fabric: Fabric,
  request: Request,
  offer: Offer,
) -> Measures {
  size = measure(pattern, lengths, offer.lane, fabric)
  if size.distance_from(request) != offer.distance { panic(disagreement) }
  size
}

fn measure(pattern: Pattern, lengths: [Count], lane: Survivor, fabric: Fabric) -> Measures {
  spec by_hand = model.knit(pattern.steps, lengths, result.cast_on)

  // Knitted one stitch at a time, the size works, and is just as the table says.
  claim by_hand.failing_line is none
  claim result.is_symmetrical == by_hand.is_symmetrical and result.rows == by_hand.rows
  claim is_nearest(result.width, fabric.gauge.width, by_hand.widest, fabric.gauge.stitches)
  claim is_nearest(result.length, fabric.gauge.length, by_hand.rows, fabric.gauge.rows)

  // The yarn doesn't run out, and less than a meter is left.
  claim fabric.is_enough(result.yarn, by_hand.loops)
  claim not fabric.is_enough(result.yarn - 1, by_hand.loops)

  knitted = knitting.knit(plan.plan(pattern, lengths), lane.cast_on) catch _ { panic(disagreement) }
  size = measures_of(knitted, fabric)
  if size.widest != lane.widest or size.is_symmetrical != lane.is_symmetrical {
    panic(disagreement)
  }

  size
}

fn measures_of(knitted: Knitting, fabric: Fabric) -> Measures {
  widest = knitted.widest()
  Measures {
    widest,
    width: fabric.gauge.width_of(widest),
    length: fabric.gauge.length_of(knitted.rows.size),
    cast_on: knitted.cast_on,
    rows: knitted.rows.size,
    yarn: fabric.yarn_for(knitted.loops()),
    is_symmetrical: knitted.is_symmetrical(),
  }
}

fn size_cells(size: Measures, lengths: [Count]) -> List<Text> {
  var cells: List<Text> = ["{size.width} cm", "{size.length} cm", "{size.cast_on}"]
  cells += lengths.map(length => "{length}")
  cells += ["{size.rows}", "{size.yarn} m"]
  if size.is_symmetrical { cells.push("symmetrical") }
  cells
}

// A cast-on and a choice of lengths that work together.
pub data Pick { cast_on: Count, lengths: List<Count> }

pub fn pick_size(pattern: Pattern, fabric: Fabric, request: Request, offer: Offer) -> Pick {
  lengths = pattern.lengths_of(offer.choice)
  Pick { cast_on: measure_offer(pattern, lengths, fabric, request, offer).cast_on, lengths }
}

pub type CountPick = works(Pick) | fails_with(line: Text)

// Returns the choice on the count's line, or else the line that says where it fails.
pub fn pick_count(pattern: Pattern, cast_on: Count, found: Verdicts) -> CountPick {
  verdict = found.list(Range.single(cast_on))[0]
  lengths = pattern.lengths_of(verdict.choice)
  var checker = Checker(pattern)
  match checker.confirm(lengths, cast_on, verdict.score) {
    :works(_) => :works(Pick { cast_on, lengths })
    :fails_with(failure) =>
      :fails_with(count_lines.failure_line(pattern, cast_on, lengths, failure))
  }
}

// With no fabric, the heading has no size or yarn.
pub fn print_sheet<E>(pattern: Pattern, fabric: Fabric?, pick: Pick, print: fn([u8]) fails E) {
  stages = plan.plan(pattern, pick.lengths)
  knitted = knitting.knit(stages, pick.cast_on) catch _ { panic(disagreement) }
  print(heading(pattern, fabric, pick.lengths, knitted))
  sheet.print_lines(sheet.lines_of(pattern.steps, pick.lengths, knitted), print)
}

fn heading(pattern: Pattern, fabric: Fabric?, lengths: [Count], knitted: Knitting) -> Text {
  var text = "Cast on "
  add_choice(edit text, knitted.cast_on, pattern.sections, lengths)

  var figures = sheet.counted(knitted.rows.size, "row")
  if fabric is some(known) {
    size = measures_of(knitted, known)
    figures = "{size.width} x {size.length} cm, {figures}, {size.yarn} m"
  }

  mark = if knitted.is_symmetrical() { ", symmetrical" } else { "" }
  "{text}\n{figures}{mark}\n"
}
