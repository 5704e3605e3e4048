// Words the answers for the designer. Whatever the lanes found is knitted again here by the integer
// code, and a disagreement stops the program before it's printed.
import unicode
import ./checker { Checker, disagreement }
import ./gauges { Centimeters, is_nearest }
import ./knitting { Failure, Knitting }
import ./model
import ./needle { Part, Reason }
import ./pattern { Pattern, Range, Section }
import ./plan
import ./row { Count, max_count }
import ./sheet
import ./shortlist { Offer, Survivor }
import ./sizes { Request }
import ./swatch { Fabric }
import ./verdicts { Verdict, Verdicts }

// Returns a table of the sizes that are offered for one request.
pub fn size_table(pattern: Pattern, fabric: Fabric, request: Request, offers: [Offer]) -> Text {
  var header: List<Text> = ["Width", "Length", "Cast on"]
  header += pattern.sections.map(section => section.name)
  header += ["Rows", "Yarn"]

  var lines: List<List<Text>> = [header]
  for offer in offers {
    lengths = pattern.lengths_of(offer.choice)
    lines.push(size_cells(measure_offer(pattern, lengths, fabric, request, offer), lengths))
  }

  "Near {request} cm\n" + unicode.format_table(lines, List.filled(header.size, unicode.Align.right))
}

// What's printed about a size. `yarn` is in meters.
data Measures {
  widest: Count,
  width: Centimeters,
  length: Centimeters,
  cast_on: Count,
  rows: Count,
  yarn: i128,
  is_symmetrical: Bool,
}

fn Measures.distance_from(self, request: Request) -> Centimeters {
  (@width - request.width).abs() + (@length - (request.length else @length)).abs()
}

fn measure_offer(
  pattern: Pattern,
  lengths: [Count],
  fabric: Fabric,
  request: Request,
  offer: Offer,
) -> Measures {
  size = measure(pattern, lengths, offer.lane, fabric)
  if size.distance_from(request) != offer.distance { panic(disagreement) }
  size
}

fn measure(pattern: Pattern, lengths: [Count], lane: Survivor, fabric: Fabric) -> Measures {
  spec by_hand = model.knit(pattern.steps, lengths, result.cast_on)

  // Knitted one stitch at a time, the size works, and is just as the table says.
  claim by_hand.failing_line is none
  claim result.is_symmetrical == by_hand.is_symmetrical and result.rows == by_hand.rows
  claim is_nearest(result.width, fabric.gauge.width, by_hand.widest, fabric.gauge.stitches)
  claim is_nearest(result.length, fabric.gauge.length, by_hand.rows, fabric.gauge.rows)

  // The yarn doesn't run out, and less than a meter is left.
  claim fabric.is_enough(result.yarn, by_hand.loops)
  claim not fabric.is_enough(result.yarn - 1, by_hand.loops)

  knitted = knitting.knit(plan.plan(pattern, lengths), lane.cast_on) catch _ { panic(disagreement) }
  size = measures_of(knitted, fabric)
  if size.widest != lane.widest or size.is_symmetrical != lane.is_symmetrical {
    panic(disagreement)
  }

  size
}

fn measures_of(knitted: Knitting, fabric: Fabric) -> Measures {
  widest = knitted.widest()
  Measures {
    widest,
    width: fabric.gauge.width_of(widest),
    length: fabric.gauge.length_of(knitted.rows.size),
    cast_on: knitted.cast_on,
    rows: knitted.rows.size,
    yarn: fabric.yarn_for(knitted.loops()),
    is_symmetrical: knitted.is_symmetrical(),
  }
}

fn size_cells(size: Measures, lengths: [Count]) -> List<Text> {
  var cells: List<Text> = ["{size.width} cm", "{size.length} cm", "{size.cast_on}"]
  cells += lengths.map(length => "{length}")
  cells += ["{size.rows}", "{size.yarn} m"]
  if size.is_symmetrical { cells.push("symmetrical") }
  cells
}

// Each page is written on a core of its own, and then they're all printed.
const pages_at_once = 4
const page_size = 256

type Page { checker: Checker, text: Text = "", lengths: List<Count> = [] }

// Prints a line for each count, which says whether it works or where it first fails.
pub fn print_counts<E>(pattern: Pattern, counts: Range, found: Verdicts, print: fn([u8]) fails E) {
  blank = Page { checker: Checker(pattern) }
  var pages = List.filled(min(pages_at_once, counts.size().ceil_div(page_size)), blank)
  for first in counts.low..=counts.high by pages_at_once * page_size {
    pages.parallel_each((index, edit page) => {
      page.text.clear()
      low = first + index * page_size
      if low > counts.high { return }

      for at, verdict in found.list(Range { low, high: min(low + page_size - 1, counts.high) }) {
        page.add_line(low + at, verdict)
      }
    })

    for page in pages { print(page.text) }
  }
}

fn Page.add_line(edit self, cast_on: Count, verdict: Verdict) {
  @checker.families.locate(verdict.choice, edit @lengths)
  @text.add_int(cast_on)
  add_lengths(edit @text, @checker.families.pattern.sections, @lengths)

  match @checker.confirm(@lengths, cast_on, verdict.score) {
    :fails_with(Failure { row, line, reason }) =>
      @text.add(": fails at row {row} (line {line}), {reason_text(reason)}")
    :works(is_symmetrical) => {
      @text.add(if is_symmetrical { ": works, symmetrical" } else { ": works" })
      if verdict.working > 1 { @text.add(" (one of {verdict.working} choices that work)") }
    }
  }

  @text.push('\n')
}

inline fn add_lengths(edit text: Text, sections: [Section], lengths: [Count]) {
  for index, section in sections {
    if index == 0 { text.add(" with") }
    text.add(" {section.name}={lengths[index]}")
  }
}

// A cast-on and a choice of lengths that work together.
pub data Pick { cast_on: Count, lengths: List<Count> }

pub fn pick_size(pattern: Pattern, fabric: Fabric, request: Request, offer: Offer) -> Pick {
  lengths = pattern.lengths_of(offer.choice)
  Pick { cast_on: measure_offer(pattern, lengths, fabric, request, offer).cast_on, lengths }
}

pub type CountPick = works(Pick) | fails_with(line: Text)

// Returns the choice on the count's line, or else the line that says where it fails.
pub fn pick_count(pattern: Pattern, cast_on: Count, found: Verdicts) -> CountPick {
  verdict = found.list(Range.single(cast_on))[0]
  var page = Page { checker: Checker(pattern) }
  page.add_line(cast_on, verdict)
  if verdict.failing_row() is not none { return :fails_with(page.text.trim_end()) }
  :works(Pick { cast_on, lengths: page.lengths })
}

// With no fabric, the heading has no size or yarn.
pub fn print_sheet<E>(pattern: Pattern, fabric: Fabric?, pick: Pick, print: fn([u8]) fails E) {
  stages = plan.plan(pattern, pick.lengths)
  knitted = knitting.knit(stages, pick.cast_on) catch _ { panic(disagreement) }
  print(heading(pattern, fabric, pick.lengths, knitted))
  sheet.print_lines(sheet.lines_of(pattern.steps, pick.lengths, knitted), print)
}

fn heading(pattern: Pattern, fabric: Fabric?, lengths: [Count], knitted: Knitting) -> Text {
  var text = "Cast on {knitted.cast_on}"
  add_lengths(edit text, pattern.sections, lengths)

  var figures = sheet.counted(knitted.rows.size, "row")
  if fabric is some(known) {
    size = measures_of(knitted, known)
    figures = "{size.width} x {size.length} cm, {figures}, {size.yarn} m"
  }

  mark = if knitted.is_symmetrical() { ", symmetrical" } else { "" }
  "{text}\n{figures}{mark}\n"
}

fn reason_text(reason: Reason) -> Text {
  match reason {
    :empty_needle => "no stitches are left"
    :misfit(part, available, fixed, repeat) => misfit_text(part, available, fixed, repeat)
    :off_center(half_stitches) => "the motif is {halves_text(half_stitches)} off center"
    :no_room_for_motif => "the motif would reach past the edge"
    :too_many_stitches => "it makes more than {max_count.with_commas()} stitches"
  }
}

table place_text(part: Part) -> Str {
  :whole_row     => ""
  :before_center => " before the motif"
  :after_center  => " after the motif"
}

fn misfit_text(part: Part, available: Int, fixed: Int, repeat: Int?) -> Text {
  has = "it has {stitches_text(available)}{place_text(part)}"
  repeat_uses = repeat else return "{has} and needs {fixed}"
  if available < fixed { return "{has} and needs at least {fixed}" }
  "{has}, and repeats of {repeat_uses} leave {(available - fixed) % repeat_uses} over"
}

fn stitches_text(count: Int) -> Text { count.with_noun("stitch", "stitches") }

fn halves_text(half_stitches: Int) -> Text {
  if half_stitches % 2 == 0 { return stitches_text(half_stitches / 2) }
  if half_stitches == 1 { "half a stitch" } else { "{half_stitches / 2}.5 stitches" }
}
