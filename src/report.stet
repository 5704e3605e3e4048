// Words the answers for the designer. Whatever the lanes found is knitted again here by the proved
// code, and a disagreement stops the program before it's printed.
import unicode
import ./knitting { Failure, Knitting }
import ./needle { Part, Reason }
import ./pattern { Pattern }
import ./plan
import ./row { Count, max_count }
import ./sizes { Offer, Request }
import ./swatch { Swatch }
import ./sweep { Survivor }
import ./verdicts { Verdict }

const disagreement = "the lanes agree with plain knitting"

// Returns a table of the sizes that are offered for one request.
pub fn size_table(pattern: Pattern, gauge: Swatch, request: Request, offers: [Offer]) -> Text {
  var header: List<Text> = ["Width", "Length", "Cast on"]
  header += pattern.sections.map(section => section.name)
  header += ["Rows", "Yarn"]

  var lines: List<List<Text>> = [header]
  for offer in offers {
    lengths = pattern.lengths_of(offer.choice)
    lines.push(size_cells(confirm(pattern, lengths, offer.lane), lengths, gauge))
  }

  "Near {request} cm\n" + unicode.format_table(lines, List.filled(header.size, unicode.Align.right))
}

fn confirm(pattern: Pattern, lengths: [Count], lane: Survivor) -> Knitting {
  knitted = knitting.knit(plan.plan(pattern, lengths), lane.cast_on) catch _ { panic(disagreement) }
  if knitted.widest() != lane.widest or knitted.is_symmetrical() != lane.is_symmetrical {
    panic(disagreement)
  }

  knitted
}

fn size_cells(knitted: Knitting, lengths: [Count], gauge: Swatch) -> List<Text> {
  var cells: List<Text> = [
    "{gauge.width_of(knitted.widest())} cm",
    "{gauge.length_of(knitted.rows.size)} cm",
    "{knitted.cast_on}",
  ]

  cells += lengths.map(length => "{length}")
  cells += ["{knitted.rows.size}", "{gauge.yarn_for(knitted.loops())} m"]
  if knitted.is_symmetrical() { cells.push("symmetrical") }
  cells
}

// Returns a line that says whether a count works, or where it first fails.
pub fn count_line(pattern: Pattern, cast_on: Count, verdict: Verdict) -> Text {
  lengths = pattern.lengths_of(verdict.choice)
  chosen = if lengths.is_empty() { "" } else { " with {lengths_text(pattern, lengths)}" }
  knitted = knitting.knit(plan.plan(pattern, lengths), cast_on) catch failure {
    if verdict.failing_row() != failure.row { panic(disagreement) }
    return "{cast_on}{chosen}: {failure_text(failure)}\n"
  }

  if verdict.failing_row() is not none { panic(disagreement) }
  symmetry = if knitted.is_symmetrical() { ", symmetrical" } else { "" }
  others = if verdict.working > 1 { " (one of {verdict.working} choices that work)" } else { "" }
  "{cast_on}{chosen}: works{symmetry}{others}\n"
}

fn lengths_text(pattern: Pattern, lengths: [Count]) -> Text {
  List.filled_by(lengths.size, i => "{pattern.sections[i].name}={lengths[i]}").join(" ")
}

fn failure_text(failure: Failure) -> Text {
  "fails at row {failure.row} (line {failure.line}), {reason_text(failure.reason)}"
}

fn reason_text(reason: Reason) -> Text {
  match reason {
    :empty_needle => "no stitches are left"
    :misfit(part, available, fixed, repeat) => misfit_text(part, available, fixed, repeat)
    :off_center(half_stitches) => "the motif is {halves_text(half_stitches)} off center"
    :no_room_for_motif => "the motif would reach past the edge"
    :too_many_stitches => "it makes more than {max_count.with_commas()} stitches"
  }
}

table place_text(part: Part) -> Str {
  :whole_row     => ""
  :before_center => " before the motif"
  :after_center  => " after the motif"
}

fn misfit_text(part: Part, available: Int, fixed: Int, repeat: Int?) -> Text {
  has = "it has {stitches_text(available)}{place_text(part)}"
  repeat_uses = repeat else return "{has} and needs {fixed}"
  if available < fixed { return "{has} and needs at least {fixed}" }
  "{has}, and repeats of {repeat_uses} leave {(available - fixed) % repeat_uses} over"
}

fn stitches_text(count: Int) -> Text { count.with_noun("stitch", "stitches") }

fn halves_text(half_stitches: Int) -> Text {
  if half_stitches % 2 == 0 { return stitches_text(half_stitches / 2) }
  if half_stitches == 1 { "half a stitch" } else { "{half_stitches / 2}.5 stitches" }
}
