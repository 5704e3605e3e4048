// Words the line for each count. The lanes' verdict is checked by the integer code first, and a
// disagreement stops the program before it's printed.
import ./checker { Checker }
import ./knitting { Failure }
import ./needle { Part, Reason }
import ./pattern { Pattern, Range, add_choice }
import ./row { Count, max_count }
import ./verdicts { Verdict, Verdicts }

// Each page is written on a core of its own, and then they're all printed.
const pages_at_once = 4
const page_size = 256

type Page { checker: Checker, text: Text = "", lengths: List<Count> = [] }

// Prints a line for each count, which says whether it works or where it first fails.
pub fn print_all<E>(pattern: Pattern, counts: Range, found: Verdicts, print: fn([u8]) fails E) {
  blank = Page { checker: Checker(pattern) }
  var pages = List.filled(min(pages_at_once, counts.size().ceil_div(page_size)), blank)
  for first in counts.low..=counts.high by pages_at_once * page_size {
    pages.parallel_each((index, edit page) => {
      page.text.clear()
      low = first + index * page_size
      if low > counts.high { return }

      for at, verdict in found.list(Range { low, high: min(low + page_size - 1, counts.high) }) {
        page.add_line(low + at, verdict)
      }
    })

    for page in pages { print(page.text) }
  }
}

fn Page.add_line(edit self, cast_on: Count, verdict: Verdict) {
  @checker.families.locate(verdict.choice, edit @lengths)
  add_choice(edit @text, cast_on, @checker.families.pattern.sections, @lengths)
  match @checker.confirm(@lengths, cast_on, verdict.score) {
    :fails_with(failure) => add_failure(edit @text, failure)
    :works(is_symmetrical) => {
      @text.add(if is_symmetrical { ": works, symmetrical" } else { ": works" })
      if verdict.working > 1 { @text.add(" (one of {verdict.working} choices that work)") }
    }
  }

  @text.push('\n')
}

// Returns the line for a count that fails, with no newline.
pub fn failure_line(pattern: Pattern, cast_on: Count, lengths: [Count], failure: Failure) -> Text {
  var text = ""
  add_choice(edit text, cast_on, pattern.sections, lengths)
  add_failure(edit text, failure)
  text
}

inline fn add_failure(edit text: Text, failure: Failure) {
  Failure { row, line, reason } = failure
  text.add(": fails at row {row} (line {line}), {reason_text(reason)}")
}

fn reason_text(reason: Reason) -> Text {
  match reason {
    :empty_needle => "no stitches are left"
    :misfit(part, available, fixed, repeat) => misfit_text(part, available, fixed, repeat)
    :off_center(half_stitches) => "the motif is {halves_text(half_stitches)} off center"
    :no_room_for_motif => "the motif would reach past the edge"
    :too_many_stitches => "it makes more than {max_count.with_commas()} stitches"
  }
}

table place_text(part: Part) -> Str {
  :whole_row     => ""
  :before_center => " before the motif"
  :after_center  => " after the motif"
}

fn misfit_text(part: Part, available: Int, fixed: Int, repeat: Int?) -> Text {
  has = "it has {stitches_text(available)}{place_text(part)}"
  repeat_uses = repeat else return "{has} and needs {fixed}"
  if available < fixed { return "{has} and needs at least {fixed}" }
  "{has}, and repeats of {repeat_uses} leave {(available - fixed) % repeat_uses} over"
}

fn stitches_text(count: Int) -> Text { count.with_noun("stitch", "stitches") }

fn halves_text(half_stitches: Int) -> Text {
  if half_stitches % 2 == 0 { return stitches_text(half_stitches / 2) }
  if half_stitches == 1 { "half a stitch" } else { "{half_stitches / 2}.5 stitches" }
}
