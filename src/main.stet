// The command: it reads the options and the pattern, and prints what was asked for.
import cli
import io
import parallel
import system
import ./condense
import ./count_lines
import ./counts
import ./own_gauge { OwnGauge }
import ./pattern { Pattern, Range }
import ./pattern_file
import ./picks { Pick, pick_count, pick_size }
import ./sheet
import ./shortlist { Limit, Offer }
import ./size_table
import ./sizes { Request, Search }
import ./swatch { Fabric }

// Finds the starting stitch counts for which every row of a lace pattern comes out even.
data Options {
  pattern: cli.File,
  sizes: List<Request>,          // list the workable sizes near this one, in centimeters
  nearest: Limit = 3,            // how many to list for each size
  symmetrical: Bool,             // list only symmetrical sizes
  gauge: OwnGauge?,              // work out sizes and yarn at this many stitches and rows to 10 cm
  counts: List<Range>,           // say whether these counts work, or where they first fail
  lengths: List<(Text, Range)>,  // try only these lengths of a section
  write: Bool,                   // write out each size and count, row by row
}

Options is cli.Cli {
  pattern as "PATTERN",
  sizes as "-s --size WIDTH[xLENGTH]",
  nearest as "-n --nearest N",
  gauge as "--gauge STITCHESxROWS",
  counts as "-c --count N[..M]",
  lengths as "-w --with SECTION=N[..M]"
}

// The command line or the pattern can't be used.
data Refusal { message: Text }

fn load_pattern(options: Options) -> Pattern {
  text = io.read_text(options.pattern.path()) catch e { fail Refusal { message: e.unquoted() } }
  pattern_file.parse(text) catch e {
    place = if e.line is some(line) { ":{line}" } else { "" }
    fail Refusal { message: "{options.pattern.text()}{place}: {e.message}" }
  }
}

// A section can't be widened, since the pattern was only checked for the lengths that it gives.
fn narrow_section(edit pattern: Pattern, name: Str, wanted: Range) {
  edit section = pattern.sections.first_where(each => each.name == name)
    else fail Refusal { message: "the pattern has no section named '{name}'" }
  if wanted.low < section.lengths.low or wanted.high > section.lengths.high {
    fail Refusal { message: "{name} has to be within {section.lengths}" }
  }

  section.lengths = wanted
}

// Returns none if the pattern has no swatch.
fn fabric_of(pattern: Pattern, options: Options) -> Fabric? {
  swatch = try pattern.swatch
  Fabric { gauge: options.gauge?.gauge() else swatch.gauge, swatch }
}

// The sizes that are offered for one request, nearest first.
data Listing { request: Request, fabric: Fabric, offers: List<Offer> }

// Returns a listing for each requested size, or none if no size is workable.
fn find_sizes(pattern: Pattern, options: Options, limit: Limit) -> List<Listing>? {
  if options.sizes.is_empty() { return [] }

  fabric = fabric_of(pattern, options)
    else fail Refusal { message: "--size needs a pattern with a swatch" }
  search = Search { requests: options.sizes, limit, only_symmetrical: options.symmetrical }
  var listings = List<Listing>()
  for index, offers in take sizes.nearest(condense.for_search(pattern), fabric.gauge, search) {
    listings.push(Listing { request: options.sizes[index], fabric, offers })
  }

  if listings.all(listing => listing.offers.is_empty()) { none } else { listings }
}

fn print_counts(pattern: Pattern, options: Options, print: fn([u8]) fails io.Error) {
  asks_nothing = options.counts.is_empty() and options.sizes.is_empty()
  ranges = if asks_nothing { [pattern.cast_on] } else { options.counts }
  condensed = condense.for_search(pattern)
  for range in ranges {
    count_lines.print_all(pattern, range, counts.judge(condensed, range), print)
  }
}

fn complain(exit_code: u8, message: Str) -> u8 {
  io.report(exit_code, "stitches: {system.unquoted_line(message)}")
}

fn complain_of_sizes(pattern: Pattern, options: Options) -> u8 {
  kind = if options.symmetrical { "symmetrical size" } else { "size" }
  complain(1, "no {kind} works. To see how each count fares, add --count {pattern.cast_on}")
}

// Prints a sheet for each size and count, or none unless they all work.
fn write_sheets(pattern: Pattern, options: Options) -> u8 {
  if options.sizes.is_empty() and options.counts.is_empty() {
    fail Refusal { message: "--write needs a --size or a --count" }
  }

  if options.counts.first_where(range => range.size() > 1) is some(range) {
    fail Refusal { message: "--write needs a single count for each --count, not {range}" }
  }

  var picks = List<Pick>(), exit_code: u8 = 0
  match find_sizes(pattern, options, limit: 1) {
    some(listings) => for Listing { request, fabric, offers } in listings {
      picks.push(pick_size(pattern, fabric, request, offers[0]))
    }
    none => exit_code = complain_of_sizes(pattern, options)
  }

  condensed = condense.for_search(pattern)
  for range in options.counts {
    match pick_count(pattern, range.low, counts.judge(condensed, range)) {
      :works(pick) => picks.push(pick)
      :fails_with(line) => {
        io.print_error(line)
        exit_code = 1
      }
    }
  }

  if exit_code != 0 { return exit_code }

  io.with_stdout(
    print => for index, pick in picks {
      if index > 0 { print("\n") }
      sheet.print_sheet(pattern, fabric_of(pattern, options), pick, print)
    }
  )

  0
}

fn run(options: Options) -> u8 {
  var pattern = load_pattern(options)
  if options.gauge is not none and pattern.swatch is none {
    fail Refusal { message: "--gauge needs a pattern with a swatch" }
  }

  for (name, wanted) in options.lengths { narrow_section(edit pattern, name, wanted) }
  if options.write { return write_sheets(pattern, options) }

  listings = find_sizes(pattern, options, options.nearest)
  tables = parallel.map(
    listings else [],
    each => size_table.text(pattern, each.fabric, each.request, each.offers),
  )
  io.with_stdout(print => {
    if not tables.is_empty() {
      print(tables.join("\n"))
      if not options.counts.is_empty() { print("\n") }
    }

    print_counts(pattern, options, print)
  })

  if listings is none { complain_of_sizes(pattern, options) } else { 0 }
}

fn main() -> u8 {
  options = cli.read<Options>("stitches") catch e { return cli.report(e) }
  run(options) catch e {
    match e {
      Refusal(refusal) => complain(2, refusal.message)
      io.Error(error) => complain(3, "the output is incomplete: {error.text()}")
    }
  }
}
