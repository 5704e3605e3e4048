// The command: it reads the options and the pattern, and prints what was asked for.
import cli
import io
import system
import ./counts
import ./pattern { Pattern, Range }
import ./pattern_file
import ./report

// Finds the starting stitch counts for which every row of a lace pattern comes out even.
data Options {
  pattern: cli.File,
  counts: List<Range>,  // say whether these counts work, or where they first fail
}

Options is cli.Cli { pattern as "PATTERN", counts as "-c --count N[..M]" }

// The command line or the pattern can't be used.
data Refusal { message: Text }

fn load_pattern(options: Options) -> Pattern {
  text = io.read_text(options.pattern.path()) catch e { fail Refusal { message: e.unquoted() } }
  pattern_file.parse(text) catch e {
    place = if e.line is some(line) { ":{line}" } else { "" }
    fail Refusal { message: "{options.pattern.text()}{place}: {e.message}" }
  }
}

fn print_counts(pattern: Pattern, range: Range, print: fn([u8]) fails io.Error) {
  for index, verdict in counts.judge(pattern, range) {
    print(report.count_line(pattern, range.low + index, verdict))
  }
}

fn complain(exit_code: u8, message: Str) -> u8 {
  io.report(exit_code, "stitches: {system.unquoted_line(message)}")
}

fn main() -> u8 {
  options = cli.read<Options>("stitches") catch e { return cli.report(e) }
  pattern = load_pattern(options) catch refusal { return complain(2, refusal.message) }
  ranges = if options.counts.is_empty() { [pattern.cast_on] } else { options.counts }
  io.with_stdout(print => {
    for range in ranges { print_counts(pattern, range, print) }
  }) catch e {
    return complain(3, "the output is incomplete: {e.text()}")
  }

  0
}
