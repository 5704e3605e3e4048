import sim
import ./disagreements { is_stopped, mesh }
import ./outcomes { symmetrical, works }
import ./pattern_file

fn print_line(cast_on: Count, score: Int) {
  var found = Verdicts(cast_on)
  found.add_singles(Range.single(cast_on), _ => Verdict { score })
  pattern = pattern_file.parse(mesh) catch _ { panic("the pattern is good") }
  print_all(pattern, Range.single(cast_on), found, _ => {})
}

test "a count's line isn't printed if the lanes got it wrong" {
  sim.allow_panics(9)
  for (cast_on, right) in [(4, 2), (5, 1), (6, symmetrical)] {
    for score in [1, 2, works, symmetrical] {
      expect is_stopped(() => print_line(cast_on, score)) == (score != right)
    }
  }
}
