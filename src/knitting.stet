// Knits one starting count through a plan, and keeps a record of each row. Every size that's
// offered is knitted here, so the claims below hold for it.
import ./needle { Needle, Reason, Worked }
import ./plan { PlannedRow, Stage }
import ./row { Count }

// Rows are numbered from 1 as they're knitted, and `line` is in the pattern's file.
pub data Failure { row: Int, line: Int, reason: Reason }

pub type Knitting { pub readonly cast_on: Count, pub readonly rows: List<Worked> = [] }
  // Each row uses exactly the stitches that the one before it made.
  claim if not @rows.is_empty() { @rows[0].used == @cast_on }
  claim every i in 1..@rows.size { @rows[i].used == @rows[i - 1].made.stitches }

pub fn knit(stages: [Stage], cast_on: Count) -> Knitting {
  claim if succeeds { result.cast_on == cast_on }

  var knitting = Knitting { cast_on }
  knitting.work_stages(stages)
  knitting
}

fn Knitting.work_stages(edit self, stages: [Stage]) fails Failure {
  claim @cast_on == old @cast_on

  for stage in stages {
    match stage {
      :row(planned) => @work_row(planned)
      :repeat(pass, times) => for _ in 0..times { @work_stages(pass.stages) }
    }
  }
}

fn Knitting.work_row(edit self, planned: PlannedRow) {
  on_needle = if @rows.last() is some(last) { last.made.turned() } else { Needle.cast_on(@cast_on) }
  worked = on_needle.work(planned) catch reason {
    fail Failure { row: @rows.size + 1, line: planned.line, reason }
  }

  @rows.push(worked)
}

pub fn Knitting.is_symmetrical(self) -> Bool {
  // After every row, there are as many half stitches before the center as after it.
  claim result == every worked in @rows {
    worked.made.center == 2 * worked.made.stitches - worked.made.center
  }

  @rows.all(worked => worked.made.center == worked.made.stitches)
}

// Returns the most stitches that are ever on the needle.
pub fn Knitting.widest(self) -> Count {
  var widest = @cast_on
  for worked in @rows { widest = max(widest, worked.made.stitches) }
  widest
}

// Each stitch that's cast on takes one loop of yarn.
pub fn Knitting.loops(self) -> Int { @cast_on + @rows.sum(worked => worked.loops) }
