// Knits one starting count through a plan, and keeps a record of each row. Every size that's
// offered is knitted here, so the claims below hold for it.
import ./model { Shawl, after, after_row, repeated }
import ./needle { Needle, Reason, Worked }
import ./plan { PlannedRow, Stage, rows_in }
import ./row { Count }

// Rows are numbered from 1 as they're knitted, and `line` is in the pattern's file.
pub data Failure { row: Int, line: Int, reason: Reason }

pub spec fn fails_at(shawl: Shawl, failure: Failure) -> Bool {
  shawl.failing_line == failure.line and shawl.rows == failure.row
}

// `by_hand` is the same shawl, as the model has knitted it.
pub type Knitting {
  pub readonly cast_on: Count,
  pub readonly rows: List<Worked> = [],
  pub readonly by_hand: ProofOnly<Shawl>,
}
  // Each row uses exactly the stitches that the one before it made.
  claim if not @rows.is_empty() { @rows[0].used == @cast_on }
  claim every i in 1..@rows.size { @rows[i].used == @rows[i - 1].made.stitches }
  claim @by_hand == shawl_of(@cast_on, @rows)

// Returns what a record of rows adds up to.
spec fn shawl_of(cast_on: Int, rows: [Worked]) -> Shawl {
  claim result.rows == rows.size and result.failing_line is none
  claim result.loops == cast_on + rows.sum(worked => worked.loops)
  claim result.is_symmetrical == every worked in rows { worked.made.center == worked.made.stitches }

  last = rows.last() else return model.cast_on(cast_on)
  earlier = shawl_of(cast_on, rows[..rows.size - 1])
  Shawl {
    stitches: last.made.stitches,
    center: 2 * last.made.stitches - last.made.center,
    widest: max(earlier.widest, last.made.stitches),
    loops: earlier.loops + last.loops,
    rows: earlier.rows + 1,
    is_symmetrical: earlier.is_symmetrical and last.made.center == last.made.stitches,
  }
}

pub fn knit(stages: [Stage], cast_on: Count) -> Knitting {
  spec by_hand = after(model.cast_on(cast_on), rows_in(stages))
  claim if succeeds { result.cast_on == cast_on }

  // It works just when knitting by hand does, and otherwise fails on the same row.
  claim if succeeds { result.by_hand == by_hand and by_hand.failing_line is none }
  claim if fails failure { fails_at(by_hand, failure) }

  var knitting = Knitting { cast_on, by_hand: proof_only(model.cast_on(cast_on)) }
  knitting.work_stages(stages)
  knitting
}

fn Knitting.work_stages(edit self, stages: [Stage]) fails Failure {
  spec start = old @by_hand
  claim @cast_on == old @cast_on
  claim if succeeds { @by_hand == after(start, rows_in(stages)) }
  claim if fails failure { fails_at(after(start, rows_in(stages)), failure) }

  for at, stage in stages {
    invariant @by_hand == after(start, rows_in(stages[..at]))

    proof plan.after_stage(start, stages, at)

    match stage {
      :row(planned) => @work_row(planned)
      :repeat(pass, times) => @work_repeat(pass, times)
    }
  }
}

fn Knitting.work_repeat(edit self, pass: plan.Pass, times: Count) fails Failure {
  spec start = old @by_hand
  claim @cast_on == old @cast_on
  claim if succeeds { @by_hand == after(start, repeated(pass.written, times)) }
  claim if fails failure {
    fails_at(after(start, repeated(pass.written, times)), failure)
  }

  for done in 0..times {
    invariant @by_hand == after(start, repeated(pass.written, done))

    proof model.after_pass(start, pass.written, done, times)

    before = @next_needle()
    @work_stages(pass.stages)
    if @next_needle() == before { return @copy_pass(pass, times - done - 1) }
  }
}

// The last pass left the needle as it found it, so the rest would all do the same. A row can have
// thousands of increases to place, which makes it far quicker to copy than to work.
fn Knitting.copy_pass(edit self, pass: plan.Pass, times: Count) {
  for _ in 0..times * pass.rows { @rows.push(@rows[@rows.size - pass.rows]) }
}

fn Knitting.next_needle(self) -> Needle {
  if @rows.last() is some(last) { last.made.turned() } else { Needle.cast_on(@cast_on) }
}

fn Knitting.work_row(edit self, planned: PlannedRow) {
  claim @cast_on == old @cast_on
  claim if succeeds { @by_hand == after_row(old @by_hand, planned.written) }
  claim if fails failure { fails_at(after_row(old @by_hand, planned.written), failure) }

  worked = @next_needle().work(planned) catch reason {
    fail Failure { row: @rows.size + 1, line: planned.line, reason }
  }

  @by_hand = proof_only(after_row(@by_hand, planned.written))
  @rows.push(worked)
}

pub fn Knitting.is_symmetrical(self) -> Bool {
  // After every row, there are as many half stitches before the center as after it.
  claim result == every worked in @rows {
    worked.made.center == 2 * worked.made.stitches - worked.made.center
  }

  claim result == @by_hand.is_symmetrical

  @rows.all(worked => worked.made.center == worked.made.stitches)
}

// Returns the most stitches that are ever on the needle.
pub fn Knitting.widest(self) -> Count {
  claim result == @by_hand.widest

  var widest = @cast_on
  for at, worked in @rows {
    invariant widest == shawl_of(@cast_on, @rows[..at]).widest

    widest = max(widest, worked.made.stitches)
  }

  widest
}

// Each stitch that's cast on takes one loop of yarn.
pub fn Knitting.loops(self) -> Int {
  claim result == @by_hand.loops

  @cast_on + @rows.sum(worked => worked.loops)
}
