// Knits one starting count through a plan, and keeps a record of each row. Every size that's
// offered is knitted here, so the claims below hold for it.
import ./model { Shawl, after, after_row, repeated }
import ./needle { Needle, Reason, Worked, is_by_hand }
import ./plan { PlannedRow, Stage, rows_in }
import ./row { Count }

// Rows are numbered from 1 as they're knitted, and `line` is in the pattern's file.
pub data Failure { row: Int, line: Int, reason: Reason }

pub spec fn fails_at(shawl: Shawl, failure: Failure) -> Bool {
  shawl.failing_line == failure.line and shawl.rows == failure.row
}

// `by_hand` is the same shawl, as the model has knitted it from the `written` rows.
pub type Knitting {
  pub readonly cast_on: Count,
  pub readonly rows: List<Worked> = [],
  pub readonly by_hand: ProofOnly<Shawl>,
  pub readonly written: ProofOnly<List<model.Row>> = proof_only([]),
}
  // Each row uses exactly the stitches that the one before it made.
  claim if not @rows.is_empty() { @rows[0].used == @cast_on }
  claim every i in 1..@rows.size { @rows[i].used == @rows[i - 1].made.stitches }
  claim @by_hand == shawl_of(@cast_on, @rows)
  claim is_record(@cast_on, @rows, @written)

spec data Start { stitches: Int, center: Int }

// This is `needle_at`, for the claims.
spec fn start_of(cast_on: Int, rows: [Worked], at: Int) -> Start {
  before = rows.get(at - 1) else return Start { stitches: cast_on, center: cast_on }
  Start { stitches: before.made.stitches, center: 2 * before.made.stitches - before.made.center }
}

// Each row is what its written row does by hand, to the needle that the one before it left.
spec fn is_record(cast_on: Int, rows: [Worked], written: [model.Row]) -> Bool {
  rows.size == written.size and every i in 0..rows.size {
    start = start_of(cast_on, rows, i)
    is_by_hand(rows[i], written[i].layout, start.stitches, start.center)
  }
}

// Each row of a record starts with the needle that knitting the earlier rows by hand leaves.
pub proof fn starts_by_hand(knitted: Knitting, at: Int) {
  require 0 <= at < knitted.rows.size

  spec before = after(model.cast_on(knitted.cast_on), knitted.written[..at])
  claim before.failing_line is none
  claim is_by_hand(knitted.rows[at], knitted.written[at].layout, before.stitches, before.center)
  claim Start { stitches: before.stitches, center: before.center }
    == start_of(knitted.cast_on, knitted.rows, at)

  if at > 0 { starts_by_hand(knitted, at - 1) }
}

// Returns what a record of rows adds up to.
spec fn shawl_of(cast_on: Int, rows: [Worked]) -> Shawl {
  claim result.rows == rows.size and result.failing_line is none
  claim result.loops == cast_on + rows.sum(worked => worked.loops)
  claim result.is_symmetrical == every worked in rows { worked.made.center == worked.made.stitches }

  last = rows.last() else return model.cast_on(cast_on)
  earlier = shawl_of(cast_on, rows[..rows.size - 1])
  Shawl {
    stitches: last.made.stitches,
    center: 2 * last.made.stitches - last.made.center,
    widest: max(earlier.widest, last.made.stitches),
    loops: earlier.loops + last.loops,
    rows: earlier.rows + 1,
    is_symmetrical: earlier.is_symmetrical and last.made.center == last.made.stitches,
  }
}

pub fn knit(stages: [Stage], cast_on: Count) -> Knitting {
  spec by_hand = after(model.cast_on(cast_on), rows_in(stages))
  claim if succeeds {
    result.cast_on == cast_on and result.written == rows_in(stages)
  }

  // It works just when knitting by hand does, and otherwise fails on the same row.
  claim if succeeds { result.by_hand == by_hand and by_hand.failing_line is none }
  claim if fails failure { fails_at(by_hand, failure) }

  var knitting = Knitting { cast_on, by_hand: proof_only(model.cast_on(cast_on)) }
  knitting.work_stages(stages)
  knitting
}

fn Knitting.work_stages(edit self, stages: [Stage]) fails Failure {
  spec start = old @by_hand
  claim @cast_on == old @cast_on
  claim if succeeds { @by_hand == after(start, rows_in(stages)) }
  claim if succeeds { @written == old @written + rows_in(stages) }
  claim if fails failure { fails_at(after(start, rows_in(stages)), failure) }

  for at, stage in stages {
    invariant @by_hand == after(start, rows_in(stages[..at]))
    invariant @written == old @written + rows_in(stages[..at])

    proof plan.after_stage(start, stages, at)

    match stage {
      :row(planned) => @work_row(planned)
      :repeat(pass, times) => @work_repeat(pass, times)
    }
  }
}

fn Knitting.work_repeat(edit self, pass: plan.Pass, times: Count) fails Failure {
  spec start = old @by_hand
  claim @cast_on == old @cast_on
  claim if succeeds { @by_hand == after(start, repeated(pass.written, times)) }
  claim if succeeds { @written == old @written + repeated(pass.written, times) }
  claim if fails failure {
    fails_at(after(start, repeated(pass.written, times)), failure)
  }

  for done in 0..times {
    invariant @by_hand == after(start, repeated(pass.written, done))

    proof model.after_pass(start, pass.written, done, times)

    if done > 0 and @needle_at(@rows.size - pass.rows) == @needle_at(@rows.size) {
      @copy_pass(pass)
    } else {
      @work_stages(pass.stages)
    }
  }
}

// The last pass left the needle as it found it, so the next would do just the same. A row can have
// thousands of increases to place, which makes it far quicker to copy than to work.
fn Knitting.copy_pass(edit self, pass: plan.Pass) {
  proved require pass.rows <= @rows.size and @written[@rows.size - pass.rows..] == pass.written
  proved require start_of(@cast_on, @rows, @rows.size - pass.rows)
    == start_of(@cast_on, @rows, @rows.size)
  claim @cast_on == old @cast_on
  claim @by_hand == after(old @by_hand, pass.written)
  claim @written == old @written + pass.written

  for at in 0..pass.rows {
    invariant @written == old @written + pass.written[..at]
    invariant start_of(@cast_on, @rows, @rows.size - pass.rows)
      == start_of(@cast_on, @rows, @rows.size)

    @add_row(@rows[@rows.size - pass.rows], proof_only(pass.written[at]))
  }
}

// Returns the needle that the row at this position starts with.
fn Knitting.needle_at(self, at: Int) -> Needle {
  if at == 0 { Needle.cast_on(@cast_on) } else { @rows[at - 1].made.turned() }
}

fn Knitting.work_row(edit self, planned: PlannedRow) {
  claim @cast_on == old @cast_on
  claim if succeeds { @by_hand == after_row(old @by_hand, planned.written) }
  claim if succeeds { @written == old @written + [planned.written] }
  claim if fails failure { fails_at(after_row(old @by_hand, planned.written), failure) }

  worked = @needle_at(@rows.size).work(planned) catch reason {
    fail Failure { row: @rows.size + 1, line: planned.line, reason }
  }

  @add_row(worked, planned.written)
}

fn Knitting.add_row(edit self, worked: Worked, written: ProofOnly<model.Row>) {
  spec start = start_of(old @cast_on, old @rows, old @rows.size)
  proved require is_by_hand(worked, written.layout, start.stitches, start.center)
  claim @cast_on == old @cast_on and @rows == old @rows + [worked]
  claim @by_hand == after_row(old @by_hand, written) and @written == old @written + [written]

  @by_hand = proof_only(after_row(@by_hand, written))
  @written = proof_only(@written + [written])
  @rows.push(worked)
}

pub fn Knitting.is_symmetrical(self) -> Bool {
  // After every row, there are as many half stitches before the center as after it.
  claim result == every worked in @rows {
    worked.made.center == 2 * worked.made.stitches - worked.made.center
  }

  claim result == @by_hand.is_symmetrical

  @rows.all(worked => worked.made.center == worked.made.stitches)
}

// Returns the most stitches that are ever on the needle.
pub fn Knitting.widest(self) -> Count {
  claim result == @by_hand.widest

  var widest = @cast_on
  for at, worked in @rows {
    invariant widest == shawl_of(@cast_on, @rows[..at]).widest

    widest = max(widest, worked.made.stitches)
  }

  widest
}

// Each stitch that's cast on takes one loop of yarn.
pub fn Knitting.loops(self) -> Int {
  claim result == @by_hand.loops

  @cast_on + @rows.sum(worked => worked.loops)
}
