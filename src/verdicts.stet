// Adds up how each count fares with the choices that have been tried.
import ./outcomes { works }
import ./pattern { Range }
import ./reach { Window }
import ./row { Count, max_count }

// A count's best choice is a symmetrical one, or else one that works, or else the one that gets
// furthest. Of equals, it's the first. `working` is how many choices work.
pub data Verdict { choice: Int = 0, score: Int = 0, working: Int = 0 }

inline fn Verdict.has_better_choice(self, other: Verdict) -> Bool {
  @score > other.score or (@score == other.score and @choice < other.choice)
}

inline fn Verdict.add(edit self, other: Verdict) {
  @working += other.working
  if other.has_better_choice(self) { (@choice, @score) = (other.choice, other.score) }
}

// Verdicts that come round again and again over some counts. A count's is at its remainder.
pub data Cycle { counts: Range, verdicts: List<Verdict> }

// Adds to `verdicts`, whose first is for the count `lowest`, those of the counts in `wanted`.
fn Cycle.spread(self, wanted: Range, edit verdicts: [Verdict], lowest: Count) {
  var count = max(wanted.low, @counts.low)
  end = min(wanted.high, @counts.high) + 1
  var at = count % @verdicts.size
  while count < end {
    size = min(@verdicts.size - at, end - count)
    add_each(edit verdicts[count - lowest..][..size], @verdicts[at..][..size])
    (count, at) = (count + size, 0)
  }
}

inline fn add_each(edit verdicts: [Verdict], others: [Verdict]) {
  require verdicts.size == others.size

  for index, other in others { verdicts[index].add(other) }
}

// A count's verdict is the sum of its own in `singles`, which starts at `lowest` and goes only as
// far as it has to, and those in the cycles. Cycles are kept by their period and their last count.
pub type Verdicts {
  lowest: Count,
  singles: List<Verdict> = [],
  cycles: Map<(Size, Count), Cycle> = Map(),
  held_in_cycles: Size = 0,
}

// Past this, cycles are spread over the counts to save memory.
const max_held_in_cycles = 8192

pub fn Verdicts.new(lowest: Count) -> Verdicts { Verdicts { lowest } }

// Adds a verdict for each of the counts, which `verdict_at` is asked for by position.
pub inline fn Verdicts.add_singles(edit self, counts: Range, verdict_at: fn(Size) -> Verdict) {
  @singles.grow_to(counts.high - @lowest + 1, Verdict {})
  for index, edit verdict in @singles[counts.low - @lowest..][..counts.size()] {
    verdict.add(verdict_at(index))
  }
}

fn Verdicts.spread(edit self, cycle: Cycle, wanted: Range) {
  @singles.grow_to(wanted.high - @lowest + 1, Verdict {})
  cycle.spread(wanted, edit @singles, @lowest)
}

pub fn Verdicts.add_cycle(edit self, take cycle: Cycle) {
  key = (cycle.verdicts.size, cycle.counts.high)
  edit known = @cycles.get(key) else {
    @held_in_cycles += cycle.verdicts.size
    @cycles[key] = cycle
    if @held_in_cycles > max_held_in_cycles { @spread_cycles() }
    return
  }

  // The one that starts sooner is spread as far as the other's start.
  if cycle.counts.low > known.counts.low { swap(edit cycle, edit known) }
  add_each(edit known.verdicts, cycle.verdicts)
  start = known.counts.low
  if cycle.counts.low < start {
    @spread(cycle, Range { low: cycle.counts.low, high: start - 1 })
  }
}

// Most of a cycle is counts that fail early, and have already done better with another choice. So a
// verdict is only spread if it works, or improves on the worst that any of the counts has.
fn Verdicts.spread_cycles(edit self) {
  var first = max_count, last = 0
  for _, cycle in @cycles {
    (first, last) = (min(first, cycle.counts.low), max(last, cycle.counts.high))
  }

  @singles.grow_to(last - @lowest + 1, Verdict {})
  var worst = copy @singles[first - @lowest]
  for verdict in @singles[first - @lowest..last - @lowest + 1] {
    if worst.has_better_choice(verdict) { worst = verdict }
  }

  for _, cycle in @cycles {
    period = cycle.verdicts.size
    for remainder, verdict in cycle.verdicts {
      if verdict.working == 0 and not verdict.has_better_choice(worst) { continue }

      var count = cycle.counts.low + (remainder - cycle.counts.low).floor_mod(period)
      while count <= cycle.counts.high {
        @singles[count - @lowest].add(verdict)
        count += period
      }
    }
  }

  @cycles.clear()
  @held_in_cycles = 0
}

// Both have to start at the same count.
pub fn Verdicts.add_all(edit self, take other: Verdicts) {
  if other.singles.size > @singles.size { swap(edit @singles, edit other.singles) }
  add_each(edit @singles[..other.singles.size], other.singles)
  for _, cycle in other.cycles { @add_cycle(cycle) }
}

// Returns a range with every count that has been given a verdict that passes, or none if none has.
pub fn Verdicts.span_where(self, passes: fn(Verdict) -> Bool) -> Range? {
  var span = Window.empty()
  if @singles.find_where(passes) is some(first) and @singles.find_last_where(passes) is some(last) {
    span = Window { low: @lowest + first, high: @lowest + last }
  }

  for _, cycle in @cycles {
    if not cycle.verdicts.any(passes) { continue }
    span = span.spanning(Window { low: cycle.counts.low, high: cycle.counts.high })
  }

  span.range()
}

// Returns a verdict for each count, in order.
pub fn Verdicts.list(self, counts: Range) -> List<Verdict> {
  var verdicts =
    copy @singles[min(counts.low - @lowest, @singles.size)..].first_items(counts.size())
  verdicts.grow_to(counts.size(), Verdict {})
  for _, cycle in @cycles { cycle.spread(counts, edit verdicts, counts.low) }
  verdicts
}
