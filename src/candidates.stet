// Collects counts that might make a shortlist, each with its own choice of lengths from one family,
// and knits them together.
import ./families { Dial }
import ./gauges { Centimeters }
import ./pattern { Range }
import ./plan { Leg }
import ./reach { Window }
import ./row { Count }
import ./shortlist { Offer, Shortlist, Survivor }
import ./sizes { Brief }
import ./sweep { Lane, Lanes }

// One request, and the distances from it that are being looked at, in millimeters.
pub data Goal { request: Size, distances: Window }

// What a group of counts has in common. Its choice is `length_gap` from the length that's wanted.
pub data Group { goal: Goal, choice: Int, length_gap: Int }

// `times` has how often each group works each leg. A lane's origin is its group's position times
// `groups_apart`, plus its count. `rows_worked` counts those that a vector of lanes has been taken
// through, since `add` last reported them.
pub type Candidates {
  lanes: Lanes = Lanes(),
  groups: List<Group> = [],
  times: List<Count> = [],
  rows_worked: Int = 0,
}

const groups_apart = 1 << 20

// Knitting this many at a time keeps the vectors full, and the shortlists up to date.
const batch_size = 256

pub fn Candidates.new() -> Candidates { Candidates {} }

// Each of the dials has to be at one length. This may knit some of the candidates. Returns the rows
// that have been worked since the last call, as a measure of effort.
pub fn Candidates.add(
  edit self,
  group: Group,
  counts: Range,
  legs: [Leg],
  dials: [Dial],
  brief: Brief,
  edit lists: [Shortlist],
) -> Int {
  for low in counts.low..=counts.high by batch_size {
    batch = Range { low, high: min(low + batch_size - 1, counts.high) }
    @lanes.cast_on(batch, i32(@groups.size * groups_apart + low))
    @groups.push(group)
    for leg in legs { @times.push(families.times_of(leg, dials).low) }
    if @lanes.size >= batch_size { @knit(legs, brief, edit lists) }
  }

  replace(edit @rows_worked, 0)
}

// Offers each candidate that works to its request's shortlist, and leaves none waiting.
pub fn Candidates.knit(edit self, legs: [Leg], brief: Brief, edit lists: [Shortlist]) {
  for index, leg in legs {
    if @lanes.size == 0 { break }
    match leg.times {
      :exactly(times) => @lanes.work(leg.pass, times)
      :section(_) => {
        passes =
          @lanes.work_each(leg.pass, origin => @times[origin / groups_apart * legs.size + index])
        @rows_worked += passes * leg.pass.rows
      }
    }

    @lanes.drop_failed((_, _) => {})
  }

  for index in 0..@lanes.size {
    Lane { origin, widest, is_symmetrical, .. } = @lanes.lane(index)
    if brief.search.only_symmetrical and not is_symmetrical { continue }

    Group { goal, choice, length_gap } = @groups[origin / groups_apart]
    width_gap = (brief.gauge.width_of(widest) - brief.search.requests[goal.request].width).abs()
    distance = width_gap.units + length_gap
    if goal.distances.low <= distance <= goal.distances.high {
      lane = Survivor { cast_on: origin % groups_apart, widest, is_symmetrical }
      lists[goal.request].add(Offer { distance: Centimeters.units(distance), choice, lane })
    }
  }

  @lanes.clear()
  @groups.clear()
  @times.clear()
}
