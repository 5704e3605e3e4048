// Walks the lanes through one choice of lengths, so that tests can see what became of each.
import ./pattern { Range }
import ./plan { Leg }
import ./row { Count }
import ./shortlist { Survivor }
import ./sweep { Lane, Lanes }

// `failing_rows` has an item for each count, which is 0 if no row fails. The survivors are in
// order.
pub data Sweep { failing_rows: List<u32>, survivors: List<Survivor>, rows: Count }

pub const batch_size = 4096

pub fn sweep(legs: [Leg], lengths: [Count], counts: Range) -> Sweep {
  var failing_rows = List.filled(counts.size(), u32(0)), survivors = List<Survivor>()
  for low in counts.low..=counts.high by batch_size {
    var walked = Lanes()
    walked.cast_on(Range { low, high: min(low + batch_size - 1, counts.high) }, i32(low))
    for leg in legs {
      walked.work(leg.pass, leg.times.given(lengths))
      walked.drop_failed((cast_on, failing_row) => {
        failing_rows[cast_on - counts.low] = u32(failing_row)
      })
    }

    for index in 0..walked.size {
      Lane { origin, widest, is_symmetrical, .. } = walked.lane(index)
      survivors.push(Survivor { cast_on: origin, widest, is_symmetrical })
    }
  }

  Sweep { failing_rows, survivors, rows: legs.sum(leg => leg.pass.rows * leg.times.given(lengths)) }
}
