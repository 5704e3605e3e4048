// Works out the figures that are printed about a size. Whatever the lanes offered is knitted again
// here by the integer code, and a disagreement stops the program before it's printed.
import ./checker { disagreement }
import ./gauges { Centimeters, is_nearest }
import ./knitting { Knitting }
import ./model
import ./pattern { Pattern }
import ./plan
import ./row { Count }
import ./shortlist { Offer, Survivor }
import ./sizes { Request }
import ./swatch { Fabric }

// `yarn` is in meters.
pub data Measures {
  widest: Count,
  width: Centimeters,
  length: Centimeters,
  cast_on: Count,
  rows: Count,
  yarn: i128,
  is_symmetrical: Bool,
}

fn Measures.distance_from(self, request: Request) -> Centimeters {
  (@width - request.width).abs() + (@length - (request.length else @length)).abs()
}

pub fn measure_offer(
  pattern: Pattern,
  lengths: [Count],
  fabric: Fabric,
  request: Request,
  offer: Offer,
) -> Measures {
  size = measure(pattern, lengths, offer.lane, fabric)
  if size.distance_from(request) != offer.distance { panic(disagreement) }
  size
}

fn measure(pattern: Pattern, lengths: [Count], lane: Survivor, fabric: Fabric) -> Measures {
  spec by_hand = model.knit(pattern.steps, lengths, result.cast_on)

  // Knitted one stitch at a time, the size works, and is just as the table says.
  claim by_hand.failing_line is none
  claim result.is_symmetrical == by_hand.is_symmetrical and result.rows == by_hand.rows
  claim is_nearest(result.width, fabric.gauge.width, by_hand.widest, fabric.gauge.stitches)
  claim is_nearest(result.length, fabric.gauge.length, by_hand.rows, fabric.gauge.rows)

  // The yarn doesn't run out, and less than a meter is left.
  claim fabric.is_enough(result.yarn, by_hand.loops)
  claim not fabric.is_enough(result.yarn - 1, by_hand.loops)

  knitted = knitting.knit(plan.plan(pattern, lengths), lane.cast_on) catch _ { panic(disagreement) }
  size = measures_of(knitted, fabric)
  if size.widest != lane.widest or size.is_symmetrical != lane.is_symmetrical {
    panic(disagreement)
  }

  size
}

pub fn measures_of(knitted: Knitting, fabric: Fabric) -> Measures {
  widest = knitted.widest()
  Measures {
    widest,
    width: fabric.gauge.width_of(widest),
    length: fabric.gauge.length_of(knitted.rows.size),
    cast_on: knitted.cast_on,
    rows: knitted.rows.size,
    yarn: fabric.yarn_for(knitted.loops()),
    is_symmetrical: knitted.is_symmetrical(),
  }
}
