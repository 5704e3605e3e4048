// The gauge that most tests use.
import ./gauges { Gauge }

// A stitch is 5 mm wide and a row is 4 mm long, so that nothing is rounded.
pub const gauge = Gauge { stitches: 20, rows: 25, width: 10.0, length: 10.0 }
