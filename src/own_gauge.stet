// The gauge that a knitter counts in their own work, and gives with `--gauge`.
import ./gauges { Centimeters, Gauge }
import ./row { Count }

type Tenths = Decimal(1)

// How many stitches or rows there are to 10 cm.
pub type Density = Tenths where 0.1 <= it <= 1000

pub data OwnGauge { stitches: Density, rows: Density }

pub OwnGauge is Shown {
  fn text(self) -> Text {
    "{@stitches.text().without_trailing_zeros()}x{@rows.text().without_trailing_zeros()}"
  }
}

pub OwnGauge is FromText {
  misfit = "has to be stitches and rows to 10 cm, each from 0.1 to 1000 with at most one decimal, such as 17.5x24"

  fn read(text: Str) -> OwnGauge? {
    (first, rest) = text.cut('x')
    OwnGauge { stitches: try read_density(first), rows: try read_density(try rest) }
  }
}

// `Tenths.read` alone would also take a sign, an exponent, a bare point or more zeros after it.
fn read_density(text: Str) -> Density? {
  (whole, rest) = text.cut('.')
  decimals = rest else "0"
  if whole.parse_digits(10) is none or decimals.size != 1 { return none }
  Density.of(try Tenths.read(text))
}

// Tenths of a stitch to 10 cm are whole stitches to a meter, so nothing is rounded here.
pub fn OwnGauge.gauge(self) -> Gauge {
  claim every stitches: Count { comes_to(stitches, @stitches, result.width_of(stitches)) }
  claim every rows: Count { comes_to(rows, @rows, result.length_of(rows)) }

  Gauge { stitches: @stitches.units, rows: @rows.units, width: 100.0, length: 100.0 }
}

// The measure is within half a millimeter of `count / density` times 100 mm.
spec fn comes_to(count: Count, density: Density, measure: Centimeters) -> Bool {
  2 * (measure.units * density.units - 1000 * count).abs() <= density.units
}

test "a gauge is two numbers, each with at most one decimal" {
  expect OwnGauge.read("16x24") == OwnGauge { stitches: 16.0, rows: 24.0 }
  expect OwnGauge.read("17.5x24.0") == OwnGauge { stitches: 17.5, rows: 24.0 }
  expect OwnGauge.read("0.1x1000") == OwnGauge { stitches: 0.1, rows: 1000.0 }
  expect OwnGauge.read(each("", "16", "16x24x3", "16X24", "16 x 24", "16,24")) is none
}

test "no other number is taken for the stitches or the rows" {
  out_of_range = ["0", "0.0", "1000.1", "99999999999999999999"]
  misspelled = ["", "16.25", "16.50", "16.", ".5", "1.e", "+16", "-16", "1e2", "1.6e1", "1,5"]
  for bad in out_of_range[..] + misspelled {
    expect OwnGauge.read("{bad}x24") is none
    expect OwnGauge.read("16x{bad}") is none
  }
}

test "every gauge is read back from its text" {
  for tenths in 1..=10_000 {
    own = OwnGauge { stitches: Tenths.units(tenths), rows: Tenths.units(10_001 - tenths) }
    expect OwnGauge.read("{own}") == own
  }
}
