// Lays a square grid of bolts on a face, and finds how many of them a block can get.
import ./site { Bench }

// Printed lengths are exact, so they multiply out just as they do by hand.
pub type Metres = Decimal(1)
pub type Spacing = Metres where 1.0 <= it <= 4.0

// Lengths within this many metres are equal, so that rounding never decides a count.
pub const hair = 1e-9

// `face_length` is measured down the slope, from the crest to the toe.
pub data Grid { spacing: Spacing, rows: Size, face_length: F64 }

pub fn Grid.new(bench: Bench, spacing: Spacing) -> Grid {
  face_length = bench.height_m / bench.slope.to_radians().sin()
  var rows = 0
  while below_crest(rows, spacing) < face_length - hair { rows += 1 }
  Grid { spacing, rows, face_length }
}

// The top row is 0.
fn below_crest(row: Int, spacing: Spacing) -> F64 { (F64(row) + 0.5) * F64(spacing) }

// Returns how far up the face a row is, from 0 at the toe to 1 at the crest.
pub fn Grid.level_of(self, row: Int) -> F64 { 1.0 - below_crest(row, @spacing) / @face_length }

pub fn Grid.bolts_per_100_m(self) -> Int {
  claim result == @rows * ((1000 + @spacing.units - 1) / @spacing.units)

  @rows * Metres(100).units.ceil_div(@spacing.units)
}

// The bolts that a block gets, wherever it sits along the face.
pub type BoltCount = whole(fewest: Int, most: Int) | per_metre(rows: Size, spacing: Spacing)

// `width` is a wedge's along the crest, or none for a block that's given per metre.
pub fn Grid.bolts_in(self, width: F64?) -> BoltCount {
  at_crest = width else return :per_metre(@rows, @spacing)

  // These widths are in spacings. A face can have thousands of rows, so the loop doesn't divide.
  top = (at_crest * @level_of(0) + hair) / F64(@spacing)
  narrowing = at_crest / @face_length
  var total = 0.0
  for row in 0..@rows { total += (top - F64(row) * narrowing).floor() }
  fewest = total.to_int() else panic("a wedge's width is finite")
  :whole(fewest, fewest + @rows)
}

pub fn BoltCount.fewest_and_most(self) -> (F64, F64) {
  match self {
    :whole(fewest, most) => (F64(fewest), F64(most))
    :per_metre(rows, spacing) => (F64(rows) / F64(spacing), F64(rows) / F64(spacing))
  }
}
