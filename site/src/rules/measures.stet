// The numbers that can be typed to place a member, and to estimate its weight.
import ./shape { Kind, Point, Shape, grid }
import ./sketch { Pounds }

pub type Axis = across | up
pub data Measure { key label: Text, corner: Size, axis: Axis }

pub fn for_kind(kind: Kind) -> List<Measure> {
  rows: List<(Str, Size, Axis)> = match kind {
    :beam | :girder => [("Left end", 0, :across), ("Right end", 1, :across), ("Height", 0, :up)]
    :post | :wall => [("Across", 0, :across), ("Foot", 0, :up), ("Top", 1, :up)]
    :heavy_thing | :footing => [("Across", 0, :across), ("Height", 0, :up)]
    :rafter => [
      ("Left end", 0, :across), ("Right end", 1, :across),
      ("Left height", 0, :up), ("Right height", 1, :up),
    ]
    :rafter_pair => [
      ("Left end", 0, :across), ("Peak", 1, :across), ("Right end", 2, :across),
      ("Left height", 0, :up), ("Peak height", 1, :up), ("Right height", 2, :up),
    ]
  }

  rows.map(((label, corner, axis)) => Measure { label, corner, axis })
}

// The nearest line of the grid.
pub fn snap(inches: F64) -> Int {
  (inches / F64(grid)).round().to_int_clamped(-9999, 9999) * grid
}

pub fn Measure.feet_in(self, shape: Shape) -> F64 {
  corner = shape.corners[@corner]
  F64(if @axis == :across { corner.x } else { corner.y }) / 12.0
}

pub fn Measure.set_in(self, shape: Shape, feet: F64) -> Shape? {
  corner = shape.corners[@corner]
  inches = snap(feet * 12.0)
  shape.with_corner(@corner, match @axis {
    :across => Point { ..corner, x: inches }
    :up => Point { ..corner, y: inches }
  })
}

// A member's length along its slopes.
pub fn length_in_feet(shape: Shape) -> F64 {
  var inches = 0.0
  for i in 1..shape.corners.size {
    (a, b) = (shape.corners[i - 1], shape.corners[i])
    inches += F64(b.x - a.x).hypot(F64(b.y - a.y))
  }

  (inches / 12.0).round_to(1)
}

// The length along a rafter pair's slope of a piece that's all on one side of its peak.
pub fn feet_of_slope(shape: Shape, from: Int, to: Int) -> F64? {
  peak = try shape.peak()
  eave = if to <= peak.x { shape.first() } else { shape.last() }
  pitch = F64(peak.y - eave.y) / F64(peak.x - eave.x)
  (F64(to - from) * pitch.hypot(1.0) / 12.0).round_to(1)
}

// The weight of a strip of roof, floor or wall that reaches `depth` feet into the house.
pub fn estimate(shape: Shape, per_square_foot: F64, depth: F64) -> Pounds? {
  if per_square_foot < 0.0 or depth < 0.0 { return none }
  Pounds.of(try (length_in_feet(shape) * depth * per_square_foot).round().to_int())
}
