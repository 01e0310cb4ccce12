// Where a span's own weight lies. It's spread evenly along the span, so each side of a rafter pair
// has a part in proportion to its sloped length.
import ./lever { Load, is_ascending, is_spread_evenly, moment_of, spread }
import ./shape { Point, Shape }
import ./sketch { Member }

// A slope's length is seldom a whole number of inches, but its square always is.
spec fn length_squared(from: Point, to: Point) -> Int {
  claim result >= 0

  (run, rise) = (to.x - from.x, to.y - from.y)
  run * run + rise * rise
}

// This has the sign of `west` times the west side's length plus `east` times the east side's, since
// each term is squared and keeps its sign.
spec fn by_lengths(pair: Shape, west: Int, east: Int) -> Int {
  opaque

  claim if west <= 0 and east <= 0 { result <= 0 }
  claim if west >= 0 and east >= 0 { result >= 0 }

  [first, peak, last] = pair.corners else return 0
  west * west.abs() * length_squared(first, peak) + east * east.abs() * length_squared(peak, last)
}

fn weigh_by_lengths(pair: Shape, west: Int, east: Int) -> i128 {
  proved require pair.kind == :rafter_pair
  claim result == by_lengths(pair, west, east)

  peak = pair.corners[1]
  signed_square(west, pair.first(), peak) + signed_square(east, peak, pair.last())
}

fn signed_square(factor: Int, from: Point, to: Point) -> i128 {
  (run, rise) = (to.x - from.x, to.y - from.y)
  i128(factor) * factor.abs() * (run * run + rise * rise)
}

// What a pair's west side weighs, to the nearest pound. The east side has the rest.
fn west_part(pair: Member) -> Int {
  proved require pair.kind() == :rafter_pair
  claim 0 <= result <= pair.pounds

  // Half a pound more would be too much for its length, and half a pound less too little.
  spec east = pair.pounds - result
  claim by_lengths(pair.shape, 2 * east - 1, -(2 * result + 1)) <= 0
  claim by_lengths(pair.shape, 2 * east + 1, -(2 * result - 1)) >= 0

  Int(pair.pounds).partition_point(west => {
    weigh_by_lengths(pair.shape, 2 * (pair.pounds - west) - 1, -(2 * west + 1)) > 0
  })
}

// Pounds times inches, about the sheet's zero. A straight length's weight acts at its middle.
pub spec fn own_moment(span: Member) -> Int {
  (left, right) = (span.shape.left(), span.shape.right())
  if span.kind() != :rafter_pair { return span.pounds * ((left + right) / 2) }
  (west, peak) = (west_part(span), span.shape.corners[1].x)
  west * ((left + peak) / 2) + (span.pounds - west) * ((peak + right) / 2)
}

pub spec fn is_own_weight(loads: [Load], span: Member, supports: [Int]) -> Bool {
  opaque

  (left, right) = (span.shape.left(), span.shape.right())
  if span.kind() != :rafter_pair {
    return is_spread_evenly(loads, span.pounds, left, right, supports)
  }

  (west, peak) = (west_part(span), span.shape.corners[1].x)
  any cut in 0..loads.size {
    is_spread_evenly(loads[..cut], west, left, peak, supports)
      and is_spread_evenly(loads[cut..], span.pounds - west, peak, right, supports)
  }
}

// A span's own weight, cut at each support, and at its peak if it has one.
pub fn pieces(span: Member, supports: [Int]) -> List<Load> {
  proved require span.kind().is_span() and is_ascending(supports)
  proved require every x in supports { x % 2 == 0 }
  claim is_own_weight(result, span, supports)
  claim result.sum(load => load.pounds) == span.pounds
  claim 0 < result.size <= supports.size + span.shape.corners.size - 1
  claim every load in result {
    load.pounds >= 0 and span.shape.left() <= load.x <= span.shape.right()
  }

  claim 2 * (moment_of(result) - own_moment(span)).abs() <= span.shape.right() - span.shape.left()

  (left, right) = (span.shape.left(), span.shape.right())
  peak = span.shape.peak() else return spread(span.pounds, left, right, supports)
  west = west_part(span)
  west_side = spread(west, left, peak.x, supports)
  east_side = spread(span.pounds - west, peak.x, right, supports)
  west_side + east_side
}

// Positive if a span's own weight and what it has received balance to the right of x, and zero if
// right over it. Nothing is rounded, not even the parts of a pair.
pub spec fn leaning(x: Int, span: Member, received: [Load]) -> Int {
  others = moment_of(received) - received.sum(load => load.pounds) * x
  (left, right, pounds) = (span.shape.left(), span.shape.right(), span.pounds)
  if span.kind() != :rafter_pair { return others + pounds * ((left + right) / 2 - x) }
  peak = span.shape.corners[1].x
  by_lengths(
    span.shape,
    others + pounds * ((left + peak) / 2 - x),
    others + pounds * ((peak + right) / 2 - x),
  )
}

pub fn lean_about(x: Int, span: Member, received: [Load]) -> i128 {
  claim result == leaning(x, span, received)

  others = received.sum(load => load.pounds * load.x) - received.sum(load => load.pounds) * x
  (left, right) = (span.shape.left(), span.shape.right())
  peak = span.shape.peak() else return others + span.pounds * ((left + right) / 2 - x)
  if_all_west = others + span.pounds * ((left + peak.x) / 2 - x)
  if_all_east = others + span.pounds * ((peak.x + right) / 2 - x)
  weigh_by_lengths(span.shape, if_all_west, if_all_east)
}
