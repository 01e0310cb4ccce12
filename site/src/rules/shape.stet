// The outlines that a member can have. Places are in inches, with y measured up from the ground.
import json { Json }

// Everything is drawn on a grid of half feet.
pub const grid = 6

// A footing is drawn, and catches what stands on it, this far to each side of its middle.
pub const footing_reach = 12

// The edges of the sheet that a sketch has to fit on.
pub const sheet = Bounds { left: -40 * 12, right: 100 * 12, bottom: -12 * 12, top: 50 * 12 }

pub data Point is Json { x: Int, y: Int }
pub data Bounds { left: Int, right: Int, bottom: Int, top: Int }

// The sides of a rafter pair's peak. West is to the left.
pub type Side = west | east

pub table Kind | label: Str    | corner_count: Size {
  rafter       | "Rafter"      | 2
  rafter_pair  | "Rafter pair" | 3
  beam         | "Beam"        | 2
  girder       | "Girder"      | 2
  post         | "Post"        | 2
  wall         | "Wall"        | 2
  heavy_thing  | "Heavy thing" | 1
  footing      | "Footing"     | 1
}

pub Kind is Json

// A span reaches across from one support to another, so it needs at least two.
pub fn Kind.is_span(self) -> Bool { self is :rafter | :rafter_pair | :beam | :girder }
pub fn Kind.is_level(self) -> Bool { self is :beam | :girder }
pub fn Kind.is_upright(self) -> Bool { self is :post | :wall }

// These are there to hold others up, so they're what a family takes out or puts in.
pub fn Kind.is_carrier(self) -> Bool { self is :post | :wall | :girder }

// These are the members whose loads are listed for the engineer.
pub fn Kind.is_receiver(self) -> Bool { @is_carrier() or self == :footing }

// A span's corners go from left to right, and an upright's from its foot to its top.
pub data Shape is Json { kind: Kind, corners: List<Point> } where is_drawable(kind, corners)

fn Point.is_on_sheet(self) -> Bool {
  is_inside = sheet.left <= @x <= sheet.right and sheet.bottom <= @y <= sheet.top
  is_inside and @x % grid == 0 and @y % grid == 0
}

pub fn is_drawable(kind: Kind, corners: [Point]) -> Bool {
  if corners.size != kind.corner_count or corners.any(corner => not corner.is_on_sheet()) {
    return false
  }

  (first, last) = (corners[0], corners[corners.size - 1])
  match kind {
    :rafter => first.x < last.x
    :rafter_pair => first.x < corners[1].x < last.x and corners[1].y > max(first.y, last.y)
    :beam | :girder => first.x < last.x and first.y == last.y
    :post | :wall => first.x == last.x and first.y < last.y
    :heavy_thing => true
    :footing => first.y <= 0
  }
}

pub fn Shape.through(kind: Kind, take corners: List<Point>) -> Shape? {
  if not is_drawable(kind, corners) { return none }
  Shape { kind, corners }
}

// The shape that a stroke from one point to another stands for. A beam is leveled and an upright is
// made plumb. A rafter pair is drawn from an eave to the peak or back, and gets a matching side.
pub fn Shape.stroked(kind: Kind, from: Point, to: Point) -> Shape? {
  (low, high) = if from.y <= to.y { (from, to) } else { (to, from) }
  var corners: List<Point> = match kind {
    :rafter => [from, to]
    :rafter_pair => [low, high, Point { x: 2 * high.x - low.x, y: low.y }]
    :beam | :girder => [from, Point { x: to.x, y: from.y }]
    :post | :wall => [from, Point { x: from.x, y: to.y }]
    :heavy_thing => [to]
    :footing => [Point { x: to.x, y: min(to.y, 0) }]
  }

  corners.sort_by(corner => (corner.x, corner.y))
  Shape.through(kind, corners)
}

pub fn Shape.moved(self, across: Int, up: Int) -> Shape? {
  Shape.through(@kind, @corners.map(corner => Point { x: corner.x + across, y: corner.y + up }))
}

// Moves one corner. The other end follows as far as it must to keep a beam level or a post plumb.
pub fn Shape.with_corner(self, position: Size, to: Point) -> Shape? {
  var corners = copy @corners
  for i, edit corner in corners {
    if i == position or @kind.is_upright() { corner.x = to.x }
    if i == position or @kind.is_level() { corner.y = to.y }
  }

  Shape.through(@kind, corners)
}

pub fn Shape.first(self) -> Point { @corners[0] }
pub fn Shape.last(self) -> Point { @corners[@corners.size - 1] }
pub fn Shape.left(self) -> Int { @first().x }
pub fn Shape.right(self) -> Int { @last().x }
pub fn Shape.bottom(self) -> Int { min(@first().y, @last().y) }
pub fn Shape.top(self) -> Int { max(@first().y, @corners[@corners.size / 2].y) }

pub fn Shape.peak(self) -> Point? {
  if @kind == :rafter_pair { @corners[1] } else { none }
}

// How far a span reaches on the level, or how tall an upright is.
pub fn Shape.extent(self) -> Int {
  if @kind.is_span() { @right() - @left() } else { @top() - @bottom() }
}

// The ends of the stretch that two level members share, if it's half a foot or more.
pub fn Shape.stretch_shared_with(self, other: Shape) -> (Int, Int)? {
  if not @kind.is_level() or not other.kind.is_level() or @top() != other.top() { return none }
  (from, to) = (max(@left(), other.left()), min(@right(), other.right()))
  if from < to { (from, to) } else { none }
}

pub fn Shape.lies_on(self, lower: Shape) -> Bool {
  @kind == :beam and lower.kind == :girder and @stretch_shared_with(lower) is not none
}

// The height at which a member would rest on something at x: its foot, or a point on its slope.
pub spec fn level_at(shape: Shape, x: Int) -> Int {
  corners = shape.corners
  match shape.kind {
    :rafter_pair if x > corners[1].x => level_between(corners[1], corners[2], x)
    :rafter_pair | :rafter => level_between(corners[0], corners[1], x)
    else => corners[0].y
  }
}

spec fn level_between(from: Point, to: Point, x: Int) -> Int {
  require from.x < to.x

  from.y + ((to.y - from.y) * (x - from.x)).floor_div(to.x - from.x)
}

// The height of a span where it passes x, rounded down to an inch.
pub fn Shape.height_at(self, x: Int) -> Int? {
  claim result
    == if @kind.is_span() and @left() <= x <= @right() { some(level_at(self, x)) } else { none }

  for i in 1..@corners.size {
    (a, b) = (@corners[i - 1], @corners[i])
    if a.x <= x <= b.x and a.x < b.x {
      return (a.y * (b.x - x) + b.y * (x - a.x)).floor_div(b.x - a.x)
    }
  }

  none
}
