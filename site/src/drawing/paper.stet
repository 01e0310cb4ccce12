// The part of the sheet that's in view. The drawing's units are inches, with y turned over.
import ../rules/shape { Bounds, Point, Shape }
import ../rules/sketch { Member }
import ./gesture { Spot }

const least = Bounds { left: -4 * 12, right: 46 * 12, bottom: -10 * 12, top: 28 * 12 }

// The view grows with the house, leaving room round it for labels and for drawing more.
pub fn bounds_for(members: [Member]) -> Bounds {
  var bounds = least
  for member in members {
    bounds.left = min(bounds.left, member.shape.left() - 6 * 12)
    bounds.right = max(bounds.right, member.shape.right() + 6 * 12)
    bounds.bottom = min(bounds.bottom, member.shape.bottom() - 4 * 12)
    bounds.top = max(bounds.top, member.shape.top() + 2 * 12)
  }

  bounds
}

// The view is as large as fits in its element, and is in the middle of it.
pub fn spot_under(event: PointerEvent, bounds: Bounds) -> Spot {
  (width, height) = (F64(bounds.right - bounds.left), F64(bounds.top - bounds.bottom))
  inches_per_pixel = max(width / event.width, height / event.height)
  Spot {
    x: F64(bounds.left) + width / 2.0 + (event.x - event.width / 2.0) * inches_per_pixel,
    y: F64(bounds.top) - height / 2.0 - (event.y - event.height / 2.0) * inches_per_pixel,
  }
}

pub fn svg_points(corners: [Point]) -> Text {
  corners.map(corner => "{corner.x},{-corner.y}").join(" ")
}

// The corners of a band that runs along both sides of a member.
pub fn margin_around(shape: Shape) -> List<Point> {
  (across, up) = if shape.kind.is_upright() { (9, 0) } else { (0, 8) }
  one_side = shape.corners.map(at => Point { x: at.x + across, y: at.y + up })
  one_side + shape.corners.reversed().map(at => Point { x: at.x - across, y: at.y - up })
}

// The multiples of `step` that are clear of both edges.
pub fn ticks(from: Int, to: Int, step: Int) -> List<Int> {
  var marks = List<Int>()
  for count in (from + 12).ceil_div(step)..=(to - 12).floor_div(step) { marks.push(count * step) }
  marks
}

expect ticks(-70, 120, 60) == [0, 60]

// Spans are drawn over the ends of posts and walls, and what's taken out goes behind everything.
pub fn back_to_front(members: [Member]) -> List<Member> {
  members.sorted_by(member => (member.status != :removed, not member.kind().is_upright()))
}
