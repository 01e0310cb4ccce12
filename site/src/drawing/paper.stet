// The part of the sheet that's in view. The drawing's units are inches, with y turned over.
import ../rules/shape { Bounds, Kind, Point, Shape }
import ../rules/sketch { Member }
import ./gesture { Spot }

const least = Bounds { left: -4 * 12, right: 46 * 12, bottom: -10 * 12, top: 28 * 12 }

// The view grows with the house, leaving room round it for drawing more.
pub fn bounds_for(members: [Member]) -> Bounds {
  var bounds = least
  for member in members {
    bounds.left = min(bounds.left, member.shape.left() - 6 * 12)
    bounds.right = max(bounds.right, member.shape.right() + 6 * 12)
    bounds.bottom = min(bounds.bottom, member.shape.bottom() - 4 * 12)
    bounds.top = max(bounds.top, member.shape.top() + 2 * 12)
  }

  bounds
}

// The view is as large as fits in its element, and is in the middle of it.
pub fn spot_under(event: PointerEvent, bounds: Bounds) -> Spot {
  (width, height) = (F64(bounds.right - bounds.left), F64(bounds.top - bounds.bottom))
  inches_per_pixel = max(width / event.width, height / event.height)
  Spot {
    x: F64(bounds.left) + width / 2.0 + (event.x - event.width / 2.0) * inches_per_pixel,
    y: F64(bounds.top) - height / 2.0 - (event.y - event.height / 2.0) * inches_per_pixel,
  }
}

pub fn svg_points(corners: [Point]) -> Text {
  corners.map(corner => "{corner.x},{-corner.y}").join(" ")
}

// A girder is drawn with its top at its height, so that it shows under its beam. This is half of
// its thickness in diagram.css.
pub fn drop(kind: Kind) -> Int {
  if kind == :girder { 6 } else { 0 }
}

pub fn center_line(shape: Shape) -> List<Point> {
  shape.corners.map(at => Point { ..at, y: at.y - drop(shape.kind) })
}

// How far a beam is drawn below its height.
pub const beam_underside = 3

// The corners of a band that runs along both sides of a member, but not over a girder under it.
pub fn margin_around(shape: Shape, is_on_girder: Bool) -> List<Point> {
  (across, reach) = if shape.kind.is_upright() { (9, 0) } else { (0, 8) }
  up = if shape.kind == :girder { drop(:girder) } else { reach }
  down = if is_on_girder { beam_underside } else { reach }
  corners = center_line(shape)
  one_side = corners.map(at => Point { x: at.x + across, y: at.y + up })
  one_side + corners.reversed().map(at => Point { x: at.x - across, y: at.y - down })
}

// The backdrop runs far past the view, since the element may be wider or taller than that.
pub const far = 3000

// The multiples of `step` that are clear of both edges. A name from a file can make the view any
// width, so they stop where the backdrop does.
pub fn ticks(from: Int, to: Int, step: Int) -> List<Int> {
  var marks = List<Int>()
  (first, last) = (max(from + 12, -far), min(to - 12, far))
  for count in first.ceil_div(step)..=last.floor_div(step) { marks.push(count * step) }
  marks
}

expect ticks(-70, 120, 60) == [0, 60]
expect ticks(-1_000_000, 1_000_000, 60).size == 101

// Spans are drawn over the ends of posts and walls and the tops of girders, and what's taken out
// goes behind everything.
pub fn back_to_front(members: [Member]) -> List<Member> {
  members.sorted_by(it => (it.status != :removed, not it.kind().is_upright(), it.kind() != :girder))
}
