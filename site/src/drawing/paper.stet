// The part of the sheet that's in view. The drawing's units are inches, with y turned over.
import ../rules/shape { Bounds, Point }
import ../rules/sketch { Member }

const least = Bounds { left: -4 * 12, right: 46 * 12, bottom: -10 * 12, top: 28 * 12 }

// The view grows with the house, leaving room round it for labels and for drawing more.
pub fn bounds_for(members: [Member]) -> Bounds {
  var bounds = least
  for member in members {
    bounds.left = min(bounds.left, member.shape.left() - 6 * 12)
    bounds.right = max(bounds.right, member.shape.right() + 6 * 12)
    bounds.bottom = min(bounds.bottom, member.shape.bottom() - 4 * 12)
    bounds.top = max(bounds.top, member.shape.top() + 2 * 12)
  }

  bounds
}

pub fn svg_points(corners: [Point]) -> Text {
  corners.map(corner => "{corner.x},{-corner.y}").join(" ")
}

// The multiples of `step` that are clear of both edges.
pub fn ticks(from: Int, to: Int, step: Int) -> List<Int> {
  var marks = List<Int>()
  for count in (from + 12).ceil_div(step)..=(to - 12).floor_div(step) { marks.push(count * step) }
  marks
}

expect ticks(-70, 120, 60) == [0, 60]

// Spans are drawn over the ends of posts and walls, and what's taken out goes behind everything.
pub fn back_to_front(members: [Member]) -> List<Member> {
  members.sorted_by(member => (member.status != :removed, not member.kind().is_upright()))
}
