// Keeps every label inside the view. A label is given room for the most that it could say at any
// step, with round figures or without, so that the view needn't change as it's read.
import ../rules/shape { Bounds, Point }
import ../rules/sketch { Sketch }
import ../rules/walk { Walk }
import ./labels { Label }
import ./lettering { most_width, most_width_of_reading }
import ./readings

// This is left clear at the edges, where the scales are written.
const gutter = 12

// There's always room for this many pounds, so that entering a weight seldom moves the view.
const usual_most = 99_000

// A label, and the area that its text stays within.
pub data Measured { label: Label, area: Bounds }

// No load or change is more than all the members weigh, and only one member can halt the walk.
pub fn measure(placed: [Label], sketch: Sketch, planned: Walk) -> List<Measured> {
  most = max(sketch.members.sum(member => member.pounds), usual_most)
  longest =
    readings.longest(most).map(it => (it.progress, most_width_of_reading(it.wording(:rounded))))
  halted = planned.halt.map(halt => planned.frame.parts[halt.part].member.id)
  placed.map(label => {
    var widths = label.name_lines().map(line => most_width(line, :name))
    for (progress, width) in longest {
      if progress != :halted or label.member.id == halted { widths.push(width) }
    }

    Measured { label, area: label.area_if(widths.max() else panic("a label has a name")) }
  })
}

pub fn widen(view: Bounds, measured: [Measured]) -> Bounds {
  var wider = view
  for each in measured {
    wider.left = min(wider.left, each.area.left - gutter)
    wider.right = max(wider.right, each.area.right + gutter)
    wider.bottom = min(wider.bottom, each.area.bottom - gutter)
    wider.top = max(wider.top, each.area.top + gutter)
  }

  wider
}

// The view can't widen during a drag, so then a label stops at its edge.
pub fn Measured.kept_inside(self, view: Bounds) -> Label {
  across = max(view.left + gutter - @area.left, 0) + min(view.right - gutter - @area.right, 0)
  up = max(view.bottom + gutter - @area.bottom, 0) + min(view.top - gutter - @area.top, 0)
  Label { ..@label, at: Point { x: @label.at.x + across, y: @label.at.y + up } }
}
