// What a movement of the pointer does to the sketch.
import ../rules/measures { snap }
import ../rules/shape { Kind, Point, Shape }
import ../rules/sketch { Member }

// A place on the sheet, in inches, that needn't be on the grid.
pub data Spot { x: F64, y: F64 }

pub fn Spot.on_grid(self) -> Point { Point { x: snap(@x), y: snap(@y) } }

// A member is held by one of its corners, or as a whole.
pub data Hold { member: Member, corner: Size? }

pub type Aim = draw(Kind) | move(Hold)
pub data Gesture { aim: Aim, from: Spot }

// The shape that comes of ending the gesture at `to`. A move is measured before it's snapped, so
// that a click with a shaky hand doesn't shift anything.
pub fn Gesture.shape_at(self, to: Spot) -> Shape? {
  (across, up) = (snap(to.x - @from.x), snap(to.y - @from.y))
  match @aim {
    :draw(kind) => Shape.stroked(kind, @from.on_grid(), to.on_grid())
    :move(hold) => {
      shape = hold.member.shape
      position = hold.corner else return shape.moved(across, up)
      corner = shape.corners[position]
      shape.with_corner(position, Point { x: corner.x + across, y: corner.y + up })
    }
  }
}
