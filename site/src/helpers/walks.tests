// Walks a sketch to its end, and reads what was found.
import ../rules/frame { Frame }
import ../rules/sketch { Sketch, Version }
import ../rules/walk { Walk, follow_to_end }

pub fn walked(sketch: Sketch, version: Version = :planned) -> Walk {
  follow_to_end(Frame(sketch, version))
}
