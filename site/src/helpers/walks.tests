// Walks a sketch to its end, and reads what was found.
import ../rules/frame { Frame }
import ../rules/precision { Precision }
import ../rules/questions { Question }
import ../rules/sketch { Sketch, Version }
import ../rules/walk { Reason, Walk, follow_to_end }
import ./edits { named }

pub fn walked(sketch: Sketch, version: Version = :planned) -> Walk {
  follow_to_end(Frame(sketch, version))
}

// A load is none if its member isn't in that house, or if the walk halts short of it.
pub fn loads(sketch: Sketch, names: [Text], version: Version = :planned) -> List<Int?> {
  walk = walked(sketch, version)
  names.map(name => walk.load_on(named(sketch, name).id))
}

// The name of the member at which the plan's walk halts, and why.
pub fn halt_in(sketch: Sketch) -> (Text, Reason)? {
  walk = walked(sketch)
  walk.halt.map(halt => ("{walk.frame.name_of(halt.part)}", halt.reason))
}

pub fn asked(sketch: Sketch, precision: Precision = :exact) -> List<Question> {
  questions.to_ask(sketch, walked(sketch, :today), walked(sketch, :planned), precision)
}
