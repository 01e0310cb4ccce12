// The tests' own model of where a span's weight lies. It shares nothing with rules/own_weight.stet,
// which it checks.
import ../rules/sketch { Member }

// How much of a span's weight lies west of x, if each inch along its slopes weighs the same.
pub fn weight_west_of(x: Int, span: Member) -> F64 {
  var west = 0.0, whole = 0.0
  for i in 1..span.shape.corners.size {
    (a, b) = (span.shape.corners[i - 1], span.shape.corners[i])
    length = F64(b.x - a.x).hypot(F64(b.y - a.y))
    west += length * F64(x.clamp(a.x, b.x) - a.x) / F64(b.x - a.x)
    whole += length
  }

  F64(span.pounds) * west / whole
}

// A span's weight an inch at a time, as pounds and where they act.
pub fn by_the_inch(span: Member) -> List<(F64, F64)> {
  List.filled_by(span.shape.extent(), i => {
    x = span.shape.left() + i
    (weight_west_of(x + 1, span) - weight_west_of(x, span), F64(x) + 0.5)
  })
}
