// What it means for two members to touch. This is written apart from the code that finds the
// touches, and may look like a copy of it. If they were shared, one slip would change both.
part of touches

// How `lower` could hold up `upper` at x, by the rules in README.md. The inches are written out, so
// that a change to the code's constants is noticed.
pub spec fn contact_at(x: Int, upper: Shape, lower: Shape) -> Contact? {
  opaque

  if x < upper.left() or upper.right() < x { return none }
  (y, foot, top) = (level_at(upper, x), lower.first(), lower.last())
  match lower.kind {
    :heavy_thing => none
    :footing => {
      is_nearest = x == max(upper.left(), min(foot.x, upper.right()))
      if is_nearest and (x - foot.x).abs() <= 12 and (y - top.y).abs() <= 3 {
        :footing
      } else {
        none
      }
    }
    :post | :wall if x != foot.x or y <= foot.y + 3 or y > top.y + 3 => none
    :post | :wall => if y >= top.y - 3 { :upright_top } else { :upright_side }
    _ if x < lower.left() or lower.right() < x or (level_at(lower, x) - y).abs() > 3 => none
    :beam if upper.kind is :post | :wall | :heavy_thing | :footing => :beam_below
    :girder if upper.kind is :post | :wall | :heavy_thing | :footing => :girder_below
    _ if upper.kind is :post | :wall | :heavy_thing | :footing => :slope_below
    :girder if is_in_stretch(x, upper, lower) => :along_girder
    _ if upper.left() < x < upper.right() => none
    :beam | :girder if upper.kind is :beam | :girder => none
    :beam => :end_on_beam
    :girder => :end_on_girder
    :rafter | :rafter_pair => if lower.left() < x < lower.right() { :end_on_slope } else { none }
  }
}

// `upper` is a beam that lies on the girder `lower`, and x is in the stretch that they share.
pub spec fn is_in_stretch(x: Int, upper: Shape, lower: Shape) -> Bool {
  (from, to) = (max(upper.left(), lower.left()), min(upper.right(), lower.right()))
  upper.kind == :beam
    and lower.kind == :girder
    and upper.first().y == lower.first().y
    and to - from >= 6
    and from <= x <= to
    and x % 6 == 0
}

pub spec fn is_along(x: Int, shape: Shape) -> Bool {
  shape.left() <= x <= shape.right() and x % grid == 0
}

// A footing that's off to one side of x is out of reach if a wall's or a post's top is right there.
pub spec fn is_ruled_out(lower: Shape, x: Int, member: Member, members: [Member]) -> Bool {
  lower.kind == :footing and lower.left() != x and has_top_under(member, x, members)
}

spec fn has_top_under(member: Member, x: Int, members: [Member]) -> Bool {
  opaque

  any other in members {
    other.id != member.id and contact_at(x, member.shape, other.shape) == :upright_top
  }
}

spec fn is_true_of(touch: Touch, upper: Shape, lower: Shape) -> Bool {
  contact_at(touch.x, upper, lower) == touch.contact
    and touch.y == level_at(upper, touch.x)
    and (touch.contact != :footing or touch.off_center == (lower.left() - touch.x).abs())
}

spec fn are_the_touches(touches: [Touch], upper: Shape, lower: Shape) -> Bool {
  (every touch in touches { is_true_of(touch, upper, lower) }) and every x: Int {
    contact_at(x, upper, lower) is none or any touch in touches { touch.x == x }
  }
}
