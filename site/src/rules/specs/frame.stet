// What it means for a member to rest as it's drawn, and what its supports must never do.
part of frame

// No support is made up, and no place where the member is held is missed.
spec fn rests_as_drawn(supports: [Support], member: Member, members: [Member]) -> Bool {
  opaque

  (every support in supports { is_drawn(support, member, members) }) and every other in members {
    every x: Int {
      if other.id != member.id and contact_at(x, member.shape, other.shape) is not none {
        any support in supports { support.x == x }
      }
    }
  }
}

// Another member touches this one just there, and none touches it there in a better way. If it's a
// footing, no other that touches there is nearer. If it's a wall, a post or a girder that's there
// today, no new one touches there as well as it does. A footing that's ruled out doesn't count.
spec fn is_drawn(support: Support, member: Member, members: [Member]) -> Bool {
  lower = members.get(support.on) else return false
  contact = contact_at(support.x, member.shape, lower.shape) else return false
  lower.id != member.id
    and not is_ruled_out(lower.shape, support.x, member, members)
    and support.y == level_at(member.shape, support.x)
    and (support.joint == :fastened) == (contact is :upright_side | :end_on_slope)
    and (support.joint == :lying) == (contact == :along_girder)
    and every other in members {
      if other.id != member.id
          and not is_ruled_out(other.shape, support.x, member, members)
          and contact_at(support.x, member.shape, other.shape) is some(rival) {
        Int(contact) <= Int(rival)
          and (rival != :footing
            or contact == :along_girder
            or (lower.shape.left() - support.x).abs() <= (other.shape.left() - support.x).abs())
          and if rival == contact
              and other.kind() is :post | :wall | :girder
              and other.status == :proposed {
                lower.status == :proposed
              }
      }
    }
}

// Within a girder's stretch, only a girder that's right there holds the beam. Unlike `is_drawn`,
// this doesn't go by the code's ranking of contacts.
pub spec fn skips_no_girder(supports: [Support], member: Member, members: [Member]) -> Bool {
  opaque

  every support in supports {
    every girder in members {
      if girder.id != member.id and is_in_stretch(support.x, member.shape, girder.shape) {
        members.get(support.on) is some(lower)
          and is_in_stretch(support.x, member.shape, lower.shape)
      }
    }
  }
}

// Weight never goes sideways to a footing from a place that has the top of a wall or a post right
// under it. This doesn't go by the code's ranking of contacts either.
spec fn skips_no_top(supports: [Support], member: Member, members: [Member]) -> Bool {
  opaque

  every support in supports {
    every upright in members {
      if upright.id != member.id and has_top_at(support.x, support.y, upright.shape) {
        members.get(support.on) is some(lower)
          and (lower.kind() != :footing or lower.shape.left() == support.x)
      }
    }
  }
}

// One whose foot touches the place too is standing on it.
spec fn has_top_at(x: Int, y: Int, upright: Shape) -> Bool {
  (foot, top) = (upright.first(), upright.last())
  upright.kind is :post | :wall and top.x == x and (top.y - y).abs() <= 3 and foot.y + 3 < y
}

spec fn is_well_formed(part: Part, part_count: Int) -> Bool {
  (every support in part.supports { support.on < part_count })
    and lie_along(part.supports, part.member.shape)
    and (part.supports.is_empty() or not part.is_footing())
}

// Supports go from left to right between a member's ends, so only a span can have more than one.
pub spec fn lie_along(supports: [Support], shape: Shape) -> Bool {
  (every i in 1..supports.size { supports[i - 1].x < supports[i].x })
    and (every support in supports { is_along(support.x, shape) })
}
