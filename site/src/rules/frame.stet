// Works out from the drawing what rests on what, by taking the best touch at each place.
import ./shape { Shape, grid, level_at }
import ./sketch { Member, Sketch, Version }
import ./touches { Joint, contact_at, is_along, is_in_stretch, is_ruled_out, touches_of }

part specs/frame

// `on` is the position in the frame of the part that gives the support.
pub data Support { on: Size, x: Int, y: Int, joint: Joint }

// Whether a beam has girder under it all the way from one of its supports to the next.
pub fn are_along_girders(left: Support, right: Support) -> Bool {
  left.joint == :lying
    and right.joint == :lying
    and (left.on == right.on or right.x - left.x == grid)
}

// A member and its supports, from left to right.
pub data Part { member: Member, supports: List<Support> }

pub fn Part.is_footing(self) -> Bool { @member.kind() == :footing }
pub fn Part.rests_on(self, other: Int) -> Bool { @supports.any(support => support.on == other) }

pub fn Part.places_on(self, other: Int) -> List<Int> {
  @supports.filter(support => support.on == other).map(support => support.x)
}

pub type Frame { pub readonly parts: List<Part> }
  claim every part in @parts { is_well_formed(part, @parts.size) }
  claim every part in @parts {
    skips_no_girder(part.supports, part.member, @parts.map(each => each.member))
  }
  claim every part in @parts {
    skips_no_top(part.supports, part.member, @parts.map(each => each.member))
  }

// The parts are in order from the roof down, which is the order that the walk prefers.
pub fn Frame.new(sketch: Sketch, version: Version) -> Frame {
  spec chosen = sketch.members.filter(member => member.is_in(version))
  claim is_permutation(result.parts.map(part => part.member), chosen)
  claim every part in result.parts {
    part.is_footing()
      or rests_as_drawn(part.supports, part.member, result.parts.map(each => each.member))
  }

  var members = sketch.members.filter(member => member.is_in(version))
  members.sort_by(member => place_in_order(member.shape))
  Frame { parts: members.map(member => Part { member, supports: supports_of(member, members) }) }
}

// Girders at one height stay in the order that they were drawn, which decides between them.
fn place_in_order(shape: Shape) -> (Int, Int) {
  (-shape.top(), if shape.kind == :girder { Int.min_value() } else { shape.left() })
}

pub fn Frame.position_of(self, id: Int) -> Size? {
  claim if result is some(position) {
    @parts.get(position)?.member.id == id
  } else {
    every part in @parts { part.member.id != id }
  }

  @parts.find_where(part => part.member.id == id)
}

pub fn Frame.name_of(self, part: Size) -> Str { @parts[part].member.name }
pub fn Frame.entered(self) -> Int { @parts.sum(part => part.member.pounds) }

fn supports_of(member: Member, members: [Member]) -> List<Support> {
  claim is_well_formed(Part { member, supports: result }, members.size)
  claim member.kind() == :footing or rests_as_drawn(result, member, members)
  claim skips_no_girder(result, member, members)
  claim skips_no_top(result, member, members)

  var supports = List<Support>()
  if member.kind() == :footing { return supports }
  touches = touches_of(member, members)
  for done, (on, touch) in touches {
    invariant every support in supports { is_drawn(support, member, members) }
    invariant every i in 0..done {
      any support in supports { support.x == touches[i].1.x }
    }

    invariant if supports.last() is some(last) { done > 0 and last.x == touches[done - 1].1.x }

    if supports.last() is some(last) and last.x >= touch.x { continue }

    // This is the first touch at its place, so it's the best one there.
    prove every found in touches {
      found.1.x != touch.x or touch.rank(members[on]) <= found.1.rank(members[found.0])
    }

    supports.push(Support { on, x: touch.x, y: touch.y, joint: touch.contact.joint })
  }

  prove every support in supports {
    every upright in members {
      if has_top_at(support.x, support.y, upright.shape) {
        contact_at(support.x, member.shape, upright.shape) == :upright_top
      }
    }
  }

  supports
}
