// Finds members that are drawn in one place: walls, posts or girders that could each hold something
// up, and beams that run along one another.
import ./bearings { Run }
import ./frame { Frame, Support }
import ./shape { Shape, grid, level_at }
import ./sketch { Member }
import ./touches { contact_at, touches_between }

part proofs/rivals

// Whether `other` is a wall, a post or a girder that could hold `upper` as well as this support.
pub fn is_rival(frame: Frame, other: Member, upper: Shape, support: Support) -> Bool {
  require support.on < frame.parts.size

  spec chosen = frame.parts[support.on].member
  spec contact = contact_at(support.x, upper, chosen.shape)
  claim if contact is not none {
    result
      == (other.id != chosen.id
        and other.kind() is :post | :wall | :girder
        and contact_at(support.x, upper, other.shape) == contact)
  }

  lower = other.shape
  if not lower.kind.is_carrier() or support.x < lower.left() or lower.right() < support.x {
    return false
  }

  taker = frame.parts[support.on].member
  if other.id == taker.id { return false }
  if lower.kind == :girder {
    proof girders_touch_alike(support.x, upper, taker.shape, lower)
    return taker.kind() == :girder
      and lower.top() == taker.shape.top()
      and (upper.kind != :beam or upper.lies_on(lower))
  }

  taker.kind().is_upright() and touches_between(upper, lower) == touches_between(upper, taker.shape)
}

// Whether `lower` could hold something up whose weight there is given to another.
pub fn is_passed_over(frame: Frame, lower: Member) -> Bool {
  frame.parts.any(part => part.supports.any(it => is_rival(frame, lower, part.member.shape, it)))
}

// A place, or a stretch of a beam, that's over several `holders`. The `takers` are those that are
// given its weight. Unless it's `even`, some holders are under only part of it.
pub data Overlap {
  upper: Size,
  run: Run,
  is_stretch: Bool,
  takers: List<Size>,
  holders: List<Size>,
  is_even: Bool = true,
}

pub fn overlaps(frame: Frame) -> List<Overlap> {
  var carriers_at = Map<Int, List<Size>>()
  for position, part in frame.parts {
    if not part.member.kind().is_carrier() { continue }
    for x in part.member.shape.left()..=part.member.shape.right() by grid {
      carriers_at.get_or_insert(x, []).push(position)
    }
  }

  var found = List<Overlap>()
  for upper, part in frame.parts {
    for support in part.supports {
      in_line = carriers_at.get(support.x) else continue
      holders = holders_at(frame, part.member.shape, support, in_line)
      if holders.size < 2 { continue }
      (run, is_stretch) = (Run { from: support.x, to: support.x }, support.joint == :lying)
      next = Overlap { upper, run, is_stretch, takers: [support.on], holders }
      if found.last() is some(last) and last.runs_into(next) {
        found[found.size - 1].take_in(next)
      } else {
        found.push(next)
      }
    }
  }

  found
}

// The member that gives a support, and then its rivals, but for a girder that overlaps none of
// them.
fn holders_at(frame: Frame, upper: Shape, support: Support, in_line: [Size]) -> List<Size> {
  rivals = in_line.filter(other => is_rival(frame, frame.parts[other].member, upper, support))
  all = [support.on] + rivals
  [support.on] + rivals.filter(rival => {
    shape = frame.parts[rival].member.shape
    shape.kind != :girder or all.any(other => {
      other != rival and shape.stretch_shared_with(frame.parts[other].member.shape) is not none
    })
  })
}

fn Overlap.runs_into(self, next: Overlap) -> Bool {
  @upper == next.upper and @is_stretch and next.is_stretch and @run.to + grid == next.run.from
}

fn Overlap.take_in(edit self, next: Overlap) {
  @run.to = next.run.to
  @takers += next.takers.filter(it => not @takers.has(it))
  if next.holders != @holders {
    @is_even = false
    @holders += next.holders.filter(it => not @holders.has(it))
  }
}

// If this is a plain beam, the other plain beams that share a stretch with it.
pub fn beams_along(frame: Frame, position: Size) -> List<(Size, Run)> {
  var found = List<(Size, Run)>()
  shape = frame.parts[position].member.shape
  if shape.kind != :beam { return found }
  for other, part in frame.parts {
    if other == position or part.member.kind() != :beam { continue }
    (from, to) = shape.stretch_shared_with(part.member.shape) else continue
    found.push((other, Run { from, to }))
  }

  found
}
