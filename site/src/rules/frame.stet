// Works out from the drawing what rests on what.
import ./shape { Point, Shape, footing_reach, grid, level_at }
import ./sketch { Member, Sketch, Version }

// A slope seldom passes right through a point of the grid, so half a step counts as touching.
const slack = grid / 2

// A member sits on its support, or is fastened to the side of it. A beam that's lying on a girder
// has a support at every half foot of the stretch that they share.
pub type Joint = seated | fastened | lying

// `on` is the position in the frame of the part that gives the support.
pub data Support { on: Size, x: Int, y: Int, joint: Joint }

// Whether a beam has girder under it all the way from one of its supports to the next.
pub fn are_along_girders(left: Support, right: Support) -> Bool {
  left.joint == :lying
    and right.joint == :lying
    and (left.on == right.on or right.x - left.x == grid)
}

// A member and its supports, from left to right.
pub data Part { member: Member, supports: List<Support> }

pub fn Part.is_footing(self) -> Bool { @member.kind() == :footing }
pub fn Part.rests_on(self, other: Int) -> Bool { @supports.any(support => support.on == other) }

pub fn Part.places_on(self, other: Int) -> List<Int> {
  @supports.filter(support => support.on == other).map(support => support.x)
}

pub type Frame { pub readonly parts: List<Part> }
  claim every part in @parts { is_well_formed(part, @parts.size) }
  claim every part in @parts {
    skips_no_girder(part.supports, part.member, @parts.map(each => each.member))
  }
  claim every part in @parts {
    skips_no_top(part.supports, part.member, @parts.map(each => each.member))
  }

// Within a girder's stretch, only a girder that's right there holds the beam. Unlike `is_drawn`,
// this doesn't go by the code's ranking of contacts.
pub spec fn skips_no_girder(supports: [Support], member: Member, members: [Member]) -> Bool {
  opaque

  every support in supports {
    every girder in members {
      if girder.id != member.id and is_in_stretch(support.x, member.shape, girder.shape) {
        members.get(support.on) is some(lower)
          and is_in_stretch(support.x, member.shape, lower.shape)
      }
    }
  }
}

// Weight never goes sideways to a footing from a place that has the top of a wall or a post right
// under it. This doesn't go by the code's ranking of contacts either.
spec fn skips_no_top(supports: [Support], member: Member, members: [Member]) -> Bool {
  opaque

  every support in supports {
    every upright in members {
      if upright.id != member.id and has_top_at(support.x, support.y, upright.shape) {
        members.get(support.on) is some(lower)
          and (lower.kind() != :footing or lower.shape.left() == support.x)
      }
    }
  }
}

// One whose foot touches the place too is standing on it.
spec fn has_top_at(x: Int, y: Int, upright: Shape) -> Bool {
  (foot, top) = (upright.first(), upright.last())
  upright.kind is :post | :wall and top.x == x and (top.y - y).abs() <= 3 and foot.y + 3 < y
}

spec fn is_well_formed(part: Part, part_count: Int) -> Bool {
  (every support in part.supports { support.on < part_count })
    and lie_along(part.supports, part.member.shape)
    and (part.supports.is_empty() or not part.is_footing())
}

spec fn is_along(x: Int, shape: Shape) -> Bool {
  shape.left() <= x <= shape.right() and x % grid == 0
}

// Supports go from left to right between a member's ends, so only a span can have more than one.
pub spec fn lie_along(supports: [Support], shape: Shape) -> Bool {
  (every i in 1..supports.size { supports[i - 1].x < supports[i].x })
    and (every support in supports { is_along(support.x, shape) })
}

// `upper` is a beam that lies on the girder `lower`, and x is in the stretch that they share.
pub spec fn is_in_stretch(x: Int, upper: Shape, lower: Shape) -> Bool {
  (from, to) = (max(upper.left(), lower.left()), min(upper.right(), lower.right()))
  upper.kind == :beam
    and lower.kind == :girder
    and upper.first().y == lower.first().y
    and to - from >= 6
    and from <= x <= to
    and x % 6 == 0
}

// How `lower` could hold up `upper` at x, by the rules in README.md. The inches are written out, so
// that a change to the code's constants is noticed.
spec fn contact_at(x: Int, upper: Shape, lower: Shape) -> Contact? {
  opaque

  if x < upper.left() or upper.right() < x { return none }
  (y, foot, top) = (level_at(upper, x), lower.first(), lower.last())
  match lower.kind {
    :heavy_thing => none
    :footing => {
      is_nearest = x == max(upper.left(), min(foot.x, upper.right()))
      if is_nearest and (x - foot.x).abs() <= 12 and (y - top.y).abs() <= 3 {
        :footing
      } else {
        none
      }
    }
    :post | :wall if x != foot.x or y <= foot.y + 3 or y > top.y + 3 => none
    :post | :wall => if y >= top.y - 3 { :upright_top } else { :upright_side }
    _ if x < lower.left() or lower.right() < x or (level_at(lower, x) - y).abs() > 3 => none
    :beam if upper.kind is :post | :wall | :heavy_thing | :footing => :beam_below
    :girder if upper.kind is :post | :wall | :heavy_thing | :footing => :girder_below
    _ if upper.kind is :post | :wall | :heavy_thing | :footing => :slope_below
    :girder if is_in_stretch(x, upper, lower) => :along_girder
    _ if upper.left() < x < upper.right() => none
    :beam | :girder if upper.kind is :beam | :girder => none
    :beam => :end_on_beam
    :girder => :end_on_girder
    :rafter | :rafter_pair => if lower.left() < x < lower.right() { :end_on_slope } else { none }
  }
}

// A footing that's off to one side of x is out of reach if a wall's or a post's top is right there.
spec fn is_ruled_out(lower: Shape, x: Int, member: Member, members: [Member]) -> Bool {
  lower.kind == :footing and lower.left() != x and has_top_under(member, x, members)
}

spec fn has_top_under(member: Member, x: Int, members: [Member]) -> Bool {
  opaque

  any other in members {
    other.id != member.id and contact_at(x, member.shape, other.shape) == :upright_top
  }
}

// Another member touches this one just there, and none touches it there in a better way. If it's a
// footing, no other that touches there is nearer. If it's a wall, a post or a girder that's there
// today, no new one touches there as well as it does. A footing that's ruled out doesn't count.
spec fn is_drawn(support: Support, member: Member, members: [Member]) -> Bool {
  lower = members.get(support.on) else return false
  contact = contact_at(support.x, member.shape, lower.shape) else return false
  lower.id != member.id
    and not is_ruled_out(lower.shape, support.x, member, members)
    and support.y == level_at(member.shape, support.x)
    and (support.joint == :fastened) == (contact is :upright_side | :end_on_slope)
    and (support.joint == :lying) == (contact == :along_girder)
    and every other in members {
      if other.id != member.id
          and not is_ruled_out(other.shape, support.x, member, members)
          and contact_at(support.x, member.shape, other.shape) is some(rival) {
        Int(contact) <= Int(rival)
          and (rival != :footing
            or contact == :along_girder
            or (lower.shape.left() - support.x).abs() <= (other.shape.left() - support.x).abs())
          and if rival == contact
              and other.kind() is :post | :wall | :girder
              and other.status == :proposed {
                lower.status == :proposed
              }
      }
    }
}

// No support is made up, and no place where the member is held is missed.
spec fn rests_as_drawn(supports: [Support], member: Member, members: [Member]) -> Bool {
  opaque

  (every support in supports { is_drawn(support, member, members) }) and every other in members {
    every x: Int {
      if other.id != member.id and contact_at(x, member.shape, other.shape) is not none {
        any support in supports { support.x == x }
      }
    }
  }
}

spec fn is_true_of(touch: Touch, upper: Shape, lower: Shape) -> Bool {
  contact_at(touch.x, upper, lower) == touch.contact
    and touch.y == level_at(upper, touch.x)
    and (touch.contact != :footing or touch.off_center == (lower.left() - touch.x).abs())
}

spec fn are_the_touches(touches: [Touch], upper: Shape, lower: Shape) -> Bool {
  (every touch in touches { is_true_of(touch, upper, lower) }) and every x: Int {
    contact_at(x, upper, lower) is none or any touch in touches { touch.x == x }
  }
}

// The parts are in order from the roof down, which is the order that the walk prefers.
pub fn Frame.new(sketch: Sketch, version: Version) -> Frame {
  spec chosen = sketch.members.filter(member => member.is_in(version))
  claim is_permutation(result.parts.map(part => part.member), chosen)
  claim every part in result.parts {
    part.is_footing()
      or rests_as_drawn(part.supports, part.member, result.parts.map(each => each.member))
  }

  var members = sketch.members.filter(member => member.is_in(version))
  members.sort_by(member => place_in_order(member.shape))
  Frame { parts: members.map(member => Part { member, supports: supports_of(member, members) }) }
}

// Girders at one height stay in the order that they were drawn, which decides between them.
fn place_in_order(shape: Shape) -> (Int, Int) {
  (-shape.top(), if shape.kind == :girder { Int.min_value() } else { shape.left() })
}

pub fn Frame.position_of(self, id: Int) -> Size? {
  claim if result is some(position) {
    @parts.get(position)?.member.id == id
  } else {
    every part in @parts { part.member.id != id }
  }

  @parts.find_where(part => part.member.id == id)
}

pub fn Frame.name_of(self, part: Size) -> Str { @parts[part].member.name }
pub fn Frame.entered(self) -> Int { @parts.sum(part => part.member.pounds) }

// Whether `other` is a wall, a post or a girder that could hold `upper` as well as this support.
pub fn Frame.is_rival(self, other: Member, upper: Shape, support: Support) -> Bool {
  require support.on < @parts.size

  spec chosen = @parts[support.on].member
  spec contact = contact_at(support.x, upper, chosen.shape)
  claim if contact is not none {
    result
      == (other.id != chosen.id
        and other.kind() is :post | :wall | :girder
        and contact_at(support.x, upper, other.shape) == contact)
  }

  lower = other.shape
  if not lower.kind.is_carrier() or support.x < lower.left() or lower.right() < support.x {
    return false
  }

  taker = @parts[support.on].member
  if other.id == taker.id { return false }
  if lower.kind == :girder {
    proof girders_touch_alike(support.x, upper, taker.shape, lower)
    return taker.kind() == :girder
      and lower.top() == taker.shape.top()
      and (upper.kind != :beam or upper.lies_on(lower))
  }

  taker.kind().is_upright() and touches_between(upper, lower) == touches_between(upper, taker.shape)
}

proof fn girders_touch_alike(x: Int, upper: Shape, taker: Shape, girder: Shape) {
  require girder.kind == :girder, girder.left() <= x <= girder.right()
  claim if contact_at(x, upper, taker) is not none {
    (contact_at(x, upper, girder) == contact_at(x, upper, taker))
      == (taker.kind == :girder
        and girder.top() == taker.top()
        and (upper.kind != :beam or upper.lies_on(girder)))
  }

  // Ends are on the grid, so girders that are within three inches of one are at the same height.
  prove level_at(upper, upper.left()) == upper.first().y
  prove if upper.kind.is_span() { level_at(upper, upper.right()) == upper.last().y }
}

// Whether `lower` could hold something up whose weight there is given to another.
pub fn Frame.is_passed_over(self, lower: Member) -> Bool {
  @parts.any(part => part.supports.any(it => @is_rival(lower, part.member.shape, it)))
}

// Where several things touch a member in one place, the first of these takes its weight.
table Contact   | joint: Joint {
  along_girder  | :lying
  footing       | :seated
  beam_below    | :seated
  girder_below  | :seated
  upright_top   | :seated
  slope_below   | :seated
  end_on_beam   | :seated
  end_on_girder | :seated
  upright_side  | :fastened
  end_on_slope  | :fastened
}

// `off_center` is how far a touch is from the middle of its footing.
data Touch { contact: Contact, x: Int, y: Int, off_center: Int = 0 }

// Of the touches in one place, the least takes the weight. A new carrier is there to carry it.
fn Touch.rank(self, lower: Member) -> (Int, Int, Int) {
  is_new_carrier = lower.kind().is_carrier() and lower.status == :proposed
  (Int(@contact), if is_new_carrier { 0 } else { 1 }, @off_center)
}

fn supports_of(member: Member, members: [Member]) -> List<Support> {
  claim is_well_formed(Part { member, supports: result }, members.size)
  claim member.kind() == :footing or rests_as_drawn(result, member, members)
  claim skips_no_girder(result, member, members)
  claim skips_no_top(result, member, members)

  var supports = List<Support>()
  if member.kind() == :footing { return supports }
  touches = touches_of(member, members)
  for done, (on, touch) in touches {
    invariant every support in supports { is_drawn(support, member, members) }
    invariant every i in 0..done {
      any support in supports { support.x == touches[i].1.x }
    }

    invariant if supports.last() is some(last) { done > 0 and last.x == touches[done - 1].1.x }

    if supports.last() is some(last) and last.x >= touch.x { continue }

    // This is the first touch at its place, so it's the best one there.
    prove every found in touches {
      found.1.x != touch.x or touch.rank(members[on]) <= found.1.rank(members[found.0])
    }

    supports.push(Support { on, x: touch.x, y: touch.y, joint: touch.contact.joint })
  }

  prove every support in supports {
    every upright in members {
      if has_top_at(support.x, support.y, upright.shape) {
        contact_at(support.x, member.shape, upright.shape) == :upright_top
      }
    }
  }

  supports
}

// Everything that could hold a member up, from left to right, with the best at each place first.
fn touches_of(member: Member, members: [Member]) -> List<(Size, Touch)> {
  claim every found in result { found.0 < members.size }
  claim every found in result { is_along(found.1.x, member.shape) }
  claim every found in result {
    members[found.0].id != member.id and is_true_of(found.1, member.shape, members[found.0].shape)
  }

  claim every found in result {
    not is_ruled_out(members[found.0].shape, found.1.x, member, members)
  }

  claim every other in members {
    every x: Int {
      if other.id != member.id
          and contact_at(x, member.shape, other.shape) is not none
          and not is_ruled_out(other.shape, x, member, members) {
        any found in result { found.1.x == x and members[found.0] == other }
      }
    }
  }

  claim every later in 0..result.size {
    every earlier in 0..later {
      (result[earlier].1.x, result[earlier].1.rank(members[result[earlier].0]))
        <= (result[later].1.x, result[later].1.rank(members[result[later].0]))
    }
  }

  var touches = List<(Size, Touch)>()
  for position, other in members {
    if other.id == member.id { continue }
    for touch in touches_on(other.shape, member, members) { touches.push((position, touch)) }
  }

  touches.sort_by(((on, touch)) => (touch.x, touch.rank(members[on])))
  touches
}

// Weight doesn't go sideways to a footing where it can go straight down a wall or a post.
fn touches_on(lower: Shape, member: Member, members: [Member]) -> List<Touch> {
  claim every touch in result {
    is_along(touch.x, member.shape)
      and is_true_of(touch, member.shape, lower)
      and not is_ruled_out(lower, touch.x, member, members)
  }

  claim every x: Int {
    if contact_at(x, member.shape, lower) is not none
        and not is_ruled_out(lower, x, member, members) {
      any touch in result { touch.x == x }
    }
  }

  touches = touches_between(member.shape, lower)
  if lower.kind != :footing { return touches }
  touches.filter(touch => touch.x == lower.left() or not is_on_a_top(member, touch.x, members))
}

// Whether the top of a wall or a post is right under a member at x.
fn is_on_a_top(member: Member, x: Int, members: [Member]) -> Bool {
  claim result == has_top_under(member, x, members)

  members.any(other => {
    other.id != member.id
      and other.kind().is_upright()
      and other.shape.left() == x
      and touches_between(member.shape, other.shape).any(touch => touch.contact == :upright_top)
  })
}

fn touches_between(upper: Shape, lower: Shape) -> List<Touch> {
  claim every touch in result { is_along(touch.x, upper) }
  claim are_the_touches(result, upper, lower)

  if lower.kind == :footing { return [touch_on_footing(upper, lower) else return []] }
  if not upper.kind.is_span() {
    foot = upper.first()
    contact = contact_under_foot(upper, lower) else return []
    return [Touch { contact, x: foot.x, y: foot.y }]
  }

  if upper.lies_on(lower) { return touches_along(upper, lower) }
  if lower.kind.is_span() {
    return [upper.first(), upper.last()].filter_map(end => end_on_span(end, upper, lower))
  }

  touch = touch_under_span(upper, lower) else return []
  [touch]
}

fn touches_along(beam: Shape, girder: Shape) -> List<Touch> {
  proved require beam.lies_on(girder)
  claim every touch in result { is_along(touch.x, beam) }
  claim are_the_touches(result, beam, girder)

  (from, to) = beam.stretch_shared_with(girder) else panic("the beam lies on the girder")
  var touches = List<Touch>()
  for at in from..=to by grid {
    invariant every touch in touches { is_along(touch.x, beam) and is_true_of(touch, beam, girder) }
    invariant every x in from..at {
      x % grid != 0 or any touch in touches { touch.x == x }
    }

    touches.push(Touch { contact: :along_girder, x: at, y: beam.top() })
  }

  touches
}

fn is_near(height: Int?, y: Int) -> Bool { height is some(known) and (known - y).abs() <= slack }

// A member touches a footing where it comes nearest to the footing's middle.
fn touch_on_footing(upper: Shape, footing: Shape) -> Touch? {
  x = footing.left().clamp(upper.left(), upper.right())
  y = if upper.kind.is_span() { try upper.height_at(x) } else { upper.bottom() }
  off_center = (x - footing.left()).abs()
  if off_center > footing_reach or not is_near(y, footing.top()) { return none }
  Touch { contact: :footing, x, y, off_center }
}

// What a post, a wall or a heavy thing stands on.
fn contact_under_foot(upper: Shape, lower: Shape) -> Contact? {
  foot = upper.first()
  offset = (foot.x - lower.left()).abs()
  match lower.kind {
    :post | :wall if offset == 0 and foot.y == lower.top() => :upright_top
    :post | :wall if offset == 0 and lower.bottom() < foot.y < lower.top() => :upright_side
    :beam if is_near(lower.height_at(foot.x), foot.y) => :beam_below
    :girder if is_near(lower.height_at(foot.x), foot.y) => :girder_below
    :rafter | :rafter_pair if is_near(lower.height_at(foot.x), foot.y) => :slope_below
    else => none
  }
}

// Where a span lies on an upright. An upright that stands on the span isn't under it.
fn touch_under_span(span: Shape, lower: Shape) -> Touch? {
  x = lower.left().clamp(span.left(), span.right())
  offset = (x - lower.left()).abs()
  y = try span.height_at(x)
  contact: Contact = match lower.kind {
    :post | :wall if offset > 0 or y <= lower.bottom() + slack => return none
    :post | :wall if is_near(y, lower.top()) => :upright_top
    :post | :wall if y < lower.top() => :upright_side
    else => return none
  }

  Touch { contact, x, y }
}

// A rafter's end can sit on a beam or a girder, and any span's end can hang partway along a rafter.
// Two spans that only meet end to end hold each other up no more than two halves of a broken plank
// do.
fn end_on_span(end: Point, span: Shape, lower: Shape) -> Touch? {
  proved require span.kind.is_span() and lower.kind.is_span() and not span.lies_on(lower)
  proved require end == span.first() or end == span.last()
  claim result?.contact == contact_at(end.x, span, lower)
  claim if result is some(touch) { touch.x == end.x and touch.y == level_at(span, end.x) }

  prove level_at(span, end.x) == end.y
  if not is_near(lower.height_at(end.x), end.y) { return none }
  if lower.kind.is_level() {
    if span.kind.is_level() { return none }
    contact: Contact = if lower.kind == :beam { :end_on_beam } else { :end_on_girder }
    return Touch { contact, x: end.x, y: end.y }
  }

  if end.x == lower.left() or end.x == lower.right() { return none }
  Touch { contact: :end_on_slope, x: end.x, y: end.y }
}
