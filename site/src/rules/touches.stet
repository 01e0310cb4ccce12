// Finds each place where the drawing has a member touching another that could hold it up.
import ./shape { Point, Shape, footing_reach, grid, level_at }
import ./sketch { Member }

part specs/touches

// A slope seldom passes right through a point of the grid, so half a step counts as touching.
const slack = grid / 2

// A member sits on its support, or is fastened to the side of it. A beam that's lying on a girder
// has a support at every half foot of the stretch that they share.
pub type Joint = seated | fastened | lying

// Where several things touch a member in one place, the first of these takes its weight.
pub table Contact | joint: Joint {
  along_girder    | :lying
  footing         | :seated
  beam_below      | :seated
  girder_below    | :seated
  upright_top     | :seated
  slope_below     | :seated
  end_on_beam     | :seated
  end_on_girder   | :seated
  upright_side    | :fastened
  end_on_slope    | :fastened
}

// `off_center` is how far a touch is from the middle of its footing.
pub data Touch { contact: Contact, x: Int, y: Int, off_center: Int = 0 }

// Of the touches in one place, the least takes the weight. A new carrier is there to carry it.
pub fn Touch.rank(self, lower: Member) -> (Int, Int, Int) {
  is_new_carrier = lower.kind().is_carrier() and lower.status == :proposed
  (Int(@contact), if is_new_carrier { 0 } else { 1 }, @off_center)
}

// Everything that could hold a member up, from left to right, with the best at each place first.
pub fn touches_of(member: Member, members: [Member]) -> List<(Size, Touch)> {
  claim every found in result { found.0 < members.size }
  claim every found in result { is_along(found.1.x, member.shape) }
  claim every found in result {
    members[found.0].id != member.id and is_true_of(found.1, member.shape, members[found.0].shape)
  }

  claim every found in result {
    not is_ruled_out(members[found.0].shape, found.1.x, member, members)
  }

  claim every other in members {
    every x: Int {
      if other.id != member.id
          and contact_at(x, member.shape, other.shape) is not none
          and not is_ruled_out(other.shape, x, member, members) {
        any found in result { found.1.x == x and members[found.0] == other }
      }
    }
  }

  claim every later in 0..result.size {
    every earlier in 0..later {
      (result[earlier].1.x, result[earlier].1.rank(members[result[earlier].0]))
        <= (result[later].1.x, result[later].1.rank(members[result[later].0]))
    }
  }

  var touches = List<(Size, Touch)>()
  for position, other in members {
    if other.id == member.id { continue }
    for touch in touches_on(other.shape, member, members) { touches.push((position, touch)) }
  }

  touches.sort_by(((on, touch)) => (touch.x, touch.rank(members[on])))
  touches
}

// Weight doesn't go sideways to a footing where it can go straight down a wall or a post.
fn touches_on(lower: Shape, member: Member, members: [Member]) -> List<Touch> {
  claim every touch in result {
    is_along(touch.x, member.shape)
      and is_true_of(touch, member.shape, lower)
      and not is_ruled_out(lower, touch.x, member, members)
  }

  claim every x: Int {
    if contact_at(x, member.shape, lower) is not none
        and not is_ruled_out(lower, x, member, members) {
      any touch in result { touch.x == x }
    }
  }

  touches = touches_between(member.shape, lower)
  if lower.kind != :footing { return touches }
  touches.filter(touch => touch.x == lower.left() or not is_on_a_top(member, touch.x, members))
}

// Whether the top of a wall or a post is right under a member at x.
fn is_on_a_top(member: Member, x: Int, members: [Member]) -> Bool {
  claim result == has_top_under(member, x, members)

  members.any(other => {
    other.id != member.id
      and other.kind().is_upright()
      and other.shape.left() == x
      and touches_between(member.shape, other.shape).any(touch => touch.contact == :upright_top)
  })
}

pub fn touches_between(upper: Shape, lower: Shape) -> List<Touch> {
  claim every touch in result { is_along(touch.x, upper) }
  claim are_the_touches(result, upper, lower)

  if lower.kind == :footing { return [touch_on_footing(upper, lower) else return []] }
  if not upper.kind.is_span() {
    foot = upper.first()
    contact = contact_under_foot(upper, lower) else return []
    return [Touch { contact, x: foot.x, y: foot.y }]
  }

  if upper.lies_on(lower) { return touches_along(upper, lower) }
  if lower.kind.is_span() {
    return [upper.first(), upper.last()].filter_map(end => end_on_span(end, upper, lower))
  }

  touch = touch_under_span(upper, lower) else return []
  [touch]
}

fn touches_along(beam: Shape, girder: Shape) -> List<Touch> {
  proved require beam.lies_on(girder)
  claim every touch in result { is_along(touch.x, beam) }
  claim are_the_touches(result, beam, girder)

  (from, to) = beam.stretch_shared_with(girder) else panic("the beam lies on the girder")
  var touches = List<Touch>()
  for at in from..=to by grid {
    invariant every touch in touches { is_along(touch.x, beam) and is_true_of(touch, beam, girder) }
    invariant every x in from..at {
      x % grid != 0 or any touch in touches { touch.x == x }
    }

    touches.push(Touch { contact: :along_girder, x: at, y: beam.top() })
  }

  touches
}

fn is_near(height: Int?, y: Int) -> Bool { height is some(known) and (known - y).abs() <= slack }

// A member touches a footing where it comes nearest to the footing's middle.
fn touch_on_footing(upper: Shape, footing: Shape) -> Touch? {
  x = footing.left().clamp(upper.left(), upper.right())
  y = if upper.kind.is_span() { try upper.height_at(x) } else { upper.bottom() }
  off_center = (x - footing.left()).abs()
  if off_center > footing_reach or not is_near(y, footing.top()) { return none }
  Touch { contact: :footing, x, y, off_center }
}

// What a post, a wall or a heavy thing stands on.
fn contact_under_foot(upper: Shape, lower: Shape) -> Contact? {
  foot = upper.first()
  offset = (foot.x - lower.left()).abs()
  match lower.kind {
    :post | :wall if offset == 0 and foot.y == lower.top() => :upright_top
    :post | :wall if offset == 0 and lower.bottom() < foot.y < lower.top() => :upright_side
    :beam if is_near(lower.height_at(foot.x), foot.y) => :beam_below
    :girder if is_near(lower.height_at(foot.x), foot.y) => :girder_below
    :rafter | :rafter_pair if is_near(lower.height_at(foot.x), foot.y) => :slope_below
    else => none
  }
}

// Where a span lies on an upright. An upright that stands on the span isn't under it.
fn touch_under_span(span: Shape, lower: Shape) -> Touch? {
  if not lower.kind.is_upright() { return none }
  x = lower.left()
  y = try span.height_at(x)
  if y <= lower.bottom() + slack or lower.top() + slack < y { return none }
  Touch { contact: if is_near(y, lower.top()) { :upright_top } else { :upright_side }, x, y }
}

// A rafter's end can sit on a beam or a girder, and any span's end can hang partway along a rafter.
// Two spans that only meet end to end hold each other up no more than two halves of a broken plank
// do.
fn end_on_span(end: Point, span: Shape, lower: Shape) -> Touch? {
  proved require span.kind.is_span() and lower.kind.is_span() and not span.lies_on(lower)
  proved require end == span.first() or end == span.last()
  claim result?.contact == contact_at(end.x, span, lower)
  claim if result is some(touch) { touch.x == end.x and touch.y == level_at(span, end.x) }

  prove level_at(span, end.x) == end.y
  if not is_near(lower.height_at(end.x), end.y) { return none }
  if lower.kind.is_level() {
    if span.kind.is_level() { return none }
    contact: Contact = if lower.kind == :beam { :end_on_beam } else { :end_on_girder }
    return Touch { contact, x: end.x, y: end.y }
  }

  if end.x == lower.left() or end.x == lower.right() { return none }
  Touch { contact: :end_on_slope, x: end.x, y: end.y }
}
