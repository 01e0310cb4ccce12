// Compares the walk through today's house with the walk through the planned one.
import ./sketch { Member, Sketch }
import ./walk { Step, Walk }

// A load is none if the member isn't in that house, or if the walk hasn't got as far as it.
pub data Compared { member: Member, today: Int?, planned: Int? }

pub fn compare(member: Member, today: Walk, planned: Walk) -> Compared {
  Compared { member, today: today.load_on(member.id), planned: planned.load_on(member.id) }
}

// How much more a member carries in the plan. One that isn't there carries nothing.
pub fn Compared.change(self) -> Int? {
  // A load that a walk hasn't reached is never taken for nothing.
  claim result == match (@member.status, @today, @planned) {
    (:existing, some(was), some(now)) => some(now - was)
    (:removed, some(was), _) => some(-was)
    (:proposed, _, some(now)) => some(now)
    else => none
  }

  before = if @member.is_in(:today) { try @today } else { 0 }
  after = if @member.is_in(:planned) { try @planned } else { 0 }
  after - before
}

// Every member, from the roof down.
pub fn compare_all(sketch: Sketch, today: Walk, planned: Walk) -> List<Compared> {
  sketch.top_down().map(member => compare(member, today, planned))
}

// The walls, posts, girders and footings of the plan whose loads differ from today's.
pub fn shifts(sketch: Sketch, today: Walk, planned: Walk) -> List<Compared> {
  compare_all(sketch, today, planned).filter(each => {
    is_listed = each.member.kind().is_receiver() and each.member.is_in(:planned)
    is_listed and each.change() is some(change) and change != 0
  })
}

// How many of the plan's steps go just as they do today, before the first that doesn't.
pub fn steps_in_common(today: Walk, planned: Walk) -> Int {
  known = today.steps.map(step => gist(today, step))
  planned.steps.find_where(step => not known.has(gist(planned, step))) else planned.steps.size
}

// Positions differ from one frame to another, so steps are compared by their members' ids.
fn gist(walk: Walk, step: Step) -> (Int, List<Int>, List<Int>) {
  receivers = step.division.supports.map(support => Int(walk.frame.parts[support.on].member.id))
  (walk.frame.parts[step.part].member.id, receivers, step.division.shares)
}
