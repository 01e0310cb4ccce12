import ./frame { Frame }
import ./houses
import ./sketch { Status, Version }
import ./walk { follow_to_end }

fn walked(sketch: Sketch, version: Version) -> Walk { follow_to_end(Frame(sketch, version)) }

// A sketch with no plan, in which the members that are `absent` were never drawn.
fn drawn_without(sketch: Sketch, absent: Status) -> Sketch {
  var plain = copy sketch
  for member in sketch.members {
    if member.status == absent {
      plain.erase(member.id)
    } else {
      plain.update(Member { ..member, status: :existing })
    }
  }

  plain
}

test "a plan is compared with today as if each had been drawn by itself" (seed: u16) {
  sketch = houses.scribbled(seed)
  before = walked(drawn_without(sketch, :proposed), :today)
  after = walked(drawn_without(sketch, :removed), :today)
  compared = compare_all(sketch, walked(sketch, :today), walked(sketch, :planned))
  expect compared.map(each => each.member).sorted_by(member => member.id) == sketch.members
  for each in compared {
    expect each.today == before.load_on(each.member.id)
    expect each.planned == after.load_on(each.member.id)
  }
}

test "the footings' gains and losses add up to what's new less what's taken out" (seed: u16) {
  sketch = houses.scribbled(seed)
  (today, planned) = (walked(sketch, :today), walked(sketch, :planned))
  if not today.is_finished() or not planned.is_finished() { return }
  footings = shifts(sketch, today, planned).filter(each => each.member.kind() == :footing)
  added = sketch.members.filter(it => it.status == :proposed).sum(it => it.pounds)
  taken_out = sketch.members.filter(it => it.status == :removed).sum(it => it.pounds)
  expect footings.filter_map(each => each.change()).sum() == added - taken_out
}
