import ../helpers/random_houses
import ../helpers/sample_houses { propped }
import ../helpers/walks { walked }
import ./examples
import ./sketch { Status }

// A sketch in which the members that are `absent` were never drawn. Only a carrier stays
// new, since that puts it ahead of another in the same place.
fn drawn_without(sketch: Sketch, absent: Status) -> Sketch {
  var plain = copy sketch
  for member in sketch.members {
    if member.status == absent {
      plain.erase(member.id)
    } else if member.status != :proposed or not member.kind().is_carrier() {
      plain.update(Member { ..member, status: :existing })
    }
  }

  plain
}

fn expect_compared_as_if_drawn_apart(sketch: Sketch) {
  before = walked(drawn_without(sketch, :proposed), :today)
  after = walked(drawn_without(sketch, :removed), :planned)
  compared = compare_all(sketch, walked(sketch, :today), walked(sketch, :planned))
  expect compared.map(each => each.member).sorted_by(member => member.id) == sketch.members
  for each in compared {
    expect each.today == before.load_on(each.member.id)
    expect each.planned == after.load_on(each.member.id)
  }
}

test "a plan is compared with today as if each had been drawn by itself" (seed: u16) {
  expect_compared_as_if_drawn_apart(random_houses.scribbled(seed))
}

test "so is a plan with a new post inside an old one" {
  floor: examples.Row = ("Floor", :beam, 2400, [(0.0, 8.0), (24.0, 8.0)])
  expect_compared_as_if_drawn_apart(propped(floor, [
    ("Wall", :wall, 0.0, :existing),
    ("Old post", :post, 24.0, :existing),
    ("New post", :post, 24.0, :proposed),
  ]))
}

fn expect_changes_add_up(sketch: Sketch) {
  (today, planned) = (walked(sketch, :today), walked(sketch, :planned))
  if not today.is_finished() or not planned.is_finished() { return }
  footings = compare_all(sketch, today, planned).filter(each => each.member.kind() == :footing)
  added = sketch.members.filter(it => it.status == :proposed).sum(it => it.pounds)
  taken_out = sketch.members.filter(it => it.status == :removed).sum(it => it.pounds)
  expect footings.filter_map(each => each.change()).sum() == added - taken_out

  // The shifts are of what's in the plan, so only the table has a footing that's taken out.
  expect shifts(sketch, today, planned).filter(each => each.member.kind() == :footing)
    == footings.filter(each => each.member.status != :removed and each.change() != 0)
}

test "the footings' gains and losses add up to what's new less what's taken out" (seed: u16) {
  expect_changes_add_up(random_houses.scribbled(seed))
}

test "they add up when a footing is taken out with its wall" {
  var barn = examples.barn()
  for member in barn.members.filter(it => it.name.starts_with("Stall")) {
    barn.update(Member { ..member, status: :removed })
  }

  expect walked(barn, :planned).is_finished()
  expect_changes_add_up(barn)
}
