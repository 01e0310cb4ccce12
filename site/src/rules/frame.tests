import ../helpers/random_houses { Seat }
import ./examples { Row, build }
import ./shape { Kind, Point }

fn supports_in(sketch: Sketch, name: Str) -> List<Text> {
  frame = Frame(sketch, :planned)
  part = frame.parts.first_where(each => each.member.name == name) else panic("no such member")
  part.supports.map(it => "{it.joint.name} on {frame.parts[it.on].member.name} at {it.x / 12}")
}

// What holds up the first of the rows.
fn supports(rows: [Row]) -> List<Text> { supports_in(build("", rows), rows[0].0) }

test "the farmhouse's members rest where they're drawn" {
  house = examples.farmhouse()
  expect supports_in(house, "Roof")
    == ["seated on Upper west wall at 4", "seated on Upper east wall at 28"]
  expect supports_in(house, "Upper floor")
    == ["seated on West wall at 4", "seated on Kitchen wall at 19", "seated on East wall at 28"]
  expect supports_in(house, "Porch roof")
    == ["fastened on Upper east wall at 28", "seated on Porch post at 37"]
  expect supports_in(house, "Water tank") == ["seated on Attic floor at 18"]
  expect supports_in(house, "Upper west wall") == ["seated on Upper floor at 4"]
  expect supports_in(house, "Cellar post") == ["seated on Cellar footing at 16"]
}

test "spans that meet end to end don't hold each other up" {
  expect supports([
    ("A", :rafter, 0, [(0.0, 8.0), (8.0, 14.0)]),
    ("B", :rafter, 0, [(8.0, 14.0), (16.0, 8.0)]),
  ]).is_empty()
  expect supports([
    ("A", :beam, 0, [(0.0, 8.0), (8.0, 8.0)]),
    ("B", :beam, 0, [(8.0, 8.0), (16.0, 8.0)]),
  ]).is_empty()
}

test "rafters sit on a tie beam, and a collar hangs from them" {
  roof = build("", [
    ("Pair", :rafter_pair, 0, [(0.0, 8.0), (8.0, 16.0), (16.0, 8.0)]),
    ("Tie", :beam, 0, [(0.0, 8.0), (16.0, 8.0)]),
    ("Collar", :beam, 0, [(4.0, 12.0), (12.0, 12.0)]),
  ])
  expect supports_in(roof, "Pair") == ["seated on Tie at 0", "seated on Tie at 16"]
  expect supports_in(roof, "Collar") == ["fastened on Pair at 4", "fastened on Pair at 12"]
  expect supports_in(roof, "Tie").is_empty()
}

test "a post that stops half a foot short, or stands to one side, holds nothing" {
  expect supports([
    ("Beam", :beam, 0, [(0.0, 8.0), (8.0, 8.0)]),
    ("Short", :post, 0, [(0.0, 0.0), (0.0, 7.5)]),
    ("Aside", :post, 0, [(8.5, 0.0), (8.5, 8.0)]),
    ("Above", :post, 0, [(4.0, 8.0), (4.0, 12.0)]),
  ]).is_empty()
}

test "a post within three inches of a slope touches it" {
  expect supports([
    ("Rafter", :rafter, 0, [(0.0, 8.0), (8.0, 10.0)]),
    ("Post", :post, 0, [(1.0, 0.0), (1.0, 8.0)]),
  ]) == ["seated on Post at 1"]
}

test "a footing catches what's within a foot of its middle, and bare ground catches nothing" {
  footing: Row = ("Footing", :footing, 0, [(4.0, 0.0)])
  expect supports([("Post", :post, 0, [(5.0, 0.0), (5.0, 8.0)]), footing])
    == ["seated on Footing at 5"]
  expect supports([("Sill", :beam, 0, [(5.0, 0.0), (9.0, 0.0)]), footing])
    == ["seated on Footing at 5"]
  expect supports([("Post", :post, 0, [(5.5, 0.0), (5.5, 8.0)]), footing]).is_empty()
  expect supports([("Post", :post, 0, [(4.0, 0.5), (4.0, 8.0)]), footing]).is_empty()
}

test "a post rests on its own footing, though another is within reach" {
  expect supports([
    ("Post", :post, 0, [(5.0, 0.0), (5.0, 8.0)]),
    ("Old footing", :footing, 0, [(each(4.0, 6.0), 0.0)]),
    ("Its footing", :footing, 0, [(5.0, 0.0)]),
  ]) == ["seated on Its footing at 5"]
}

test "a wall can stand right on another" {
  expect supports([
    ("Upper", :wall, 0, [(0.0, 8.0), (0.0, 16.0)]),
    ("Lower", :wall, 0, [(0.0, 0.0), (0.0, 8.0)]),
  ]) == ["seated on Lower at 0"]
}

test "a wall stands on what's below it, and not on a porch roof that ends at its foot" {
  wall: Row = ("Wall", :wall, 0, [(0.0, 8.0), (0.0, 16.0)])
  porch: Row = ("Porch roof", :rafter, 0, [(-6.0, 6.0), (0.0, 8.0)])
  floor: Row = ("Floor", :beam, 0, [(0.0, 8.0), (10.0, 8.0)])
  lower_wall: Row = ("Lower wall", :wall, 0, [(0.0, 0.0), (0.0, 8.0)])
  expect supports([wall, porch, floor]) == ["seated on Floor at 0"]
  expect supports([wall, porch, lower_wall]) == ["seated on Lower wall at 0"]
}

test "every member of a generated house rests where its builder meant it to" (seed: u16) {
  house = random_houses.built(seed)
  for (version, absent) in [(Version.today, sketch.Status.proposed), (:planned, :removed)] {
    frame = Frame(house.sketch, version)
    present =
      house.sketch.members.filter(member => member.status != absent).map(member => member.id)
    expect frame.parts.map(part => part.member.id).sorted() == present
    for part in frame.parts {
      var meant = List<Seat>()
      for seat in house.seats[part.member.id] {
        if present.has(seat.on) and meant.last()?.x != seat.x { meant.push(seat) }
      }

      expect part.supports.map(it => Seat { x: it.x, on: frame.parts[it.on].member.id }) == meant
    }
  }
}

// Where each member is held, and how, with x measured by `place`.
fn joints(sketch: Sketch, place: fn(Int) -> Int) -> List<(Int, Int, Int, Bool)> {
  Frame(sketch, :planned).parts
    .flat_map(
      part => part.supports.map(
        it => (Int(part.member.id), place(it.x), it.y, it.joint == :fastened)
      )
    )
    .sorted()
}

test "a house that's seen from behind is held in the same places" (seed: u16) {
  front = random_houses.scribbled(seed)
  var back = copy front
  for member in front.members {
    corners = member.shape.corners.map(at => Point { ..at, x: 720 - at.x }).sorted_by(at => at.x)
    back.update(Member { ..member, shape: Shape { kind: member.kind(), corners } })
  }

  expect joints(back, x => 720 - x) == joints(front, x => x)
}

// The claims take this order from the same table as the code does.
test "where several things touch a member in one place, it rests on the best of them" {
  under_post: List<Row> = [
    ("Footing", :footing, 0, [(4.0, 0.0)]),
    ("Sill", :beam, 0, [(0.0, 0.0), (8.0, 0.0)]),
    ("Girder", :girder, 0, [(0.0, 0.0), (8.0, 0.0)]),
    ("Pier", :post, 0, [(4.0, -4.0), (4.0, 0.0)]),
    ("Slope", :rafter, 0, [(2.0, 2.0), (6.0, -2.0)]),
    ("Tall wall", :wall, 0, [(4.0, -4.0), (4.0, 12.0)]),
  ]
  under_rafter = [0, 3, 1, 2, 5, 4].map(i => under_post[i])
  post: Row = ("Post", :post, 0, [(4.0, 0.0), (4.0, 8.0)])
  rafter: Row = ("Rafter", :rafter, 0, [(4.0, 0.0), (12.0, 8.0)])
  for (upper, best_first, seats) in [(post, under_post, 5), (rafter, under_rafter, 4)] {
    for i, best in best_first {
      joint = if i < seats { "seated" } else { "fastened" }
      expect supports([upper] + best_first[i..].reversed()) == ["{joint} on {best.0} at 4"]
    }
  }
}

test "over the top of a wall or post, it's as though a footing to one side weren't there" {
  upper: Row = each(
    ("Post", Kind.post, 0, [(4.0, 0.0), (4.0, 8.0)]),
    ("Tank", Kind.heavy_thing, 0, [(4.0, 0.0)]),
    ("Rafter", Kind.rafter, 0, [(4.0, 0.0), (12.0, 8.0)]),
    ("Floor", Kind.beam, 0, [(4.0, 0.0), (12.0, 0.0)]),
    ("Lintel", Kind.girder, 0, [(4.0, 0.0), (12.0, 0.0)]),
  )
  aside: Row = ("Footing", :footing, 0, [(each(3.0, 3.5), 0.0)])
  pier: Row = ("Pier", each(Kind.post, Kind.wall), 0, [(4.0, -4.0), (4.0, 0.0)])
  others: List<Row> = [
    ("Sill", :beam, 0, [(0.0, 0.0), (4.0, 0.0)]),
    ("Girder", :girder, 0, [(0.0, 0.0), (4.0, 0.0)]),
    ("Slope", :rafter, 0, [(2.0, 2.0), (6.0, -2.0)]),
    ("Tall wall", :wall, 0, [(4.0, -4.0), (4.0, 12.0)]),
  ]
  for i in 0..=others.size {
    expect supports([upper, aside, pier] + others[i..]) == supports([upper, pier] + others[i..])
    expect supports([upper, aside] + others[i..]) == ["seated on Footing at 4"]
  }
}

test "a girder is held up by another, or by a beam, only through a post" {
  kind = each(shape.Kind.girder, shape.Kind.beam)
  girder: Row = ("Girder", :girder, 0, [(2.0, 8.0), (6.0, 8.0)])
  expect supports([girder, ("Lower", kind, 0, [(0.0, 8.0), (8.0, 8.0)])]).is_empty()
  stacked = build("", [
    girder,
    ("Post", :post, 0, [(4.0, 6.0), (4.0, 8.0)]),
    ("Lower", kind, 0, [(0.0, 6.0), (8.0, 6.0)]),
  ])
  expect supports_in(stacked, "Girder") == ["seated on Post at 4"]
  expect supports_in(stacked, "Post") == ["seated on Lower at 4"]
}
