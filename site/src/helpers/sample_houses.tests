// Houses that are small enough to work by hand, and the parts to build them from. Places are in
// feet.
import ../rules/examples { Row, build }
import ../rules/measures
import ../rules/shape { Kind }
import ../rules/sketch { Member, Pounds, Sketch, Status }
import ./edits { adding, marking }

// Floor runs from 0 to `end`, on a wall at 0, Post, and a wall at `east`.
pub fn shed(
  post: F64 = 12.0,
  east: F64 = 24.0,
  end: F64 = 24.0,
  floor: Pounds = 4840,
  wall: Pounds = 402,
) -> Sketch {
  build("The shed", [
    ("Floor", :beam, floor, [(0.0, 8.0), (end, 8.0)]),
    ("West wall", :wall, wall, [(0.0, 0.0), (0.0, 8.0)]),
    ("Post", :post, 60, [(post, 0.0), (post, 8.0)]),
    ("East wall", :wall, wall, [(east, 0.0), (east, 8.0)]),
    ("West footing", :footing, 0, [(0.0, 0.0)]),
    ("Post footing", :footing, 0, [(post, 0.0)]),
    ("East footing", :footing, 0, [(east, 0.0)]),
  ])
}

// Floor runs from 0 to `end` at the ground, on cellar walls at 0 and 24. Stoop is a footing.
pub fn cellar_house(stoop: F64 = 25.0, end: F64 = 24.0, floor: Pounds = 4800) -> Sketch {
  build("The cellar house", [
    ("Floor", :beam, floor, [(0.0, 0.0), (end, 0.0)]),
    ("West wall", :wall, 4600, [(0.0, 0.0), (0.0, 8.0)]),
    ("East wall", :wall, 4600, [(24.0, 0.0), (24.0, 8.0)]),
    ("West cellar wall", :wall, 3000, [(0.0, -7.0), (0.0, 0.0)]),
    ("East cellar wall", :wall, 3000, [(24.0, -7.0), (24.0, 0.0)]),
    ("West footing", :footing, 0, [(0.0, -7.0)]),
    ("East footing", :footing, 0, [(24.0, -7.0)]),
    ("Stoop", :footing, 0, [(stoop, 0.0)]),
  ])
}

// A wall or a post, this many feet across.
pub type Prop = (Text, Kind, F64, Status)

// A span on weightless walls and posts, drawn in the order given. Each rises to it from a footing.
pub fn propped(span: Row, props: [Prop]) -> Sketch {
  shape = build("", [span]).members[0].shape
  var rows: List<Row> = [span]
  for (name, kind, x, _) in props {
    height = shape.height_at(measures.snap(x * 12.0)) else panic("a prop isn't under its span")
    rows.push((name, kind, 0, [(x, 0.0), (x, F64(measures.snap(F64(height))) / 12.0)]))
  }

  for inches in Set.of(props.map(prop => measures.snap(prop.2 * 12.0))) {
    rows.push(("Footing", :footing, 0, [(F64(inches) / 12.0, 0.0)]))
  }

  var sketch = build("", rows)
  for i, prop in props {
    sketch.update(Member { ..sketch.members[i + 1], status: prop.3 })
  }

  sketch
}

pub const outer_walls: List<Prop> = [
  ("West wall", :wall, 0.0, :existing), ("East wall", :wall, 24.0, :existing),
]

pub fn posts(places: [Int]) -> List<Prop> {
  places.map(x => ("Post {x}", Kind.post, F64(x), Status.existing))
}

pub fn girder(from: F64, to: F64, name: Str = "Girder") -> Row {
  (name, :girder, 0, [(from, 8.0), (to, 8.0)])
}

// Floor, which weighs 200 lb a foot, and then these members in the order given.
pub fn floor_on(props: [Prop], rows: [Row]) -> Sketch {
  adding(propped(("Floor", :beam, 4800, [(0.0, 8.0), (24.0, 8.0)]), props), rows)
}

// The farmhouse, with a beam or a girder on two posts in place of its kitchen wall.
pub fn open_kitchen(kind: Kind) -> Sketch {
  rows: List<Row> = [
    ("Beam 1", kind, 300, [(14.0, 10.0), (24.0, 10.0)]),
    ("Post 1", :post, 90, [(14.0, 1.0), (14.0, 10.0)]),
    ("Post 2", :post, 90, [(24.0, 1.0), (24.0, 10.0)]),
  ]
  adding(marking(examples.farmhouse(), "Kitchen wall", :removed), rows, :proposed)
}

pub fn under_a_tank(places: [Int]) -> Sketch {
  floor_on(outer_walls + posts(places), [
    girder(6.0, 18.0),
    ("Tank", :heavy_thing, 1200, [(9.0, 8.0)]),
  ])
}

pub fn overhanging() -> Sketch { floor_on(posts([0, 10, 20]), [girder(0.0, 20.0)]) }

pub fn old_and_new() -> Sketch {
  today = floor_on(outer_walls + posts([6, 12, 18]), [girder(6.0, 18.0, "Old")])
  adding(today, [girder(12.0, 18.0, "New")], :proposed)
}

pub fn end_to_end() -> Sketch {
  floor_on(outer_walls + posts([6, 12, 18]), [
    girder(12.0, 18.0, "First"), girder(6.0, 12.0, "Second"),
  ])
}

pub fn too_low() -> Sketch {
  floor_on(outer_walls, [
    ("Girder", :girder, 0, [(6.0, 7.5), (18.0, 7.5)]),
    ("Post 6", :post, 0, [(6.0, 0.0), (6.0, 7.5)]),
    ("Post 18", :post, 0, [(18.0, 0.0), (18.0, 7.5)]),
    ("Footing", :footing, 0, [(6.0, 0.0)]),
    ("Footing", :footing, 0, [(18.0, 0.0)]),
  ])
}

pub fn past_the_end() -> Sketch {
  floor_on(outer_walls, [
    girder(24.0, 30.0),
    ("Post 30", :post, 0, [(30.0, 0.0), (30.0, 8.0)]),
    ("Footing", :footing, 0, [(30.0, 0.0)]),
  ])
}
