// Floors on girders, for the other tests. Places are in feet.
import ./examples { Row, build }
import ./frame { Frame }
import ./houses { Prop, propped }
import ./shape { Kind }
import ./sketch { Member, Sketch, Status, Version }
import ./walk { Walk, follow_to_end }

pub const walls: List<Prop> = [
  ("West wall", :wall, 0.0, :existing), ("East wall", :wall, 24.0, :existing),
]

pub fn posts(places: [Int]) -> List<Prop> {
  places.map(x => ("Post {x}", Kind.post, F64(x), Status.existing))
}

pub fn girder(from: F64, to: F64, name: Str = "Girder") -> Row {
  (name, :girder, 0, [(from, 8.0), (to, 8.0)])
}

// Floor, which weighs 200 lb a foot, and then these members in the order given.
pub fn floor_on(props: [Prop], rows: [Row]) -> Sketch {
  adding(propped(("Floor", :beam, 4800, [(0.0, 8.0), (24.0, 8.0)]), props), rows)
}

pub fn adding(sketch: Sketch, rows: [Row], status: Status = :existing) -> Sketch {
  var larger = copy sketch
  for member in build("", rows).members {
    id = larger.add(member.shape) else panic("the sketch is full")
    larger.update(Member { ..member, id, status })
  }

  larger
}

pub fn named(sketch: Sketch, name: Str) -> Member {
  sketch.members.first_where(it => it.name == name) else panic("no such member")
}

pub fn marking(sketch: Sketch, name: Str, status: Status) -> Sketch {
  var changed = copy sketch
  changed.update(Member { ..named(sketch, name), status })
  changed
}

pub fn walked(sketch: Sketch, version: Version = :planned) -> Walk {
  follow_to_end(Frame(sketch, version))
}

// The farmhouse, with a beam or a girder on two posts in place of its kitchen wall.
pub fn open_kitchen(kind: Kind) -> Sketch {
  rows: List<Row> = [
    ("Beam 1", kind, 300, [(14.0, 10.0), (24.0, 10.0)]),
    ("Post 1", :post, 90, [(14.0, 1.0), (14.0, 10.0)]),
    ("Post 2", :post, 90, [(24.0, 1.0), (24.0, 10.0)]),
  ]
  adding(marking(examples.farmhouse(), "Kitchen wall", :removed), rows, :proposed)
}

pub fn under_a_tank(places: [Int]) -> Sketch {
  floor_on(walls + posts(places), [girder(6.0, 18.0), ("Tank", :heavy_thing, 1200, [(9.0, 8.0)])])
}

pub fn overhanging() -> Sketch { floor_on(posts([0, 10, 20]), [girder(0.0, 20.0)]) }

pub fn old_and_new() -> Sketch {
  today = floor_on(walls + posts([6, 12, 18]), [girder(6.0, 18.0, "Old")])
  adding(today, [girder(12.0, 18.0, "New")], :proposed)
}

pub fn end_to_end() -> Sketch {
  floor_on(walls + posts([6, 12, 18]), [girder(12.0, 18.0, "First"), girder(6.0, 12.0, "Second")])
}

pub fn too_low() -> Sketch {
  floor_on(walls, [
    ("Girder", :girder, 0, [(6.0, 7.5), (18.0, 7.5)]),
    ("Post 6", :post, 0, [(6.0, 0.0), (6.0, 7.5)]),
    ("Post 18", :post, 0, [(18.0, 0.0), (18.0, 7.5)]),
    ("Footing", :footing, 0, [(6.0, 0.0)]),
    ("Footing", :footing, 0, [(18.0, 0.0)]),
  ])
}

pub fn past_the_end() -> Sketch {
  floor_on(walls, [
    girder(24.0, 30.0),
    ("Post 30", :post, 0, [(30.0, 0.0), (30.0, 8.0)]),
    ("Footing", :footing, 0, [(30.0, 0.0)]),
  ])
}
