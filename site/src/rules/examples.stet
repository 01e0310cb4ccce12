// Houses to start from. Their weights are made up.
import ./shape { Kind, Point, Shape }
import ./sketch { Member, Pounds, Sketch }

// A member as it's written below, with its corners in feet.
pub type Row = (Text, Kind, Pounds, List<(F64, F64)>)

pub fn build(title: Str, rows: [Row]) -> Sketch {
  var sketch = Sketch(title)
  for (name, kind, pounds, feet) in rows {
    shape = Shape { kind, corners: feet.map(((x, y)) => Point { x: inches(x), y: inches(y) }) }
    id = sketch.add(shape) else panic("an example has too many members")
    sketch.update(Member { id, name, shape, pounds })
  }

  sketch
}

fn inches(feet: F64) -> Int { (feet * 12.0).to_int_clamped() }

pub fn farmhouse() -> Sketch {
  build("The farmhouse", [
    ("Roof", :rafter_pair, 5400, [(2.5, 17.0), (16.0, 26.0), (29.5, 17.0)]),
    ("Water tank", :heavy_thing, 600, [(18.0, 18.0)]),
    ("Attic floor", :beam, 3600, [(4.0, 18.0), (28.0, 18.0)]),
    ("Upper west wall", :wall, 600, [(4.0, 10.0), (4.0, 18.0)]),
    ("Bedroom wall", :wall, 400, [(13.0, 10.0), (13.0, 18.0)]),
    ("Upper east wall", :wall, 600, [(28.0, 10.0), (28.0, 18.0)]),
    ("Upper floor", :beam, 7200, [(4.0, 10.0), (28.0, 10.0)]),
    ("West wall", :wall, 700, [(4.0, 1.0), (4.0, 10.0)]),
    ("Kitchen wall", :wall, 440, [(19.0, 1.0), (19.0, 10.0)]),
    ("East wall", :wall, 700, [(28.0, 1.0), (28.0, 10.0)]),
    ("Ground floor", :beam, 7200, [(4.0, 1.0), (28.0, 1.0)]),
    ("West cellar wall", :wall, 4000, [(4.0, -6.0), (4.0, 1.0)]),
    ("Cellar post", :post, 60, [(16.0, -6.0), (16.0, 1.0)]),
    ("East cellar wall", :wall, 4000, [(28.0, -6.0), (28.0, 1.0)]),
    ("Porch roof", :rafter, 1800, [(28.0, 13.0), (38.0, 8.0)]),
    ("Porch post", :post, 80, [(37.0, 0.0), (37.0, 8.5)]),
    ("West footing", :footing, 0, [(4.0, -6.0)]),
    ("Cellar footing", :footing, 0, [(16.0, -6.0)]),
    ("East footing", :footing, 0, [(28.0, -6.0)]),
    ("Porch footing", :footing, 0, [(37.0, 0.0)]),
  ])
}

pub fn barn() -> Sketch {
  build("The small barn", [
    ("West rafter", :rafter, 1200, [(8.0, 10.0), (20.0, 19.0)]),
    ("East rafter", :rafter, 1600, [(20.0, 19.0), (32.0, 10.0)]),
    ("Ridge post", :post, 200, [(20.0, 10.0), (20.0, 19.0)]),
    ("Loft beam", :beam, 2400, [(8.0, 10.0), (32.0, 10.0)]),
    ("West wall", :wall, 500, [(8.0, 0.0), (8.0, 10.0)]),
    ("Stall wall", :wall, 300, [(24.0, 0.0), (24.0, 10.0)]),
    ("East wall", :wall, 500, [(32.0, 0.0), (32.0, 10.0)]),
    ("West footing", :footing, 0, [(8.0, 0.0)]),
    ("Stall footing", :footing, 0, [(24.0, 0.0)]),
    ("East footing", :footing, 0, [(32.0, 0.0)]),
  ])
}
