// Small houses that are worked by hand, for the other tests. Places are in feet.
import ./examples { build }
import ./sketch { Pounds, Sketch }

// Floor runs from 0 to `end`, on a wall at 0, Post, and a wall at `east`.
pub fn shed(
  post: F64 = 12.0,
  east: F64 = 24.0,
  end: F64 = 24.0,
  floor: Pounds = 4840,
  wall: Pounds = 402,
) -> Sketch {
  build("The shed", [
    ("Floor", :beam, floor, [(0.0, 8.0), (end, 8.0)]),
    ("West wall", :wall, wall, [(0.0, 0.0), (0.0, 8.0)]),
    ("Post", :post, 60, [(post, 0.0), (post, 8.0)]),
    ("East wall", :wall, wall, [(east, 0.0), (east, 8.0)]),
    ("West footing", :footing, 0, [(0.0, 0.0)]),
    ("Post footing", :footing, 0, [(post, 0.0)]),
    ("East footing", :footing, 0, [(east, 0.0)]),
  ])
}

// Floor runs from 0 to `end` at the ground, on cellar walls at 0 and 24. Stoop is a footing.
pub fn cellar_house(stoop: F64 = 25.0, end: F64 = 24.0, floor: Pounds = 4800) -> Sketch {
  build("The cellar house", [
    ("Floor", :beam, floor, [(0.0, 0.0), (end, 0.0)]),
    ("West wall", :wall, 4600, [(0.0, 0.0), (0.0, 8.0)]),
    ("East wall", :wall, 4600, [(24.0, 0.0), (24.0, 8.0)]),
    ("West cellar wall", :wall, 3000, [(0.0, -7.0), (0.0, 0.0)]),
    ("East cellar wall", :wall, 3000, [(24.0, -7.0), (24.0, 0.0)]),
    ("West footing", :footing, 0, [(0.0, -7.0)]),
    ("East footing", :footing, 0, [(24.0, -7.0)]),
    ("Stoop", :footing, 0, [(stoop, 0.0)]),
  ])
}
