// What a girder holds, and the loads that come of it. Each half foot's load is split to the nearest
// pound, with a half going east, which is the few pounds that are added or taken away below.
import ../helpers/edits { adding, marking, named }
import ../helpers/sample_houses {
  end_to_end, floor_on, girder, old_and_new, open_kitchen, outer_walls, overhanging, past_the_end,
  posts, too_low, under_a_tank,
}
import ../helpers/walks { halt_in, loads, walked }
import ./examples { Row, build }
import ./findings
import ./frame { Frame }
import ./rivals
import ./sketch { Sketch, Status }

test "a girder in place of the kitchen wall carries the upper floor, and a beam doesn't" {
  expect loads(open_kitchen(:beam), ["Beam 1"]) == [300]
  house = open_kitchen(:girder)
  expect loads(house, ["Beam 1", "Post 1", "Post 2"]) == [7740, 5580 - 5, 2340 + 5]
  expect walked(house).at_footings() == 37_420
}

test "posts in a girder's stretch hold the girder, and a tank there rests on the floor" {
  house = under_a_tank([6, 12, 18])
  expect loads(house, ["Floor", "West wall", "East wall", "Girder"]) == [6000, 600, 600, 4800]
  expect loads(house, ["Post 6", "Post 12", "Post 18"]) == [1800, 1800, 1200]
}

test "the posts hold the floor once their girder is taken out" {
  house = under_a_tank([8, 16])
  names: List<Text> = ["Post 8", "Post 16", "West wall", "East wall"]
  expect loads(house, names) == [2850 - 4, 1950 + 4, 600, 600]
  expect loads(marking(house, "Girder", :removed), names) == [2650, 1750, 800, 800]
}

test "a girder with one support, or that would tip, halts though its floor reaches both walls" {
  expect halt_in(marking(under_a_tank([8, 16]), "Post 16", :removed))
    == some(("Girder", :lacks(:one_support)))
  expect halt_in(under_a_tank([14, 18])) is some(("Girder", :lacks(:lifts_off(_))))
}

test "an overhang pries a floor off part of its girder, and a longer one tips it" {
  house = overhanging()
  expect loads(house, ["Girder", "Post 0", "Post 10", "Post 20"]) == [4800, 1000, 1840, 1960]
  expect walked(house).steps[0].division.supports.map(it => it.x)
    == List.filled_by(33, i => 6 * i) + [240]
  expect halt_in(floor_on(posts([0, 10]), [girder(0.0, 10.0)]))
    is some(("Floor", :lacks(:lifts_off(_))))
}

test "a new girder takes the weight where it overlaps an old one" {
  house = old_and_new()
  expect loads(house, ["Old"], :today) == [3600]
  expect loads(house, ["Old", "New", "Post 6", "Post 12", "Post 18"])
    == [1750, 1850, 1200, 1200, 1200]
}

test "where two girders meet, the one that was drawn first takes the weight" {
  expect loads(end_to_end(), ["First", "Second"]) == [1850, 1750]
}

test "a girder isn't drawn first for having the id of a member that was erased" {
  var house =
    floor_on(outer_walls + posts([6, 12, 18]), [girder(0.0, 1.0), girder(12.0, 18.0, "First")])
  house.erase(named(house, "Girder").id)
  expect loads(adding(house, [girder(6.0, 12.0, "Second")]), ["First", "Second"]) == [1850, 1750]
}

test "a girder that's too low, or that only meets a floor's end, doesn't hold it" {
  house = each(too_low(), past_the_end())
  expect loads(house, ["West wall", "East wall", "Girder"]) == [2400, 2400, 0]
}

test "footings in a girder's stretch hold the girder, and not the floor" {
  house = build("", [
    ("Floor", :beam, 1000, [(0.0, 0.0), (10.0, 0.0)]),
    ("West", :footing, 0, [(-1.0, 0.0)]),
    ("East", :footing, 0, [(10.0, 0.0)]),
    ("Girder", :girder, 300, [(0.0, 0.0), (10.0, 0.0)]),
  ])
  expect loads(house, ["Girder", "West", "East"]) == [1300, 650 - 5, 650 + 5]
}

type HalfFeet = Int where 0 <= it <= 7
data Drawn { left: HalfFeet, extra: HalfFeet, status: Status }
type Crowd = List<Drawn> where it.size <= 5

fn Drawn.right(self) -> Int { @left + @extra + 1 }

// Each of these, and the places in half feet where it would rest on a girder.
const uppers: List<(Row, List<Int>)> = [
  (("Upper", :beam, 0, [(1.0, 8.0), (3.5, 8.0)]), [2, 3, 4, 5, 6, 7]),
  (("Upper", :rafter, 0, [(2.0, 8.0), (9.0, 15.0)]), [4]),
  (("Upper", :rafter_pair, 0, [(1.0, 8.0), (2.0, 10.0), (3.0, 8.0)]), [2, 6]),
  (("Upper", :post, 0, [(2.0, 8.0), (2.0, 16.0)]), [4]),
  (("Upper", :heavy_thing, 0, [(2.0, 8.0)]), [4]),
]

fn over_crowd(upper: Row, crowd: Crowd) -> Sketch {
  var sketch = build("", [upper])
  for i, it in crowd {
    sketch = adding(sketch, [girder(F64(it.left) / 2.0, F64(it.right()) / 2.0, "G{i}")], it.status)
  }

  sketch
}

// The girders of the plan that are under a place, beginning with the one that takes the weight.
fn under(x: Int, upper: Row, crowd: Crowd) -> List<Int> {
  List
    .filled_by(crowd.size, i => i)
    .filter(i => crowd[i].status != :removed and crowd[i].left <= x <= crowd[i].right())
    .filter(i => upper.1 != :beam or (crowd[i].left < 7 and crowd[i].right() > 2))
    .sorted_by(i => crowd[i].status != :proposed)
}

test "of any girders under a place, a new one takes the weight, then the first" (crowd: Crowd) {
  for (upper, places) in uppers {
    frame = Frame(over_crowd(upper, crowd), :planned)
    part = frame.parts.first_where(it => it.member.name == "Upper") else panic("it's in the plan")
    expect part.supports.map(it => (it.x / 6, "{frame.name_of(it.on)}"))
      == places.filter_map(x => (x, "G{try under(x, upper, crowd).first()}"))
  }
}

fn overlap(a: Drawn, b: Drawn) -> Bool { a.left < b.right() and b.left < a.right() }

test "girders are asked about just where they overlap under something" (crowd: Crowd) {
  for (upper, places) in uppers {
    frame = Frame(over_crowd(upper, crowd), :planned)
    for x in places {
      here = under(x, upper, crowd)
      overlapping = here.filter(i => here.any(j => i != j and overlap(crowd[i], crowd[j])))
      asked = rivals.overlaps(frame).filter(it => it.run.from <= 6 * x <= it.run.to)
      expect asked.size == min(overlapping.size, 1)
      expect overlapping.all(i => asked[0].holders.any(it => frame.name_of(it) == "G{i}"))
    }

    said = findings.unloaded(frame).join("")
    for i, it in crowd {
      is_idle = it.status != :removed and places.all(x => not under(x, upper, crowd).has(i))
      expect said.contains("G{i}") == is_idle
    }
  }
}
