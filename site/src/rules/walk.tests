import ../helpers/random_houses
import ../helpers/slope_model { by_the_inch }
import ../helpers/walks { halt_in, walked }
import ./examples { Row, build }
import ./shape { Kind }
import ./sketch { Sketch }

fn Walk.name(self, part: Size) -> Text { @frame.name_of(part) }

fn halt_of(rows: [Row]) -> (Text, Reason)? { halt_in(build("", rows)) }

fn post_at(x: F64) -> List<Row> {
  [("Post {x}", :post, 0, [(x, 0.0), (x, 8.0)]), ("Footing {x}", :footing, 0, [(x, 0.0)])]
}

const beam: Row = ("Beam", :beam, 1000, [(0.0, 8.0), (10.0, 8.0)])

test "the barn comes out as it does by hand" {
  walk = walked(examples.barn())
  expect walk.steps.map(step => (walk.name(step.part), step.division.shares)) == [
    ("West rafter", [600, 600]),
    ("East rafter", [800, 800]),
    ("Ridge post", [1600]),
    ("Loft beam", [800 + 400, 800 + 400 + 1200, 400]),
    ("West wall", [2300]),
    ("Stall wall", [2700]),
    ("East wall", [1700]),
  ]
  expect (walk.at_footings(), walk.traveling(), walk.halt) == (6700, 0, none)
}

test "a wall waits for a porch roof that's lower than its top" {
  walk = walked(examples.farmhouse())
  order = walk.steps.map(step => walk.name(step.part))
  expect order[5..7] == ["Porch roof", "Upper east wall"]
}

test "a rewound walk is the start of the whole one" {
  frame = Frame(examples.farmhouse(), :planned)
  moves = each(0..=16)
  expect follow(frame, moves).steps == follow_to_end(frame).steps[..moves]
}

test "a beam needs two supports, even if it would balance on one" {
  expect halt_of([beam]) == some(("Beam", :lacks(:nothing_under)))
  expect halt_of([beam] + post_at(5.0)) == some(("Beam", :lacks(:one_support)))
}

test "a beam that would tip halts the walk, unless something holds its tail down" {
  overhanging = [beam] + post_at(0.0) + post_at(4.0)
  expect halt_of(overhanging) == some(("Beam", :lacks(:lifts_off(1))))
  expect halt_of(overhanging + [("Tank", :heavy_thing, 249, [(0.0, 8.0)])]) is not none
  expect halt_of(overhanging + [("Tank", :heavy_thing, 250, [(0.0, 8.0)])]) is not none
  expect halt_of(overhanging + [("Tank", :heavy_thing, 251, [(0.0, 8.0)])]) is none
}

test "a floor that's left balancing on its middle post halts the walk, whichever end is free" {
  floor: Row = ("Floor", :beam, each(7200, 1002), [(0.0, 8.0), (24.0, 8.0)])
  expect halt_of([floor] + post_at(12.0) + post_at(each(0.0, 24.0)))
    is some(("Floor", :lacks(:lifts_off(_))))
}

test "a weightless overhang doesn't tip a beam whose only load is right over a post" {
  plank: Row = ("Plank", :beam, 0, [(0.0, 8.0), (10.0, 8.0)])
  tank: Row = ("Tank", :heavy_thing, 500, [(each(2.0, 8.0), 8.0)])
  expect halt_of([plank, tank] + post_at(2.0) + post_at(8.0)) is none
}

test "a beam that's pried off a middle post goes on resting on the other two" {
  walk = walked(build("", [beam] + post_at(0.0) + post_at(5.5) + post_at(6.0)))
  division = walk.steps[0].division
  expect division.supports.map(support => support.x) == [0, 72] and division.shares == [167, 833]
  expect walk.at_footings() == 1000
}

test "a post with no footing halts the walk, and its weight is still traveling" {
  walk = walked(build("", [beam] + post_at(0.0) + post_at(10.0)[..1]))
  expect walk.halt?.reason == :lacks(:nothing_under)
  expect (walk.at_footings(), walk.traveling()) == (500, 500)
}

test "members that rest on one another halt the walk at one of them" {
  (name, reason) = halt_of([
    ("Tall wall", :wall, 10, [(0.0, 0.0), (0.0, 20.0)]),
    ("Pair", :rafter_pair, 10, [(0.0, 8.0), (8.0, 16.0), (16.0, 8.0)]),
    ("Collar", :beam, 10, [(4.0, 12.0), (12.0, 12.0)]),
    ("King post", :post, 10, [(8.0, 12.0), (8.0, 16.0)]),
  ]) else panic("it should halt")
  expect reason == :circle and name != "Tall wall"
}

test "a halt for a circle passes over a taller member that's several members under it" {
  (name, reason) = halt_of([
    ("Tall wall", :wall, 10, [(-4.0, 0.0), (-4.0, 20.0)]),
    ("Ledge", :beam, 10, [(-4.0, 2.0), (2.0, 2.0)]),
    ("Lower post", :post, 10, [(0.0, 2.0), (0.0, 5.0)]),
    ("Upper post", :post, 10, [(0.0, 5.0), (0.0, 8.0)]),
    ("Pair", :rafter_pair, 10, [(0.0, 8.0), (8.0, 16.0), (16.0, 8.0)]),
    ("Collar", :beam, 10, [(4.0, 12.0), (12.0, 12.0)]),
    ("King post", :post, 10, [(8.0, 12.0), (8.0, 16.0)]),
  ]) else panic("it should halt")
  expect reason == :circle and name is "Pair" | "Collar" | "King post"
}

test "an empty sketch has nothing to walk" { expect walked(Sketch("")).moves() == 0 }

type Feet = Int where 0 <= it <= 24
type Weight = Int where 0 <= it <= 9000
data Story { pounds: Weight, posts: List<(Feet, Weight)> } where posts.size <= 4

// Each story is a beam from 0 to 24 feet, on walls at 2 and 22 feet and on any other posts.
fn tower(stories: [Story]) -> Sketch {
  var rows = List<Row>()
  for level, story in stories {
    (floor, ceiling) = (F64(level) * 8.0, F64(level + 1) * 8.0)
    rows.push(("Beam", :beam, story.pounds, [(0.0, ceiling), (24.0, ceiling)]))
    for x in [2.0, 22.0] { rows.push(("Wall", :wall, 100, [(x, floor), (x, ceiling)])) }
    for (x, pounds) in story.posts {
      rows.push(("Post", :post, pounds, [(F64(x), floor), (F64(x), ceiling)]))
    }
  }

  for x in 0..=24 by 2 { rows.push(("Footing", :footing, 0, [(F64(x), 0.0)])) }
  build("Tower", rows)
}

// This is statics, and doesn't use the lever rule: however the weight gets down, the footings have
// to push back around the same balance point. Each rounding can move half a pound by 24 feet.
test "the weight reaches the ground with its balance point unmoved" (low: Story, high: Story) {
  sketch = tower([low, high])
  walk = walked(sketch)
  if walk.halt is some(halt) {
    expect halt.reason is :lacks(:lifts_off(_))
    return
  }

  drawn = sketch.members.sum(it => it.pounds * (it.shape.left() + it.shape.right()) / 2)
  footings = walk.tallies.filter(tally => tally.stage == :footing)
  arrived = footings.sum(tally => tally.received.sum(load => load.pounds * load.x))
  roundings = 2 * walk.steps.sum(step => step.division.splits.size)
  expect (drawn - arrived).abs() <= roundings * 24 * 12 / 2
  expect walk.at_footings() == sketch.members.sum(member => member.pounds)
}

// What a support at x would carry if it joined a step's, with the member weighed an inch at a time.
// Its part of a load falls off in a straight line to each neighbor, and goes on past an outer one.
fn Walk.share_if_held_at(self, step: Step, x: Int) -> F64 {
  places = step.division.supports.map(support => support.x)
  member = @frame.parts[step.part].member
  received = @tallies[step.part].received.map(load => (F64(load.pounds), F64(load.x)))
  var share = 0.0
  for (pounds, at) in received + by_the_inch(member) {
    side = places.filter(place => (place < x) == (at < F64(x)))
    neighbor = side.min_by(place => (place - x).abs()) else panic("an outer support was let go")
    part = (at - F64(neighbor)) / F64(x - neighbor)
    if part > 0.0 or side.size == 1 { share += pounds * part }
  }

  share
}

test "a span lets go of a middle support only if that would have to pull it down" (seed: u16) {
  walk = walked(random_houses.scribbled(seed))
  for step in walk.steps {
    supports = walk.frame.parts[step.part].supports
    rounding = F64(supports.size + walk.tallies[step.part].received.size + 2) / 2.0
    for support in supports.filter(it => not step.division.supports.has(it)) {
      expect walk.share_if_held_at(step, support.x) < rounding
    }
  }
}

test "a halt for a circle names a member whose weight would come back to it" (seed: u16) {
  walk = walked(random_houses.scribbled(seed))
  some(Halt { part, reason: :circle }) = walk.halt else return
  var reached = walk.frame.parts[part].supports.map(support => support.on), next = 0
  while next < reached.size {
    for support in walk.frame.parts[reached[next]].supports {
      if not reached.has(support.on) { reached.push(support.on) }
    }

    next += 1
  }

  expect reached.has(part)
}

// The proofs leave out panics, such as an overflow, so this has the most members, the heaviest
// weights and the longest levers that a sketch allows.
test "the largest sketch is walked to the ground" {
  var rows: List<Row> = [("Footing", :footing, 1_000_000, [(30.0, -12.0)])]
  for level in 0..33 {
    (floor, ceiling) = (F64(level) - 12.0, F64(level) - 11.0)
    rows.push(("Beam", :beam, 1_000_000, [(-40.0, ceiling), (100.0, ceiling)]))
    for x in [29.5, 30.5] {
      rows.push(("Post", :post, 1_000_000, [(x, floor), (x, ceiling)]))
    }
  }

  walk = walked(build("", rows))
  expect (walk.at_footings(), walk.steps.size) == (100_000_000, 99)
}

// Whether a pair tips is found from squares, which are the largest numbers in any walk.
test "the largest rafter pair is worked under the most weight that a sketch can put on it" {
  var rows: List<Row> = [
    ("Roof", :rafter_pair, 1_000_000, [(-40.0, -12.0), (-39.5, 50.0), (100.0, -12.0)]),
    ("Footing", :footing, 0, [(-40.0, -12.0)]),
    ("Footing", :footing, 0, [(100.0, -12.0)]),
  ]
  for _ in 0..97 {
    rows.push(("Tank", :heavy_thing, 1_000_000, [(-39.5, 50.0)]))
  }

  expect walked(build("", rows)).at_footings() == 98_000_000
}

test "the longest girder is worked under the most beams" {
  var rows: List<Row> = [
    ("Girder", :girder, 1_000_000, [(-40.0, 0.0), (100.0, 0.0)]),
    ("Footing", :footing, 0, [(-40.0, 0.0)]),
    ("Footing", :footing, 0, [(100.0, 0.0)]),
  ]
  for _ in 0..97 {
    rows.push(("Beam", :beam, 1_000_000, [(-40.0, 0.0), (100.0, 0.0)]))
  }

  walk = walked(build("", rows))
  expect walk.load_on(0) == 98_000_000 and walk.at_footings() == 98_000_000
}

// The tests that take a seed would pass on houses that were all alike, or that all halted at once.
test "the generated houses have every kind of member, plan and ending" {
  var seen = Map<Text, Int>()
  for seed in 0..200 {
    sketch = random_houses.scribbled(u16(seed))
    walk = walked(sketch)
    var features: List<Text> = [
      match walk.halt?.reason {
        none => "finished"
        some(:circle) => "circle"
        some(:lacks(:nothing_under)) => "nothing under"
        some(:lacks(:one_support)) => "one support"
        some(:lacks(:bare_side(_))) => "bare side"
        some(:lacks(:lifts_off(_))) => "tips"
      },
    ]
    if walk.is_finished() {
      features += sketch.members.flat_map(member => [
        "{member.kind().name}",
        "{member.status.name}",
      ])
    }

    for step in walk.steps {
      supports = step.division.supports
      if supports != walk.frame.parts[step.part].supports { features.push("pried") }
      if supports.any(support => support.joint == :fastened) { features.push("fastened") }
    }

    for feature in Set.of(features) { seen.get_or_insert(feature, 0) += 1 }
  }

  endings: List<Text> = ["finished", "circle", "nothing under", "one support", "tips"]
  for feature in endings
      + ["removed", "proposed", "pried", "fastened"]
      + Kind.all.map(kind => kind.name) {
    expect (seen.get(feature) else 0) >= 5
  }
}
