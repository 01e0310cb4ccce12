// Walls and posts that stand in one place, from the sketch to the questions.
import ./examples { Row }
import ./frame { Frame }
import ./houses { Prop, propped }
import ./questions
import ./shape { Kind }
import ./sketch { Member, Sketch, Status, Version }
import ./walk { follow_to_end }
import ./words

const beam: Row = ("Beam", :beam, 2400, [(0.0, 8.0), (24.0, 8.0)])

const outer_walls: List<Prop> = [
  ("West wall", :wall, 0.0, :existing), ("East wall", :wall, 24.0, :existing),
]

const question = "Post and Middle wall could each hold up Beam at 12 ft. All the weight there is given to Post. How would they really share it?"

fn loads(sketch: Sketch, version: Version, names: [Text]) -> List<Int> {
  walk = follow_to_end(Frame(sketch, version))
  names.filter_map(name => walk.load_on(try sketch.members.first_where(it => it.name == name)?.id))
}

fn letter(sketch: Sketch) -> Text {
  (today, planned) = (follow_to_end(Frame(sketch, :today)), follow_to_end(Frame(sketch, :planned)))
  questions.as_letter(sketch, questions.to_ask(sketch, today, planned))
}

test "a new post inside a wall takes the weight, and the two are asked about" {
  house = propped(
    beam,
    outer_walls + [("Middle wall", :wall, 12.0, :existing), ("Post", :post, 12.0, :proposed)],
  )
  expect loads(house, :today, ["Middle wall"]) == [1200]
  expect loads(house, :planned, ["West wall", "Post", "Middle wall", "East wall"])
    == [600, 1200, 0, 600]
  expect letter(house).contains("We’d add Post, with a load of 1,200 lb.")
  expect letter(house).contains(question) and not letter(house).contains("nothing resting on")
}

test "a wall that's taken out isn't asked about beside the post that replaces it" {
  house = propped(
    beam,
    outer_walls + [("Middle wall", :wall, 12.0, :removed), ("Post", :post, 12.0, :proposed)],
  )
  expect loads(house, :planned, ["Post"]) == [1200]
  expect not letter(house).contains("really share")
}

test "a wall that's drawn around a post isn't said to have nothing resting on it" {
  house = propped(
    beam,
    outer_walls + [("Post", :post, 12.0, :existing), ("Middle wall", :wall, 12.0, :existing)],
  )
  expect loads(house, :planned, ["Post", "Middle wall"]) == [1200, 0]
  expect not letter(house).contains("nothing resting on") and letter(house).contains(question)

  var with_stub = copy house
  stub =
    examples.build("", [("", :wall, 0, [(6.0, 0.0), (6.0, 5.0)]), ("", :footing, 0, [(6.0, 0.0)])])
  for member in stub.members { _ = with_stub.add(member.shape) }
  expect letter(with_stub).contains("The sketch shows nothing resting on Wall 1.")
}

type HalfFeet = Int where 15 <= it <= 19
data Upright { is_wall: Bool, top: HalfFeet, status: Status }
type Uprights = List<Upright> where it.size <= 6

test "any walls and posts in one place are chosen from, and asked about" (uprights: Uprights) {
  uppers: List<(Row, Int)> = [
    (("Upper", :beam, 0, [(0.0, 8.0), (9.0, 8.0)]), 96),
    (("Upper", :rafter, 0, [(-1.0, 8.0), (1.0, 8.5)]), 99),
    (("Upper", :rafter_pair, 0, [(-4.0, 4.0), (0.0, 8.0), (4.0, 4.0)]), 96),
    (("Upper", :wall, 0, [(0.0, 8.0), (0.0, 16.0)]), 96),
    (("Upper", :heavy_thing, 0, [(0.0, 8.0)]), 96),
  ]
  drawn = List.filled_by(uprights.size, i => i)
  for (upper, height) in uppers {
    var sketch = examples.build(
      "",
      [upper] + drawn.map(i => {
        kind: Kind = if uprights[i].is_wall { :wall } else { :post }
        row: Row = ("U{i}", kind, 0, [(0.0, 0.0), (0.0, F64(uprights[i].top) / 2.0)])
        row
      }),
    )
    for i in drawn {
      sketch.update(Member { ..sketch.members[i + 1], status: uprights[i].status })
    }

    present =
      drawn.filter(i => uprights[i].status != :removed).sorted_by(i => (-uprights[i].top, i))
    seats = present.filter(i => (6 * uprights[i].top - height).abs() <= 3)
    holders = if seats.is_empty() {
      present.filter(i => 6 * uprights[i].top > height)
    } else {
      seats
    }

    taker = holders.min_by(i => (uprights[i].status != :proposed, -uprights[i].top, i))

    frame = Frame(sketch, :planned)
    part = frame.parts.first_where(it => it.member.name == "Upper") else panic("it's in the plan")
    expect part.supports.first().map(it => "{frame.name_of(it.on)}") == taker.map(i => "U{i}")

    said = letter(sketch)
    if holders.size > 1 and taker is some(first) {
      names = words.series(([first] + holders.filter(i => i != first)).map(i => "U{i}"))
      expect said.contains(
        ". {names} could each hold up Upper at 0 ft. All the weight there is given to U{first}. How"
      )
    } else {
      expect not said.contains("could each hold")
    }

    var idle = present.filter(i => not holders.has(i)).map(i => "U{i}")
    if upper.1 == :wall { idle.insert(0, "Upper") }
    expect said.contains("nothing resting on") == not idle.is_empty()
    expect idle.is_empty() or said.contains("nothing resting on {words.series(idle)}.")
  }
}

test "a beam or a footing isn't preferred for being new" {
  (kind, corners): (Kind, List<(F64, F64)>) = if each(true, false) {
    (:beam, [(0.0, 0.0), (9.0, 0.0)])
  } else {
    (:footing, [(0.0, 0.0)])
  }

  var sketch = examples.build("", [
    ("Post", :post, 0, [(0.0, 0.0), (0.0, 8.0)]),
    ("Old", kind, 0, corners),
    ("New", kind, 0, corners),
  ])
  sketch.update(Member { ..sketch.members[2], status: :proposed })
  frame = Frame(sketch, :planned)
  expect frame.name_of(frame.parts[0].supports[0].on) == "Old"
  expect not letter(sketch).contains("could each hold")
}
