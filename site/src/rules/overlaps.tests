// Walls, posts and girders that are in one place, from the sketch to the questions.
import ../helpers/edits { marking }
import ../helpers/sample_houses {
  end_to_end, floor_on, girder, old_and_new, outer_walls, past_the_end, posts, propped, too_low,
}
import ../helpers/walks { asked, loads }
import ./examples { Row }
import ./frame { Frame }
import ./questions
import ./shape { Kind }
import ./sketch { Member, Sketch, Status }
import ./words

const beam: Row = ("Beam", :beam, 2400, [(0.0, 8.0), (24.0, 8.0)])

const question = "Post and Middle wall could each hold up Beam at 12 ft. All the weight there is given to Post. How would they really share it?"

fn letter(sketch: Sketch) -> Text { questions.as_letter(sketch, asked(sketch), :exact) }

test "a new post inside a wall takes the weight, and the two are asked about" {
  house = propped(
    beam,
    outer_walls + [("Middle wall", :wall, 12.0, :existing), ("Post", :post, 12.0, :proposed)],
  )
  expect loads(house, ["Middle wall"], :today) == [1200]
  expect loads(house, ["West wall", "Post", "Middle wall", "East wall"]) == [600, 1200, 0, 600]
  expect letter(house).contains("We’d add Post, with a load of 1,200 lb.")
  expect letter(house).contains(question) and not letter(house).contains("nothing resting on")
}

test "a wall that's taken out isn't asked about beside the post that replaces it" {
  house = propped(
    beam,
    outer_walls + [("Middle wall", :wall, 12.0, :removed), ("Post", :post, 12.0, :proposed)],
  )
  expect loads(house, ["Post"]) == [1200]
  expect not letter(house).contains("really share")
}

test "a wall that's drawn around a post isn't said to have nothing resting on it" {
  house = propped(
    beam,
    outer_walls + [("Post", :post, 12.0, :existing), ("Middle wall", :wall, 12.0, :existing)],
  )
  expect loads(house, ["Post", "Middle wall"]) == [1200, 0]
  expect not letter(house).contains("nothing resting on") and letter(house).contains(question)

  var with_stub = copy house
  stub =
    examples.build("", [("", :wall, 0, [(6.0, 0.0), (6.0, 5.0)]), ("", :footing, 0, [(6.0, 0.0)])])
  for member in stub.members { _ = with_stub.add(member.shape) }
  expect letter(with_stub).contains("The sketch shows nothing resting on Wall 1.")
}

type HalfFeet = Int where 15 <= it <= 19
data Upright { is_wall: Bool, top: HalfFeet, status: Status }
type Uprights = List<Upright> where it.size <= 6

// Those of the uprights that could hold something at this height, with the one that's chosen first.
fn holders_among(uprights: Uprights, present: [Int], height: Int) -> List<Int> {
  seats = present.filter(i => (6 * uprights[i].top - height).abs() <= 3)
  holders = if seats.is_empty() { present.filter(i => 6 * uprights[i].top > height) } else { seats }
  taker = holders.min_by(i => (uprights[i].status != :proposed, -uprights[i].top, i)) else return []
  [taker] + holders.filter(i => i != taker).sorted_by(i => (-uprights[i].top, i))
}

fn asking(holders: [Int]) -> Text {
  names = words.series(holders.map(i => "U{i}"))
  "{names} could each hold up Upper at 0 ft. All the weight there is given to U{holders[0]}."
}

test "any walls and posts in one place are chosen from, and asked about" (uprights: Uprights) {
  uppers: List<(Row, Int)> = [
    (("Upper", :beam, 0, [(0.0, 8.0), (9.0, 8.0)]), 96),
    (("Upper", :rafter, 0, [(-1.0, 8.0), (1.0, 8.5)]), 99),
    (("Upper", :rafter_pair, 0, [(-4.0, 4.0), (0.0, 8.0), (4.0, 4.0)]), 96),
    (("Upper", :wall, 0, [(0.0, 8.0), (0.0, 16.0)]), 96),
    (("Upper", :heavy_thing, 0, [(0.0, 8.0)]), 96),
  ]
  drawn = List.filled_by(uprights.size, i => i)
  for (upper, height) in uppers {
    var sketch = examples.build(
      "",
      [upper] + drawn.map(i => {
        kind: Kind = if uprights[i].is_wall { :wall } else { :post }
        row: Row = ("U{i}", kind, 0, [(0.0, 0.0), (0.0, F64(uprights[i].top) / 2.0)])
        row
      }),
    )
    for i in drawn {
      sketch.update(Member { ..sketch.members[i + 1], status: uprights[i].status })
    }

    present =
      drawn.filter(i => uprights[i].status != :removed).sorted_by(i => (-uprights[i].top, i))
    holders = holders_among(uprights, present, height)
    today = holders_among(uprights, drawn.filter(i => uprights[i].status != :proposed), height)

    frame = Frame(sketch, :planned)
    part = frame.parts.first_where(it => it.member.name == "Upper") else panic("it's in the plan")
    expect part.supports.first().map(it => "{frame.name_of(it.on)}")
      == holders.first().map(i => "U{i}")

    said = letter(sketch)
    var asked = List<Text>()
    if today.size > 1 and today.any(i => uprights[i].status == :removed) {
      asked.push("Today, {asking(today)}")
    }

    if holders.size > 1 { asked.push(asking(holders)) }
    expect said.split_text("could each hold").list().size - 1 == asked.size
    expect asked.is_empty() or said.contains(". {asked.join(" ")} How")

    var idle = present.filter(i => not holders.has(i)).map(i => "U{i}")
    if upper.1 == :wall { idle.insert(0, "Upper") }
    expect said.contains("nothing resting on") == not idle.is_empty()
    expect idle.is_empty() or said.contains("nothing resting on {words.series(idle)}.")
  }
}

test "a beam or a footing isn't preferred for being new" {
  (kind, corners): (Kind, List<(F64, F64)>) = if each(true, false) {
    (:beam, [(0.0, 0.0), (9.0, 0.0)])
  } else {
    (:footing, [(0.0, 0.0)])
  }

  var sketch = examples.build("", [
    ("Post", :post, 0, [(0.0, 0.0), (0.0, 8.0)]),
    ("Old", kind, 0, corners),
    ("New", kind, 0, corners),
  ])
  sketch.update(Member { ..sketch.members[2], status: :proposed })
  frame = Frame(sketch, :planned)
  expect frame.name_of(frame.parts[0].supports[0].on) == "Old"
  expect not letter(sketch).contains("could each hold")
}

test "a wall that passes down nothing today is explained when it's taken out" {
  house = floor_on(
    outer_walls + [("Post", :post, 12.0, :existing), ("Middle wall", :wall, 12.0, :existing)],
    [],
  )
  asked = "Today, Post and Middle wall could each hold up Floor at 12 ft. All the weight there is given to Post. How"
  without_wall = letter(marking(house, "Middle wall", :removed))
  expect without_wall.contains("take out Middle wall, which passes down 0 lb today.")
  expect without_wall.contains(asked) and letter(marking(house, "Post", :removed)).contains(asked)
  expect not letter(marking(house, "East wall", :removed)).contains("Today, ")
}

test "girders that overlap are asked about once, and those that meet end to end aren't" {
  expect letter(old_and_new()).contains(
    ". New and Old could each hold up Floor from 12 to 18 ft (1,850 lb). All the weight there is given to New. How"
  )
  expect letter(old_and_new()).split_text("could each").list().size == 2
  expect not letter(end_to_end()).contains("really share")
}

test "one question names all the girders of a lapped joint" {
  lapped = [girder(12.0, 18.0, "First"), girder(6.0, 12.0, "Second"), girder(10.0, 14.0, "Lap")]
  expect letter(floor_on(outer_walls + posts([6, 10, 12, 14, 18]), lapped)).contains(
    ". Second, First and Lap could each hold up some of Floor from 10 to 14 ft (900 lb). All the weight there is given to Second and First. How"
  )
}

test "a girder that passes down nothing today is explained when it's taken out" {
  house = floor_on(outer_walls + posts([6, 18]), [girder(6.0, 18.0), girder(6.0, 18.0, "Twin")])
  expect not letter(house).contains("nothing resting on")
  said = letter(marking(house, "Twin", :removed))
  expect said.contains("take out Twin, which passes down 0 lb today.")
  expect said.contains(
    "Today, Girder and Twin could each hold up Floor from 6 to 18 ft (3,600 lb). All the weight there is given to Girder. How"
  )
}

test "a girder that doesn't reach its floor has nothing resting on it" {
  expect letter(each(too_low(), past_the_end())).contains("nothing resting on Girder.")
}
