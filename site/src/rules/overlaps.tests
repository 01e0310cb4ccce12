// Walls and posts that stand in one place, from the sketch to the questions.
import ./examples { Row }
import ./frame { Frame }
import ./houses { Prop, propped }
import ./questions
import ./sketch { Sketch, Version }
import ./walk { follow_to_end }

const beam: Row = ("Beam", :beam, 2400, [(0.0, 8.0), (24.0, 8.0)])

const outer_walls: List<Prop> = [
  ("West wall", :wall, 0.0, :existing), ("East wall", :wall, 24.0, :existing),
]

const question = "Post and Middle wall could each hold up Beam at 12 ft. All the weight there is given to Post. How would they really share it?"

fn loads(sketch: Sketch, version: Version, names: [Text]) -> List<Int> {
  walk = follow_to_end(Frame(sketch, version))
  names.filter_map(name => walk.load_on(try sketch.members.first_where(it => it.name == name)?.id))
}

fn letter(sketch: Sketch) -> Text {
  (today, planned) = (follow_to_end(Frame(sketch, :today)), follow_to_end(Frame(sketch, :planned)))
  questions.as_letter(sketch, questions.to_ask(sketch, today, planned))
}

test "a new post inside a wall takes the weight, and the two are asked about" {
  house = propped(
    beam,
    outer_walls + [("Middle wall", :wall, 12.0, :existing), ("Post", :post, 12.0, :proposed)],
  )
  expect loads(house, :today, ["Middle wall"]) == [1200]
  expect loads(house, :planned, ["West wall", "Post", "Middle wall", "East wall"])
    == [600, 1200, 0, 600]
  expect letter(house).contains("We’d add Post, with a load of 1,200 lb.")
  expect letter(house).contains(question) and not letter(house).contains("nothing resting on")
}

test "a wall that's taken out isn't asked about beside the post that replaces it" {
  house = propped(
    beam,
    outer_walls + [("Middle wall", :wall, 12.0, :removed), ("Post", :post, 12.0, :proposed)],
  )
  expect loads(house, :planned, ["Post"]) == [1200]
  expect not letter(house).contains("really share")
}

test "a wall that's drawn around a post isn't said to have nothing resting on it" {
  house = propped(
    beam,
    outer_walls + [("Post", :post, 12.0, :existing), ("Middle wall", :wall, 12.0, :existing)],
  )
  expect loads(house, :planned, ["Post", "Middle wall"]) == [1200, 0]
  expect not letter(house).contains("nothing resting on") and letter(house).contains(question)

  var with_stub = copy house
  stub =
    examples.build("", [("", :wall, 0, [(6.0, 0.0), (6.0, 5.0)]), ("", :footing, 0, [(6.0, 0.0)])])
  for member in stub.members { _ = with_stub.add(member.shape) }
  expect letter(with_stub).contains("The sketch shows nothing resting on Wall 1.")
}
