import ./shape { Point }

fn wall(feet_tall: Int) -> Shape {
  Shape { kind: :wall, corners: [Point { x: 0, y: 0 }, Point { x: 0, y: feet_tall * 12 }] }
}

fn walls(count: Int) -> Sketch {
  var sketch = Sketch("Walls")
  for _ in 0..count { _ = sketch.add(wall(8)) }
  sketch
}

test "a new member gets a name and an id that nothing else has" {
  var sketch = walls(3)
  sketch.erase(1)
  expect sketch.add(wall(8)) == 1
  expect sketch.members.map(member => member.name) == ["Wall 1", "Wall 3", "Wall 2"]
}

test "a full sketch takes no more" {
  var sketch = walls(100)
  expect sketch.add(wall(8)) is none
  expect sketch.members.size == 100
}

test "a guessed weight follows the size, and an entered one doesn't" {
  guessed = walls(1).members[0]
  expect guessed.pounds == 640 and guessed.reshaped(wall(10)).pounds == 800
  expect Member { ..guessed, is_guess: false }.reshaped(wall(10)).pounds == 640
}

test "what's drawn after a wall is taken out is only in the plan" {
  var sketch = walls(2)
  sketch.update(Member { ..sketch.members[0], status: :removed })
  _ = sketch.add(wall(8))
  expect sketch.members.map(member => member.is_in(:today)) == [true, true, false]
  expect sketch.members.map(member => member.is_in(:planned)) == [false, true, true]
}

test "a saved sketch reads back, and a damaged one is refused" {
  saved = json.encode(walls(2))
  expect json.try_decode<Sketch>(saved) == walls(2)
  for (good, bad) in [(`"id":1`, `"id":0`), ("640", "-640"), ("96", "0"), (`"wall"`, `"beam"`)] {
    expect json.try_decode<Sketch>(saved.replace(good, bad)) is none
  }

  expect json.try_decode<Sketch>(`{"name":"some other file"}`) is none
}
