fn at(x: Int, y: Int) -> Point { Point { x, y } }

fn stroke(kind: Kind, from: Point, to: Point) -> Shape {
  Shape.stroked(kind, from, to) else panic("the stroke should make a shape")
}

test "a crooked stroke is straightened, whichever way it's drawn" {
  expect stroke(:beam, at(120, 60), at(0, 72)).corners == [at(0, 60), at(120, 60)]
  expect stroke(:post, at(24, 96), at(30, 0)).corners == [at(24, 0), at(24, 96)]
  expect stroke(:rafter, at(120, 60), at(0, 72)).corners == [at(0, 72), at(120, 60)]
}

test "one slope makes a whole rafter pair" {
  gable = [at(0, 96), at(120, 180), at(240, 96)]
  expect stroke(:rafter_pair, at(0, 96), at(120, 180)).corners == gable
  expect stroke(:rafter_pair, at(120, 180), at(240, 96)).corners == gable
}

test "a footing is never above the ground" {
  footing = stroke(:footing, at(0, 0), at(12, 60))
  expect footing.corners == [at(12, 0)]
  expect footing.moved(0, 6) is none
}

test "a stroke with no length, off the grid or off the sheet makes nothing" {
  expect Shape.stroked(:beam, at(0, 0), at(0, 96)) is none
  expect Shape.stroked(:wall, at(0, 0), at(96, 0)) is none
  expect Shape.stroked(:rafter_pair, at(0, 0), at(96, 0)) is none
  expect Shape.stroked(:beam, at(0, 0), at(97, 0)) is none
  expect Shape.stroked(:beam, at(0, 0), at(1206, 0)) is none
}

test "moving a corner keeps a beam level and a wall plumb" {
  beam = stroke(:beam, at(0, 60), at(120, 60))
  expect beam.with_corner(1, at(144, 72)) == stroke(:beam, at(0, 72), at(144, 72))
  expect beam.with_corner(1, at(0, 60)) is none
  wall = stroke(:wall, at(0, 0), at(0, 96))
  expect wall.with_corner(0, at(12, 6)) == stroke(:wall, at(12, 6), at(12, 96))
}

test "a rafter pair's height follows both slopes" {
  pair = stroke(:rafter_pair, at(0, 96), at(120, 156))
  expect [-6, 0, 30, 120, 210].map(x => pair.height_at(x)) == [none, 96, 111, 156, 111]
  expect (pair.bottom(), pair.top(), pair.extent()) == (96, 156, 240)
}
