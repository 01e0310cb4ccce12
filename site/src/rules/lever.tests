fn divided(pounds: Int, x: Int, supports: [Int]) -> List<Int> {
  shares([split(Load { pounds, x, source: :part(0) }, supports)], supports.size)
}

test "the nearer support takes more" {
  expect divided(1000, 30, [0, 120]) == [750, 250]
  expect divided(1000, -30, [-120, 0]) == [250, 750]
}

test "an odd pound is kept" {
  expect divided(101, 60, [0, 120]) == [50, 51]
  expect divided(100, 40, [0, 120]) == [67, 33]
}

test "only the supports on either side take a share" {
  expect divided(900, 160, [0, 120, 240, 360]) == [0, 600, 300, 0]
  expect divided(900, 120, [0, 120, 240]) == [0, 900, 0]
}

test "a load on an overhang lifts the next support in" {
  expect divided(100, 300, [0, 120, 240]) == [0, -50, 150]
  expect divided(100, -60, [0, 120, 240]) == [150, -50, 0]
}

test "a spread weight is cut at the supports" {
  pieces = spread(1200, 0, 144, [24, 96, 144])
  expect pieces.map(load => (load.pounds, load.x)) == [(200, 12), (600, 60), (400, 120)]
}
