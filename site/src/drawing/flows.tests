import ../rules/frame { Frame }
import ../rules/houses

test "the piles on the drawing are the weight that's waiting, where it was handed down" (
  seed: u16,
) {
  var walk = Walk(Frame(houses.scribbled(seed), :planned))
  while not walk.is_over() {
    walk.advance()
    waiting = walk.tallies.filter(tally => tally.stage == :waiting)
    loads = waiting.flat_map(tally => tally.received)
    drawn = piles(walk)
    expect drawn.sum(pile => pile.pounds) + waiting.sum(tally => tally.own) == walk.traveling()
    for x in Set.of(loads.map(load => load.x)) {
      expect drawn.filter(pile => pile.at.x == x).sum(pile => pile.pounds)
        == loads.filter(load => load.x == x).sum(load => load.pounds)
    }
  }

  expect ribbons(walk, walk.largest_share()).map(it => it.part) == walk.steps.map(it => it.part)
}

test "a rafter pair's ribbon is as wide as the weight that passes each point" (seed: u16) {
  var walk = Walk(Frame(houses.lopsided(seed), :planned))
  walk.advance()
  step = walk.steps.first() else return
  (part, division) = (walk.frame.parts[step.part], step.division)
  outline = along_span(part, walk.tallies[step.part], step, 1.0)
  for i in 0..outline.size / 2 by 2 {
    x = part.member.shape.left() + grid * i / 2
    held_up = division.shares[..division.supports.count(support => support.x <= x)].sum()
    passing = (F64(held_up) - houses.weight_west_of(x, part.member)).abs()
    height = part.member.shape.height_at(x) else panic("the ribbon has left its span")
    expect (outline[i].1 - F64(height) - passing).abs() <= 1.0
  }
}
