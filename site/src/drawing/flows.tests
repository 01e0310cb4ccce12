import ../rules/frame { Frame }
import ../rules/houses

test "the piles on the drawing are the weight that's waiting, where it was handed down" (
  seed: u16,
) {
  var walk = Walk(Frame(houses.scribbled(seed), :planned))
  while not walk.is_over() {
    walk.advance()
    waiting = walk.tallies.filter(tally => tally.stage == :waiting)
    loads = waiting.flat_map(tally => tally.received)
    drawn = piles(walk)
    expect drawn.sum(pile => pile.pounds) + waiting.sum(tally => tally.own) == walk.traveling()
    for x in Set.of(loads.map(load => load.x)) {
      expect drawn.filter(pile => pile.at.x == x).sum(pile => pile.pounds)
        == loads.filter(load => load.x == x).sum(load => load.pounds)
    }
  }

  expect ribbons(walk, walk.largest_share()).map(it => it.part) == walk.steps.map(it => it.part)
}
