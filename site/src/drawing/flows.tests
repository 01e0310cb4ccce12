import ../helpers/random_houses
import ../helpers/sample_houses { under_a_tank }
import ../helpers/slope_model { weight_west_of }
import ../rules/frame { Frame }

// The loads that are waiting, with those that a beam has handed a girder moved to their middle.
fn loads_as_piled(walk: Walk) -> List<Load> {
  var loads = List<Load>()
  for lower, tally in walk.tallies {
    if tally.stage != :waiting { continue }
    for load in tally.received {
      :part(upper) = load.source else panic("it was handed down")
      kinds = [upper, lower].map(it => walk.frame.parts[it].member.kind())
      places = walk.frame.parts[upper].places_on(lower)
      loads.push(
        if kinds == [:beam, :girder] { Load { ..load, x: places[places.size / 2] } } else { load }
      )
    }
  }

  loads
}

test "a stretch has one pile, and a girder's ribbon runs under its beam" {
  var walk = Walk(Frame(under_a_tank([8, 16]), :planned))
  for _ in 0..2 { walk.advance() }
  expect piles(walk).map(it => (it.at.x, it.pounds)) == [(0, 600), (144, 4800), (288, 600)]
  expect handoffs(walk).map(it => it.to) == piles(walk)
  walk.advance()
  step = walk.steps[2]
  outline = along_span(walk.frame.parts[step.part], walk.tallies[step.part], step, 0.01)
  expect outline.all(((_, y)) => y < 93.01) and outline.any(((_, y)) => y < 60.0)
}

test "the piles on the drawing are the weight that's waiting, where it was handed down" (
  seed: u16,
) {
  var walk = Walk(Frame(random_houses.scribbled(seed), :planned))
  while not walk.is_over() {
    walk.advance()
    waiting = walk.tallies.filter(tally => tally.stage == :waiting)
    loads = loads_as_piled(walk)
    drawn = piles(walk)
    expect drawn.sum(pile => pile.pounds) + waiting.sum(tally => tally.own) == walk.traveling()
    for x in Set.of(loads.map(load => load.x)) {
      expect drawn.filter(pile => pile.at.x == x).sum(pile => pile.pounds)
        == loads.filter(load => load.x == x).sum(load => load.pounds)
    }
  }

  expect ribbons(walk, bearings.largest_share(walk)).map(it => it.part)
    == walk.steps.map(it => it.part)
}

test "a rafter pair's ribbon is as wide as the weight that passes each point" (seed: u16) {
  var walk = Walk(Frame(random_houses.lopsided(seed), :planned))
  walk.advance()
  step = walk.steps.first() else return
  (part, division) = (walk.frame.parts[step.part], step.division)
  outline = along_span(part, walk.tallies[step.part], step, 1.0)
  for i in 0..outline.size / 2 by 2 {
    x = part.member.shape.left() + grid * i / 2
    held_up = division.shares[..division.supports.count(support => support.x <= x)].sum()
    passing = (F64(held_up) - weight_west_of(x, part.member)).abs()
    height = part.member.shape.height_at(x) else panic("the ribbon has left its span")
    expect (outline[i].1 - F64(height) - passing).abs() <= 1.0
  }
}
