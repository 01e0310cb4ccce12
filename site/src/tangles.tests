// The proofs don't rule out a panic, and the generated houses are mostly well built.
import random
import ./drawing/flows
import ./drawing/labels
import ./helpers/walks { walked }
import ./rules/bearings
import ./rules/questions
import ./rules/shape { Kind, Point, Shape }
import ./rules/sketch { Sketch }

test "a tangle of strokes is walked, drawn and asked about" (seed: u16) {
  var rng = random.new(seed), sketch = Sketch("Tangle")
  for _ in 0..rng.below(40) {
    from = Point { x: 6 * rng.below(6), y: 6 * rng.below(5) }
    to = Point { x: 6 * rng.below(6), y: 6 * rng.below(5) }
    _ = sketch.add(Shape.stroked(Kind.all[rng.below(Kind.all.size)], from, to) else continue)
  }

  walk = walked(sketch)
  waiting = walk.tallies.filter(tally => tally.stage == :waiting)
  expect flows.piles(walk).sum(it => it.pounds) + waiting.sum(it => it.own) == walk.traveling()
  expect flows.ribbons(walk, bearings.largest_share(walk)).size == walk.steps.size
  expect labels.place(sketch.members).size == sketch.members.size
  first_question = questions.to_ask(sketch, walk, walk, :exact).first()
  expect (first_question?.topic == :halted) == (walk.halt is not none)
}
