// Rafter pairs, from the sketch to the questions.
import ../helpers/random_houses
import ../helpers/sample_houses { Prop, propped }
import ../helpers/slope_model { by_the_inch, weight_west_of }
import ../helpers/walks { asked, walked }
import ./examples { Row, build }
import ./halts
import ./sketch { Sketch }
import ./walk { Walk }

const saltbox: Row = ("Roof", :rafter_pair, 6600, [(0.0, 8.0), (5.0, 20.0), (21.0, 8.0)])
const mirrored_saltbox: Row = ("Roof", :rafter_pair, 6600, [(0.0, 8.0), (16.0, 20.0), (21.0, 8.0)])
const gable: Row = ("Roof", :rafter_pair, 4800, [(0.0, 8.0), (12.0, 20.0), (24.0, 8.0)])

fn why_halted(walk: Walk) -> Text? { walk.halt.map(halt => halts.explain(walk.frame, halt)) }

fn roof_shares(walk: Walk) -> List<Int> {
  expect walk.is_finished()
  walk.steps[0].division.shares
}

fn findings(sketch: Sketch) -> List<Text> { asked(sketch).flat_map(it => it.findings) }

test "taking out the only wall under a pair's west side halts the plan" {
  house = propped(saltbox, [
    ("West wall", :wall, 0.0, :removed),
    ("Post", :post, each(5.0, 7.0), :existing),
    ("East wall", :wall, 21.0, :existing),
  ])
  (plan, why) = (walked(house), "Roof has nothing under its west side.")
  expect why_halted(plan) == why and walked(house, :today).is_finished()
  expect (plan.at_footings(), plan.traveling()) == (0, 6600)
  expect findings(house)[0] == "The walk halts with 6,600 lb still traveling. {why}"
}

test "a pair with nothing east of its peak halts, and names that side" {
  plan = walked(propped(mirrored_saltbox, [
    ("Wall", :wall, 0.0, :existing), ("Post", :post, 16.0, :existing),
  ]))
  expect why_halted(plan) == "Roof has nothing under its east side."
  expect (plan.at_footings(), plan.traveling()) == (0, 6600)
}

test "a post partway up a side is enough, and the overhang is asked about" {
  house = propped(gable, [("Post", :post, 4.0, :existing), ("Wall", :wall, 24.0, :existing)])
  expect roof_shares(walked(house)) == [2880, 1920]
  expect findings(house).has("Roof reaches 4 ft past Post at its west end.")
}

// Each of five places has nothing, a post that the pair sits on, or a wall that it's fastened to.
test "a pair's halt gives the first reason that's true, however it's held" {
  for choice in 0..243 {
    var rows: List<Row> = [gable], held = List<Int>()
    for i, x in [0, 8, 12, 16, 24] {
      seat = F64(20 - (x - 12).abs())
      match choice / 3.pow(i) % 3 {
        0 => continue
        1 => rows.push(("Prop", :post, 0, [(F64(x), 0.0), (F64(x), seat)]))
        else => rows.push(("Prop", :wall, 0, [(F64(x), 0.0), (F64(x), seat + 1.0)]))
      }

      rows.push(("Footing", :footing, 0, [(F64(x), 0.0)]))
      held.push(x)
    }

    expected: Text? = match held {
      [] => "Nothing in the sketch holds up Roof."
      [_] => "Roof rests only on Prop, and needs a second support."
      _ if held.all(x => x >= 12) => "Roof has nothing under its west side."
      _ if held.all(x => x <= 12) => "Roof has nothing under its east side."
      else => none
    }

    expect why_halted(walked(build("", rows))) == expected
  }
}

test "a saltbox's sides of 13 ft and 20 ft weigh 2,600 lb and 4,000 lb" {
  house = propped(saltbox, [
    ("West wall", :wall, 0.0, :existing),
    ("Post", :post, 5.0, :removed),
    ("East wall", :wall, 21.0, :existing),
  ])
  expect roof_shares(walked(house, :today)) == [1300, 3300, 2000]
  expect roof_shares(walked(house)) == [3814, 2786]
}

test "the wall under a pair's steep side gets more than half" {
  roof: Row = ("Roof", :rafter_pair, 6000, [(0.0, 8.0), (6.0, 16.0), (24.0, 8.0)])
  house = propped(roof, [("West", :wall, 0.0, :existing), ("East", :wall, 24.0, :existing)])
  shares = roof_shares(walked(house))
  expect (shares[0] - 3260).abs() <= 2 and shares.sum() == 6000
}

test "each load in a pair's step weighs what that piece of its slopes does" (seed: u16) {
  house = random_houses.lopsided(seed)
  (walk, roof) = (walked(house), house.members[0])
  step = walk.steps.first() else return
  var so_far = 0
  for split in step.division.splits {
    :piece(from, to) = split.load.source else panic("nothing rests on the roof")
    so_far += split.load.pounds
    expect (F64(so_far) - weight_west_of(to, roof)).abs() <= 1.0
    expect 2 * split.load.x == from + to and not (from < roof.shape.corners[1].x < to)
  }

  expect so_far == roof.pounds
}

// This is statics, and doesn't use the lever rule.
test "a pair's shares balance where its weight lies, and it tips if that's past a post" (
  seed: u16,
) {
  walk = walked(random_houses.lopsided(seed))
  (roof, supports) = (walk.frame.parts[0].member, walk.frame.parts[0].supports)
  moment = by_the_inch(roof).sum(((pounds, x)) => pounds * x)
  to_spare = min(
    moment - F64(roof.pounds * supports[0].x),
    F64(roof.pounds * supports[supports.size - 1].x) - moment,
  )
  rounding = F64((supports.size + 3) * roof.shape.extent()) / 2.0
  if walk.halt is some(halt) {
    expect halt.reason is :lacks(:lifts_off(_)) and to_spare < rounding
    return
  }

  division = walk.steps[0].division
  handed = List.filled_by(division.shares.size, i => division.shares[i] * division.supports[i].x)
  expect (F64(handed.sum()) - moment).abs() <= rounding and to_spare >= 0.0
}

// The odd pound can't be shared between the two sides, which mustn't decide whether it tips.
test "a pair that just balances halts, and one with a pound to spare is worked" {
  (eave, near, far) = each((0.0, 6.0, 18.0), (24.0, 18.0, 6.0))
  (tank, tips) = each((4801, true), (4799, false))
  var rows: List<Row> = [
    ("Roof", :rafter_pair, 4801, gable.3),
    ("Tank", :heavy_thing, tank, [(eave, 8.0)]),
  ]
  for x in [near, far] {
    rows.extend([("Post", :post, 0, [(x, 0.0), (x, 14.0)]), ("Footing", :footing, 0, [(x, 0.0)])])
  }

  expect (walked(build("", rows)).halt is not none) == tips
}

fn advice(walk: Walk) -> Text { walk.halt.map(halt => halts.hint(walk.frame, halt)) else "" }

const tie_on_walls: List<Row> = [
  ("Tie", :beam, 2400, [(0.0, 8.0), (24.0, 8.0)]),
  ("West wall", :wall, 0, [(1.0, 0.0), (1.0, 8.0)]),
  ("East wall", :wall, 0, [(23.0, 0.0), (23.0, 8.0)]),
  ("West footing", :footing, 0, [(1.0, 0.0)]),
  ("East footing", :footing, 0, [(23.0, 0.0)]),
]

test "a roof whose eaves pass over a tie beam halts, and the advice says why" {
  roof: Row = ("Roof", :rafter_pair, 5200, [(-1.0, 7.0), (12.0, 20.0), (25.0, 7.0)])
  walk = walked(build("", tie_on_walls + [roof]))
  expect why_halted(walk) == "Nothing in the sketch holds up Roof."
  expect advice(walk).starts_with(
    "Tie is taken to hang from Roof, as a collar does. If Roof really sits on Tie, redraw Roof to end on that beam."
  )
}

test "a girder is taken to hang from a roof just as a beam is" {
  tie: Row = ("Tie", :girder, 0, tie_on_walls[0].3)
  roof: Row = ("Roof", :rafter_pair, 5200, [(-1.0, 7.0), (12.0, 20.0), (25.0, 7.0)])
  expect advice(walked(build("", [tie, roof] + tie_on_walls[1..]))).starts_with(
    "Tie is taken to hang from Roof, as a collar does. If Roof really sits on Tie, redraw Roof to end on that girder."
  )
}

test "a roof that's redrawn to end on its tie beam is walked to the ground" {
  walk = walked(build("", tie_on_walls + [("Roof", :rafter_pair, 5200, gable.3)]))
  expect walk.is_finished() and walk.load_on(1) == 3800 and walk.load_on(2) == 3800
}

test "a beam isn't said to hang from a wall that halts" {
  walk = walked(build("", tie_on_walls[..3]))
  expect advice(walk)
    == "It has to stand on a beam, a wall or a footing. Bare ground doesn’t count."
}

// A beam or a rafter, with a post this many feet across so that the walk gets past it.
fn with_post(span: Row, x: F64) -> List<Row> {
  [span, ("Post", :post, 0, [(x, 0.0), (x, span.3[0].1)]), ("Footing", :footing, 0, [(x, 0.0)])]
}

test "advice for a roof that lacks a support names just the beams that hang from it" {
  rafter: Row = ("Roof", :rafter, 4800, gable.3[..2])
  (roof, posts, why): (Row, List<F64>, Str) = each(
    (rafter, [], "Nothing in the sketch holds up Roof"),
    (rafter, [12.0], "Roof rests only on"),
    (rafter, [0.0, 0.5], "Roof has so much weight on an overhang"),
    (gable, [], "Nothing in the sketch holds up Roof"),
    (gable, [0.0], "Roof rests only on"),
    (gable, [0.0, 12.0], "Roof has nothing under its east"),
    (gable, [12.0, 24.0], "Roof has nothing under its west"),
  )
  (has_tie, has_collar) = (each(false, true), each(false, true))
  var rows = [roof]
    + with_post(("Dormer", :rafter, 0, [(-3.0, 13.0), (7.0, 15.0)]), -3.0)
    + with_post(("Shelf", :beam, 0, [(9.0, 5.0), (11.0, 5.0)]), 9.0)
  for x in posts {
    rows.push(("Post", :post, 0, [(x, 0.0), (x, 20.0 - (x - 12.0).abs())]))
  }

  if has_tie {
    rows += with_post(("Tie", :beam, 0, [(1.0, 9.0), (23.0, 9.0)]), 22.0)
  }

  if has_collar {
    rows += with_post(("Collar", :beam, 0, [(6.0, 14.0), (18.0, 14.0)]), 17.0)
  }

  walk = walked(build("", rows))
  expect (why_halted(walk) else "").starts_with(why)
  (said, tips) = (advice(walk), why.contains("overhang"))
  expect said.contains("Tie") == (has_tie and not tips)
  expect said.contains("Collar") == (has_collar and not tips)
  expect not said.contains("Dormer") and not said.contains("Shelf")
  for phrase in ["taken to hang from Roof", "redraw Roof to end on that beam"] {
    expect said.contains(phrase) == ((has_tie or has_collar) and not tips)
  }
}
