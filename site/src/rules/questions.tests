import random
import ../helpers/edits { adding, marking }
import ../helpers/random_houses
import ../helpers/sample_houses {
  end_to_end, floor_on, girder, old_and_new, open_kitchen, outer_walls, overhanging, past_the_end,
  posts, propped, shed, under_a_tank,
}
import ../helpers/walks { asked, walked }
import ./examples { build }
import ./frame { Frame, Part }
import ./sketch { Member, Status }

fn found(sketch: Sketch, topic: Topic) -> Text {
  asked(sketch).filter(it => it.topic == topic).flat_map(it => it.findings).join(" ")
}

test "the farmhouse raises questions even though all its weight gets down" {
  house = examples.farmhouse()
  expect asked(house).map(it => it.topic)
    == [:midspan, :thrust, :fastening, :heaviest, :continuous, :estimates, :unseen]
  expect asked(house)[0].findings == [
    "Water tank puts 600 lb on Attic floor at 18 ft with nothing right below.",
    "Bedroom wall puts 2,600 lb on Upper floor at 13 ft with nothing right below.",
    "Kitchen wall puts 5,600 lb on Ground floor at 19 ft with nothing right below.",
  ]
  expect found(house, :fastening)
    == "Porch roof hangs 800 lb on the side of Upper east wall at 28 ft."
  expect found(house, :thrust).ends_with("for Roof and Porch roof.")
  expect found(house, :continuous).ends_with("for Attic floor, Upper floor and Ground floor.")
  expect found(house, :heaviest)
    .ends_with("East cellar wall (14,675 lb), Cellar post (7,860 lb) and East footing (14,675 lb).")
}

test "taking out a wall asks about its load, the longer span and whatever gains" {
  barn = marking(examples.barn(), "Stall wall", :removed)
  expect found(barn, :removal).ends_with("Stall wall, which passes down 2,700 lb today.")
  expect found(barn, :longer_span)
    == "Loft beam would span 24 ft between West wall and East wall, up from 16 ft."
  expect found(barn, :gain).ends_with(
    "to West wall (+800 lb), East wall (+1,600 lb), West footing (+800 lb) and East footing (+1,600 lb)."
  )
}

// A 40 ft floor on walls at these many feet across.
fn hall_on(walls: [(Int, Status)]) -> Sketch {
  var rows: List<examples.Row> = [("Floor", :beam, 4000, [(0.0, 8.0), (40.0, 8.0)])]
  for (x, _) in walls {
    rows.push(("Wall {x}", :wall, 100, [(F64(x), 0.0), (F64(x), 8.0)]))
  }

  var sketch = build("", rows)
  for i, (_, status) in walls { sketch.update(Member { ..sketch.members[i + 1], status }) }
  sketch
}

test "a span that doubles is asked about, though the floor has a longer one elsewhere" {
  hall = hall_on([(0, :existing), (20, :existing), (30, :removed), (40, :existing)])
  expect found(hall, :longer_span)
    == "Floor would span 20 ft between Wall 20 and Wall 40, up from 10 ft."
}

test "a gap is asked about just if some foot of it is in a shorter gap today" (seed: u16) {
  var rng = random.new(seed), walls = List<(Int, Status)>()
  for x in 0..=40 {
    if rng.chance(0.2) { walls.push((x, Status.all[rng.below(3)])) }
  }

  today = walls.filter(wall => wall.1 != :proposed).map(wall => wall.0)
  planned = walls.filter(wall => wall.1 != :removed).map(wall => wall.0)
  var grown = Map<(Int, Int), Int>()
  for foot in 0..40 {
    was = walls_around(foot, today) else continue
    now = walls_around(foot, planned) else continue
    if was.1 - was.0 < now.1 - now.0 { grown[now] = max(grown.get(now) else 0, was.1 - was.0) }
  }

  expected = grown.map((gap, was) => {
    "Floor would span {gap.1 - gap.0} ft between Wall {gap.0} and Wall {gap.1}, up from {was} ft."
  })

  expect found(hall_on(walls), :longer_span) == expected.join(" ")
}

fn walls_around(foot: Int, walls: [Int]) -> (Int, Int)? {
  (try walls.last_where(x => x <= foot), try walls.first_where(x => foot < x))
}

test "a halt is the first question, whichever house it's in" {
  planned = marking(examples.barn(), "Ridge post", :removed)
  expect asked(planned)[0].topic == :halted and found(planned, :heaviest) == ""
  expect found(planned, :halted).starts_with("The walk halts with 6,500 lb still traveling. West")
  today = marking(examples.barn(), "Ridge post", :proposed)
  expect found(today, :halted).starts_with("The walk through today’s house halts. West rafter")
  expect found(today, :proposal) == "We’d add Ridge post, with a load of 1,600 lb."
}

test "overhangs, idle posts and missing weights are asked about" {
  var deck = build("", [
    ("Beam", :beam, 1000, [(0.0, 8.0), (10.0, 8.0)]),
    ("A", :post, 10, [(0.0, 0.0), (0.0, 8.0)]),
    ("B", :post, 0, [(5.5, 0.0), (5.5, 8.0)]),
    ("C", :post, 10, [(6.0, 0.0), (6.0, 8.0)]),
    ("Stub", :post, 10, [(1.0, 0.0), (1.0, 4.0)]),
    ("Near", :footing, 0, [(0.0, 0.0)]),
    ("Far", :footing, 0, [(6.0, 0.0)]),
  ])
  deck.update(Member { ..deck.members[0], is_guess: true })
  expect found(deck, :overhang) == "Beam reaches 4 ft past C at its east end."
  expect found(deck, :lifted) == "An overhang pries Beam up off B."
  expect found(deck, :unloaded) == "The sketch shows nothing resting on Stub."
  expect found(deck, :estimates).ends_with("is used for Beam. No weight is counted for B.")
}

test "each end that overhangs by more than 2 ft is asked about, west first" {
  east = "Floor reaches 6 ft past East wall at its east end."
  expect found(shed(post: 5.0, end: 30.0), :overhang) == east
  expect found(marking(shed(post: 5.0, end: 30.0), "West wall", :removed), :overhang)
    == "Floor reaches 5 ft past Post at its west end. {east}"
  expect found(marking(shed(post: 2.0, end: 30.0), "West wall", :removed), :overhang) == east
}

test "a load in one spot, and a fastening, give their places" {
  roof: examples.Row = ("Roof", :rafter_pair, 5200, [(0.0, 8.0), (12.0, 20.0), (24.0, 8.0)])
  tie = propped(("Tie", :beam, 0, [(0.0, 8.0), (24.0, 8.0)]), [
    ("West wall", :wall, 1.0, :existing),
    ("East wall", :wall, 23.0, :existing),
  ])
  expect found(adding(tie, [roof]), :midspan)
    == "Roof puts 2,600 lb on Tie at 0 ft with nothing right below. Roof puts 2,600 lb on Tie at 24 ft with nothing right below."
  collar: examples.Row = ("Collar", :beam, 200, [(6.0, 14.0), (18.0, 14.0)])
  expect found(adding(propped(roof, outer_walls), [collar]), :fastening)
    == "Collar hangs 100 lb on the side of Roof at 6 ft. Collar hangs 100 lb on the side of Roof at 18 ft."
}

// A generated name ends in a number, so "Beam 1" mustn't be found in "Beam 12".
fn names(text: Str, member: Member) -> Bool {
  [" ", ",", "."].any(after => text.contains("{member.name}{after}"))
}

// All of a beam's places on one girder count as one.
fn count_supports(part: Part, frame: Frame) -> Int {
  on_girders = part.supports.map(it => it.on).filter(on => {
    part.member.kind() == :beam and frame.parts[on].member.kind() == :girder
  })

  part.supports.size - on_girders.size + Set.of(on_girders).size
}

test "whatever the walk leaves out or changes is asked about, and nothing else is" (seed: u16) {
  sketch = random_houses.scribbled(seed)
  walk = walked(sketch)
  said = Map.of(asked(sketch), it => (it.topic, it.findings.join(" ")))
  for member in sketch.members {
    part = walk.frame.parts.first_where(it => it.member == member)
    for (topic, applies) in [
      (Topic.removal, member.status == :removed),
      (Topic.proposal, member.status == :proposed),
      (Topic.thrust, part is not none and member.kind() is :rafter | :rafter_pair),
      (Topic.continuous, part is some(it) and count_supports(it, walk.frame) >= 3),
    ] {
      expect names(said.get(topic) else "", member) == applies
    }

    expect (said.get(:girder) else "").contains("{member.name} holds up")
      == (part is not none and member.kind() == :girder)
  }

  for step in walk.steps {
    is_asked = (said.get(:fastening) else "").contains("{walk.frame.name_of(step.part)} hangs")
    expect is_asked == step.division.supports.any(support => support.joint == :fastened)
  }

  is_halted = walk.halt is not none or walked(sketch, :today).halt is not none
  expect (said.keys()[0] == :halted) == is_halted
}

// The sentences on a topic that begin with these words.
fn starting(questions: [Question], topic: Topic, opening: Str) -> List<Text> {
  findings = questions.filter(it => it.topic == topic).flat_map(it => it.findings)
  findings.filter(it => it.starts_with(opening))
}

test "every long overhang, load in one spot and fastening has a sentence that says where" (
  seed: u16,
) {
  sketch = random_houses.scribbled(seed)
  (walk, questions) = (walked(sketch), asked(sketch))
  parts = walk.frame.parts
  for part in parts.filter(it => it.supports.size >= 2) {
    (name, shape) = (part.member.name, part.member.shape)
    ends = [("west", shape.left()), ("east", shape.right())].filter_map(((side, end)) => {
      nearest = try part.supports.min_by(it => (it.x - end).abs())
      feet = F64((nearest.x - end).abs()) / 12.0
      if feet <= 2.0 { return none }
      "{name} reaches {feet} ft past {parts[nearest.on].member.name} at its {side} end."
    })

    expect starting(questions, :overhang, "{name} reaches") == ends
  }

  for step in walk.steps {
    (name, spots) = (parts[step.part].member.name, step.division.supports)
    in_gaps = spots.filter(spot => {
      lower = parts[spot.on]
      spot.joint != :lying
        and lower.member.kind().is_span()
        and lower.supports.all(it => it.x != spot.x)
    })

    for (topic, verb, meant) in [
      (Topic.midspan, "puts", in_gaps),
      (Topic.fastening, "hangs", spots.filter(it => it.joint == :fastened)),
    ] {
      said = starting(questions, topic, "{name} {verb}")
      expect said.size == meant.size
      for i, spot in meant {
        expect said[i].contains("{parts[spot.on].member.name} at {words.feet(spot.x)}")
      }
    }
  }
}

test "a stretch isn't a load in one spot, and counts as one support" {
  expect found(open_kitchen(:girder), :midspan)
    == [
      "Water tank puts 600 lb on Attic floor at 18 ft with nothing right below.",
      "Bedroom wall puts 2,600 lb on Upper floor at 13 ft with nothing right below.",
      "Post 1 puts 5,575 lb on Ground floor at 14 ft with nothing right below.",
      "Post 2 puts 2,345 lb on Ground floor at 24 ft with nothing right below.",
    ].join(" ")
  expect found(overhanging(), :continuous).ends_with("itself for Girder.")
  expect found(under_a_tank([8, 16]), :continuous).ends_with("itself for Floor.")
}

test "taking out a girder asks about the spans that it leaves, and not about its half feet" {
  expect found(marking(under_a_tank([8, 16]), "Girder", :removed), :longer_span)
    == [
      "Floor would span 8 ft between West wall and Post 8, up from 6 ft.",
      "Floor would span 8 ft between Post 8 and Post 16, where today it lies on Girder from 6 to 18 ft (4,800 lb).",
      "Floor would span 8 ft between Post 16 and East wall, up from 6 ft.",
    ].join(" ")
  expect found(marking(end_to_end(), "Second", :removed), :longer_span)
    == "Floor would span 6 ft between Post 6 and First, where today it lies on Second from 6 to 11.5 ft (1,750 lb)."
}

test "a floor that's pried off a girder is said to be once, at either end or both" {
  pried = "An overhang pries Floor up off Girder between"
  expect found(overhanging(), :lifted) == "{pried} 16 and 20 ft."
  expect found(floor_on(posts([4, 24]), [girder(4.0, 24.0)]), :lifted) == "{pried} 4 and 8 ft."
  expect found(floor_on(posts([4, 20]), [girder(4.0, 20.0)]), :lifted)
    == "{pried} 4 and 8 ft and between 16 and 20 ft."
  expect found(floor_on(posts([0, 18, 20]), [girder(0.0, 18.0)]), :lifted)
    == "{pried} 16 and 18 ft."
}

test "a halt names the stretch that a floor would tip up off" {
  expect found(floor_on(posts([0, 10]), [girder(0.0, 10.0)]), :halted)
    .ends_with("it would tip up off Girder, which it lies on from 0 to 10 ft.")
}

test "a beam under a floor is asked about until it's made a girder" {
  expect found(open_kitchen(:beam), :doubled_beams)
    == "Upper floor and Beam 1 are beams that share a stretch from 14 to 24 ft, and neither holds up the other."
  expect found(open_kitchen(:beam), :girder) == ""
  expect found(open_kitchen(:girder), :doubled_beams) == ""
  expect found(open_kitchen(:girder), :girder)
    == "Beam 1 holds up Upper floor from 14 to 24 ft (7,440 lb). With its own weight, its load is 7,740 lb. Its longest gap is 10 ft, between Post 1 and Post 2."
}

test "two beams are asked about only if they share half a foot at one height" {
  (left, y, is_asked) = each((23.5, 8.0, true), (24.0, 8.0, false), (6.0, 7.5, false))
  house = floor_on([], [("Other", :beam, 0, [(left, y), (30.0, y)])])
  expect found(house, :doubled_beams).contains("Floor and Other") == is_asked
}

test "a girder's question gives just what's known" {
  expect found(under_a_tank([13, 14, 17, 18]), :girder)
    == "Girder holds up Floor from 6 to 18 ft (4,800 lb). Its longest gap is 3 ft, between Post 14 and Post 17."
  expect found(under_a_tank([8]), :girder) == "Girder holds up Floor from 6 to 18 ft (4,800 lb)."
  expect found(past_the_end(), :girder)
    == "Girder holds up nothing. With its own weight, its load is 0 lb. Its longest gap is 6 ft, between East wall and Post 30."
  expect found(adding(under_a_tank([6, 18]), [girder(6.0, 18.0, "Twin")]), :girder)
    .contains("Twin holds up only itself, since another girder in the same place is given")
  expect found(marking(under_a_tank([8]), "Girder", :removed), :girder) == ""
}

// Rounds each number that comes before "lb", going by its last two digits.
fn rounded_by_hand(sentence: Str) -> Text {
  var pieces = sentence.split(' ').list().map(piece => "{piece}")
  for i in 1..pieces.size {
    if not pieces[i].starts_with("lb") { continue }
    written = pieces[i - 1].replace("(", "").replace("+", "")
    digits = written.replace(",", "")
    if digits.size <= 2 { continue }
    var hundreds = digits[..digits.size - 2].to_int() else panic("that isn't a weight")
    if digits[digits.size - 2] >= '5' { hundreds += 1 }
    pieces[i - 1] = pieces[i - 1].replace(written, (hundreds * 100).with_commas())
  }

  pieces.join(" ")
}

expect rounded_by_hand("Post 150 (+1,250 lb), 149 lb and 99 lb.")
  == "Post 150 (+1,300 lb), 100 lb and 99 lb."

test "round figures change the weights in the questions, and nothing else" {
  set_time_limit(120s)
  sketches = List.filled_by(200, seed => random_houses.scribbled(u16(seed)))
    + [old_and_new(), marking(end_to_end(), "Second", :removed)]
  var changed = Set<Topic>()
  for sketch in sketches {
    (exact, rounded) = (asked(sketch), asked(sketch, precision: :rounded))
    expect rounded == exact.map(it => Question {
      ..it,
      findings: it.findings.map(said => rounded_by_hand(said)),
    })

    for question in exact.filter(it => not rounded.has(it)) { _ = changed.add(question.topic) }
  }

  expect Topic.all.filter(topic => changed.has(topic)) == [
    :halted, :removal, :longer_span, :gain, :proposal, :girder, :overlap, :midspan, :fastening,
    :heaviest, :estimates,
  ]
}

expect Topic.all.all(topic => topic.ask.ends_with("?"))
