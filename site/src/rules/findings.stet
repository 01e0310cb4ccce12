// Things about a house that are worth asking about, each as a sentence.
import ./bearings { Bearing }
import ./comparison
import ./frame { Frame, Part, Support, are_along_girders }
import ./halts
import ./phrases
import ./precision { Precision }
import ./rivals { Overlap }
import ./shape { Kind, Side, grid }
import ./sketch { Member, Sketch }
import ./walk { Walk }
import ./words { feet }

// An ordinary eave is no longer than this, in inches.
const usual_overhang = 24

pub fn halted(today: Walk, planned: Walk, precision: Precision) -> List<Text> {
  in_plan = planned.halt.map(halt => halts.explain(planned.frame, halt))
  as_it_stands = today.halt.map(halt => halts.explain(today.frame, halt))
  var found = List<Text>()
  if in_plan is some(why) {
    found.push("The walk halts with {precision.pounds(planned.traveling())} still traveling. {why}")
  }

  if as_it_stands is some(why) and as_it_stands != in_plan {
    found.push("The walk through today’s house halts. {why}")
  }

  found
}

pub fn removals(sketch: Sketch, today: Walk, precision: Precision) -> List<Text> {
  sketch.members.filter(member => member.status == :removed).map(member => {
    load =
      today.load_on(member.id).map(it => ", which passes down {precision.pounds(it)} today") else ""
    "We’d like to take out {member.name}{load}."
  })
}

pub fn proposals(sketch: Sketch, planned: Walk, precision: Precision) -> List<Text> {
  sketch.members.filter(member => member.status == :proposed).map(member => {
    load = planned.load_on(member.id).map(it => ", with a load of {precision.pounds(it)}") else ""
    "We’d add {member.name}{load}."
  })
}

// The open length of a member between one support and the next.
data Gap { left: Support, right: Support }

fn Gap.length(self) -> Int { @right.x - @left.x }
fn Gap.overlaps(self, other: Gap) -> Bool { @left.x < other.right.x and other.left.x < @right.x }

fn Gap.ends(self, frame: Frame) -> Text {
  "between {frame.name_of(@left.on)} and {frame.name_of(@right.on)}"
}

fn gaps_of(part: Part) -> List<Gap> {
  var gaps = List<Gap>()
  for i in 1..part.supports.size {
    (left, right) = (part.supports[i - 1], part.supports[i])
    if not are_along_girders(left, right) { gaps.push(Gap { left, right }) }
  }

  gaps
}

// What a gap of the plan has grown from: a shorter gap, or girders that the member lies on today.
type Growth = from_gap(length: Int) | from_girders(List<Bearing>)

// The gaps of a planned member that have grown since today.
fn grown_gaps(today: Part, planned: Part) -> List<(Gap, Growth)> {
  (gaps_today, lying_today) = (gaps_of(today), today.supports.filter(it => it.joint == :lying))
  gaps_of(planned).filter_map(gap => {
    outgrown = gaps_today.filter(it => it.overlaps(gap) and it.length() < gap.length())
    if outgrown.map(it => it.length()).max() is some(length) {
      return (gap, Growth.from_gap(length))
    }

    lost = bearings.gather(lying_today.filter(it => gap.left.x < it.x < gap.right.x))
    if lost.is_empty() { none } else { (gap, Growth.from_girders(lost)) }
  })
}

// `span` is the member's position in today's frame.
fn Growth.phrase(self, today: Walk, span: Size, precision: Precision) -> Text {
  match self {
    :from_gap(length) => "up from {feet(length)}"
    :from_girders(lost) => {
      stretches = lost.map(it => {
        "{today.frame.name_of(it.on)} {phrases.stretch(today, span, it.on, precision)}"
      })

      "where today it lies on {words.series(stretches)}"
    }
  }
}

pub fn longer_spans(today: Walk, planned: Frame, precision: Precision) -> List<Text> {
  planned.parts.flat_map(part => {
    span = today.frame.position_of(part.member.id) else return []
    grown_gaps(today.frame.parts[span], part).map(((gap, growth)) => {
      before = growth.phrase(today, span, precision)
      "{part.member.name} would span {feet(gap.length())} {gap.ends(planned)}, {before}."
    })
  })
}

pub fn girders(walk: Walk, precision: Precision) -> List<Text> {
  var found = List<Text>()
  for position, part in walk.frame.parts {
    if part.member.kind() != :girder { continue }
    above = phrases.names_above(walk, position, precision)
    held: Text = if not above.is_empty() {
      words.series(above)
    } else if rivals.is_passed_over(walk.frame, part.member) {
      "only itself, since another girder in the same place is given the weight above it"
    } else {
      "nothing"
    }

    var said = "{part.member.name} holds up {held}."
    if walk.load_on(part.member.id) is some(load) {
      said += " With its own weight, its load is {precision.pounds(load)}."
    }

    if gaps_of(part).max_by(gap => gap.length()) is some(gap) {
      said += " Its longest gap is {feet(gap.length())}, {gap.ends(walk.frame)}."
    }

    found.push(said)
  }

  found
}

pub fn doubled_beams(frame: Frame) -> List<Text> {
  var found = List<Text>()
  for position, part in frame.parts {
    for (other, run) in rivals.beams_along(frame, position) {
      if other < position { continue }
      (both, along) = ("{part.member.name} and {frame.name_of(other)}", phrases.run_location(run))
      found.push("{both} are beams that share a stretch {along}, and neither holds up the other.")
    }
  }

  found
}

pub fn gains(sketch: Sketch, today: Walk, planned: Walk, precision: Precision) -> List<Text> {
  gainers = comparison.shifts(sketch, today, planned).filter_map(shift => {
    change = try shift.change()
    if change < 0 or shift.member.status != :existing { return none }
    "{shift.member.name} (+{precision.pounds(change)})"
  })

  if gainers.is_empty() { [] } else { ["More weight would go to {words.series(gainers)}."] }
}

// One share that the walk has handed down in one spot, and not along a stretch.
data SpotLoad { upper: Member, lower: Part, support: Support, share: Int }

fn SpotLoad.place(self) -> Text { "{@lower.member.name} at {feet(@support.x)}" }

fn spot_loads(walk: Walk) -> List<SpotLoad> {
  var found = List<SpotLoad>()
  for step in walk.steps {
    for i, support in step.division.supports {
      if support.joint == :lying { continue }
      (upper, lower) = (walk.frame.parts[step.part].member, walk.frame.parts[support.on])
      found.push(SpotLoad { upper, lower, support, share: step.division.shares[i] })
    }
  }

  found
}

pub fn midspan_loads(walk: Walk, precision: Precision) -> List<Text> {
  spot_loads(walk).filter_map(it => {
    is_over_support = it.lower.supports.any(under => under.x == it.support.x)
    if is_over_support or not it.lower.member.kind().is_span() { return none }
    share = precision.pounds(it.share)
    "{it.upper.name} puts {share} on {it.place()} with nothing right below."
  })
}

pub fn fastenings(walk: Walk, precision: Precision) -> List<Text> {
  spot_loads(walk).filter(it => it.support.joint == :fastened).map(it => {
    "{it.upper.name} hangs {precision.pounds(it.share)} on the side of {it.place()}."
  })
}

// Today's house is asked about where something is taken out, to explain what that passes down
// today.
pub fn overlaps(today: Walk, planned: Walk, precision: Precision) -> List<Text> {
  in_plan = rivals.overlaps(planned.frame).map(it => sharing(it, planned, precision))
  if today.frame.parts.all(part => part.member.status != :removed) { return in_plan }
  as_it_stands = rivals.overlaps(today.frame)
    .filter(it => it.holders.any(holder => today.frame.parts[holder].member.status == :removed))
    .map(it => "Today, {sharing(it, today, precision)}")
  as_it_stands + in_plan
}

fn sharing(overlap: Overlap, walk: Walk, precision: Precision) -> Text {
  (frame, run) = (walk.frame, overlap.run)
  takers: List<Text> = overlap.takers.map(it => frame.name_of(it))
  others: List<Text> =
    overlap.holders.filter(it => not overlap.takers.has(it)).map(it => frame.name_of(it))
  var held = "{frame.name_of(overlap.upper)} {phrases.run_location(run)}"
  if not overlap.is_even { held = "some of {held}" }
  if overlap.is_stretch {
    total = bearings.handed_down(walk, overlap.upper, it => run.from <= it.x <= run.to)
    held = phrases.with_total(held, total, precision)
  }

  "{words.series(takers + others)} could each hold up {held}. "
    + "All the weight there is given to {words.series(takers)}."
}

pub fn lifted(walk: Walk) -> List<Text> {
  walk.steps.flat_map(step => {
    part = walk.frame.parts[step.part]
    if step.division.supports.size == part.supports.size { return [] }
    bearings.gather(part.supports.filter(it => not step.division.supports.has(it))).map(pried => {
      along = if pried.is_stretch() { " {pried_between(pried, part)}" } else { "" }
      "An overhang pries {part.member.name} up off {walk.frame.name_of(pried.on)}{along}."
    })
  })
}

// A beam is off its girder as far as the next place where it presses, or the end of the stretch.
fn pried_between(pried: Bearing, beam: Part) -> Text {
  places = beam.places_on(pried.on)
  words.series(bearings.runs_of(pried.places).map(run => {
    from = if places.has(run.from - grid) { run.from - grid } else { run.from }
    to = if places.has(run.to + grid) { run.to + grid } else { run.to }
    if from == to {
      phrases.run_location(run)
    } else {
      "between {words.in_feet(from)} and {feet(to)}"
    }
  }))
}

pub fn overhangs(frame: Frame) -> List<Text> {
  frame.parts.filter(part => part.supports.size >= 2).flat_map(part => {
    (first, last) = (part.supports[0], part.supports[part.supports.size - 1])
    (name, shape) = (part.member.name, part.member.shape)
    ends = [(Side.west, first, first.x - shape.left()), (Side.east, last, shape.right() - last.x)]
    ends.filter_map(((side, support, reach)) => {
      if reach <= usual_overhang { return none }
      "{name} reaches {feet(reach)} past {frame.name_of(support.on)} at its {side.name} end."
    })
  })
}

// Until the walk has finished, there's no telling which load is the largest.
pub fn heaviest(walk: Walk, precision: Precision) -> List<Text> {
  if not walk.is_finished() { return [] }
  members = walk.frame.parts.map(part => part.member)
  leaders = [Kind.wall, :post, :footing].filter_map(kind => {
    of_kind = members.filter(member => member.kind() == kind)
    leader = try of_kind.max_by(member => walk.load_on(member.id) else 0)
    "{leader.name} ({precision.pounds(try walk.load_on(leader.id))})"
  })

  if leaders.is_empty() { [] } else { ["The most loaded of each kind: {words.series(leaders)}."] }
}

// One sentence that ends with the names of the parts that pass a test, or nothing if none does.
fn naming(frame: Frame, opening: Str, applies: fn(Part) -> Bool) -> List<Text> {
  members = frame.parts.filter(applies).map(part => part.member)
  if members.is_empty() { [] } else { ["{opening} {words.names(members)}."] }
}

pub fn thrust(frame: Frame) -> List<Text> {
  opening = "Rafters can push outward as well as down, and that isn’t counted for"
  naming(frame, opening, part => part.member.kind() is :rafter | :rafter_pair)
}

pub fn continuous(frame: Frame) -> List<Text> {
  opening = "Each gap between supports was worked by itself for"
  naming(frame, opening, part => bearings.gather(part.supports).size > 2)
}

pub fn unloaded(frame: Frame) -> List<Text> {
  naming(frame, "The sketch shows nothing resting on", part => {
    position = frame.position_of(part.member.id) else return false
    part.member.kind().is_carrier()
      and not frame.parts.any(other => other.rests_on(position))
      and not rivals.is_passed_over(frame, part.member)
  })
}

pub fn estimates(frame: Frame, precision: Precision) -> List<Text> {
  total: List<Text> = [
    "The {precision.pounds(frame.entered())} in this sketch is only an estimate.",
  ]
  total
    + naming(
      frame,
      "A stand-in weight is used for",
      it => it.member.is_guess and not it.is_footing(),
    )
    + naming(frame, "No weight is counted for", it => it.member.pounds == 0 and not it.is_footing())
}
