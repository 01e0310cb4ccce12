// Where one member rests on another, as people are told of it. The walk has a support at every half
// foot where a beam lies on a girder, and here those are gathered into one stretch.
import ./frame { Frame, Support }
import ./precision { Precision }
import ./rivals
import ./shape { grid }
import ./sketch { Member }
import ./touches { Joint }
import ./walk { Step, Walk }
import ./words { feet }

// `places` go from left to right, and only a stretch has more than one.
pub data Bearing { on: Size, joint: Joint, y: Int, places: List<Int> }

pub fn Bearing.is_stretch(self) -> Bool { @joint == :lying }

pub fn gather(supports: [Support]) -> List<Bearing> {
  add_up(supports, List.filled(supports.size, 0)).map(share => share.bearing)
}

// Leaves out the supports that are in the middle of a stretch.
pub fn ends(supports: [Support]) -> List<Support> {
  var found = List<Support>()
  for i, support in supports {
    is_inside =
      support.joint == :lying and [i - 1, i + 1].all(next => supports.get(next)?.on == support.on)
    if not is_inside { found.push(support) }
  }

  found
}

pub data Share { bearing: Bearing, pounds: Int }

// Adds up the pounds that each bearing gets, given those for each support.
pub fn add_up(supports: [Support], pounds: [Int]) -> List<Share> {
  require pounds.size == supports.size
  claim result.sum(share => share.pounds) == pounds.sum()

  var found = List<Share>()
  for i, support in supports {
    if support.joint == :lying
        and found.find_last_where(it => it.bearing.on == support.on) is some(at) {
      found[at].bearing.places.push(support.x)
      found[at].pounds += pounds[i]
    } else {
      bearing = Bearing { on: support.on, joint: support.joint, y: support.y, places: [support.x] }
      found.push(Share { bearing, pounds: pounds[i] })
    }
  }

  found
}

// What a step hands down. A stretch keeps its ends though the beam is pried off some of it.
pub fn shares(frame: Frame, step: Step) -> List<Share> {
  var found = add_up(step.division.supports, step.division.shares)
  for edit share in found {
    if not share.bearing.is_stretch() { continue }
    share.bearing.places = frame.parts[step.part].places_on(share.bearing.on)
  }

  found
}

pub fn largest_share(walk: Walk) -> Int {
  walk.steps.flat_map(step => shares(walk.frame, step)).map(share => share.pounds).max() else 0
}

// Half feet that follow one another.
pub data Run { from: Int, to: Int }

pub fn runs_of(places: [Int]) -> List<Run> {
  var runs = List<Run>()
  for x in places {
    if runs.last() is some(last) and last.to + grid == x {
      runs[runs.size - 1].to = x
    } else {
      runs.push(Run { from: x, to: x })
    }
  }

  runs
}

pub fn Run.location(self) -> Text {
  if @from == @to { "at {feet(@from)}" } else { "from {words.in_feet(@from)} to {feet(@to)}" }
}

// A stretch is in pieces if another girder is given the weight in the middle of it.
pub fn location(places: [Int]) -> Text { words.series(runs_of(places).map(run => run.location())) }

// The name of either member of a bearing, followed by a stretch's ends.
pub fn Bearing.with_ends(self, name: Str) -> Text {
  if @is_stretch() { "{name} {location(@places)}" } else { name }
}

// What a member has handed to some of its supports, in parentheses, or nothing until it's worked.
pub fn total(
  walk: Walk,
  upper: Size,
  precision: Precision,
  is_counted: fn(Support) -> Bool,
) -> Text {
  :worked(turn) = walk.tallies[upper].stage else return ""
  division = walk.steps[turn].division
  var pounds = 0
  for i, support in division.supports {
    if is_counted(support) { pounds += division.shares[i] }
  }

  " ({precision.pounds(pounds)})"
}

// Where a beam lies on a girder, as in "from 6 to 18 ft (4,800 lb)".
pub fn stretch(walk: Walk, beam: Size, girder: Size, precision: Precision) -> Text {
  location(walk.frame.parts[beam].places_on(girder))
    + total(walk, beam, precision, it => it.on == girder)
}

// Names each member that rests on this one.
pub fn above(walk: Walk, lower: Size, precision: Precision) -> List<Text> {
  var found = List<Text>()
  for upper, part in walk.frame.parts {
    support = part.supports.first_where(it => it.on == lower) else continue
    along = if support.joint == :lying { " {stretch(walk, upper, lower, precision)}" } else { "" }
    found.push("{part.member.name}{along}")
  }

  found
}

// Names each member that this one could hold up, but whose weight there is given to another.
pub fn passing_over(frame: Frame, lower: Member) -> List<Text> {
  frame.parts.filter_map(part => {
    given_away = part.supports.filter(it => rivals.is_rival(frame, lower, part.member.shape, it))
    first = try given_away.first()
    along = if first.joint == :lying { " {location(given_away.map(it => it.x))}" } else { "" }
    "{part.member.name}{along}"
  })
}

// Names each place or stretch where this member rests.
pub fn below(walk: Walk, upper: Size, precision: Precision) -> List<Text> {
  gather(walk.frame.parts[upper].supports).map(it => {
    place = if it.is_stretch() {
      stretch(walk, upper, it.on, precision)
    } else {
      location(it.places)
    }

    "{walk.frame.name_of(it.on)} {place}"
  })
}

expect location([-6, 0, 6, 18, 36, 42]) == "from −0.5 to 0.5 ft, at 1.5 ft and from 3 to 3.5 ft"
