// Where one member rests on another, as people think of it. The walk has a support at every half
// foot where a beam lies on a girder, and here those are gathered into one stretch. The wording is
// in phrases.stet.
import ./frame { Frame, Support }
import ./shape { grid }
import ./touches { Joint }
import ./walk { Step, Walk }

// `places` go from left to right, and only a stretch has more than one.
pub data Bearing { on: Size, joint: Joint, y: Int, places: List<Int> }

pub fn Bearing.is_stretch(self) -> Bool { @joint == :lying }

// Leaves out the supports that are in the middle of a stretch.
pub fn ends(supports: [Support]) -> List<Support> {
  var found = List<Support>()
  for i, support in supports {
    is_inside =
      support.joint == :lying and [i - 1, i + 1].all(next => supports.get(next)?.on == support.on)
    if not is_inside { found.push(support) }
  }

  found
}

pub data Share { bearing: Bearing, pounds: Int }

// Adds up the pounds that each bearing gets, given those for each support.
pub fn add_up(supports: [Support], pounds: [Int]) -> List<Share> {
  require pounds.size == supports.size
  claim result.sum(share => share.pounds) == pounds.sum()

  var found = List<Share>()
  for i, support in supports {
    if support.joint == :lying
        and found.find_last_where(it => it.bearing.on == support.on) is some(at) {
      found[at].bearing.places.push(support.x)
      found[at].pounds += pounds[i]
    } else {
      bearing = Bearing { on: support.on, joint: support.joint, y: support.y, places: [support.x] }
      found.push(Share { bearing, pounds: pounds[i] })
    }
  }

  found
}

// The bearings alone, for where no weight is known yet. `add_up` is given no pounds, so that just
// one loop decides which supports go together, and a member's fields can't disagree with its step.
pub fn gather(supports: [Support]) -> List<Bearing> {
  no_pounds = List.filled(supports.size, 0)
  add_up(supports, no_pounds).map(share => share.bearing)
}

// What a step hands down. A stretch keeps its ends though the beam is pried off some of it.
pub fn shares(frame: Frame, step: Step) -> List<Share> {
  var found = add_up(step.division.supports, step.division.shares)
  for edit share in found {
    if not share.bearing.is_stretch() { continue }
    share.bearing.places = frame.parts[step.part].places_on(share.bearing.on)
  }

  found
}

// What a member has handed to some of its supports, or none until it's worked.
pub fn handed_down(walk: Walk, upper: Size, is_counted: fn(Support) -> Bool) -> Int? {
  :worked(turn) = walk.tallies[upper].stage else return none
  division = walk.steps[turn].division
  var pounds = 0
  for i, support in division.supports {
    if is_counted(support) { pounds += division.shares[i] }
  }

  pounds
}

pub fn largest_share(walk: Walk) -> Int {
  walk.steps.flat_map(step => shares(walk.frame, step)).map(share => share.pounds).max() else 0
}

// Half feet that follow one another.
pub data Run { from: Int, to: Int }

pub fn runs_of(places: [Int]) -> List<Run> {
  var runs = List<Run>()
  for x in places {
    if runs.last() is some(last) and last.to + grid == x {
      runs[runs.size - 1].to = x
    } else {
      runs.push(Run { from: x, to: x })
    }
  }

  runs
}
