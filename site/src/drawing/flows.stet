// What a walk looks like: ribbons where weight has passed, and piles where it's waiting.
import ../rules/bearings { Share }
import ../rules/frame { Part }
import ../rules/lever { Load }
import ../rules/own_weight
import ../rules/shape { Point, Shape, grid }
import ../rules/walk { Step, Tally, Walk }
import ./paper

// The ribbon of the heaviest load is this wide.
const widest = 24.0

pub data Ribbon { key part: Size, name: Text, outline: Text }

// A ribbon's width is the weight that passes that point, where `heaviest` pounds is the widest.
pub fn ribbons(walk: Walk, heaviest: Int) -> List<Ribbon> {
  half_width = widest / 2.0 / F64(max(heaviest, 1))
  walk.steps.map(step => {
    part = walk.frame.parts[step.part]
    tally = walk.tallies[step.part]
    corners = if part.member.kind().is_span() {
      along_span(part, tally, step, half_width)
    } else {
      down_upright(part.member.shape, F64(tally.total()) * half_width)
    }

    outline = corners.map(((x, y)) => "{x.round_to(1)},{(0.0 - y).round_to(1)}").join(" ")
    Ribbon { part: step.part, name: part.member.name, outline }
  })
}

// An arrow that points at the member's foot.
fn down_upright(shape: Shape, half: F64) -> List<(F64, F64)> {
  (x, foot) = (F64(shape.left()), F64(shape.bottom()))
  top = if shape.kind == :heavy_thing { foot + 18.0 } else { F64(shape.top()) }
  neck = min(foot + 2.0 + half / 2.0, top)
  [(x - half, top), (x + half, top), (x + half, neck), (x, foot), (x - half, neck)]
}

// A band that swells toward each support, as it gathers the weight that's headed there.
fn along_span(part: Part, tally: Tally, step: Step, half_width: F64) -> List<(F64, F64)> {
  proved require part.member.kind().is_span()

  shape = part.member.shape
  pieces = own_weight.pieces(part.member, [])
  var upper = List<(F64, F64)>(), lower = List<(F64, F64)>()
  for from in shape.left()..shape.right() by grid {
    var held_up = -tally.received.filter(load => load.x <= from).sum(load => load.pounds)
    for i, support in step.division.supports {
      if support.x <= from { held_up += step.division.shares[i] }
    }

    for x in [from, from + grid] {
      spread = pieces.sum(piece => weight_before(x, piece))
      half = (F64(held_up) - spread).abs() * half_width
      var y = F64(shape.height_at(x) else panic("a span has a height all along it"))

      // A girder's band swells downward rather than over its beam.
      if shape.kind == :girder {
        y -= max(F64(paper.drop(:girder)), F64(paper.beam_underside) + half)
      }

      upper.push((F64(x), y + half))
      lower.push((F64(x), y - half))
    }
  }

  upper + lower.reversed()
}

fn weight_before(x: Int, load: Load) -> F64 {
  :piece(from, to) = load.source else panic("own weight is all in pieces")
  F64(load.pounds) * F64(x.clamp(from, to) - from) / F64(to - from)
}

// Weight that has been handed to a member which is still to be worked.
pub data Pile { at: Point, pounds: Int }

// A stretch has one pile, at its middle.
fn pile_of(share: Share) -> Pile {
  places = share.bearing.places
  Pile { at: Point { x: places[places.size / 2], y: share.bearing.y }, pounds: share.pounds }
}

pub fn piles(walk: Walk) -> List<Pile> {
  var totals = Map<Point, Int>()
  for step in walk.steps {
    for share in bearings.shares(walk.frame, step) {
      if walk.tallies[share.bearing.on].stage != :waiting { continue }
      totals.get_or_insert(pile_of(share).at, 0) += share.pounds
    }
  }

  totals.map((at, pounds) => Pile { at, pounds })
}

// One share of the latest step, on its way from the member to a support.
pub data Handoff { from: Point, to: Pile }

pub fn handoffs(walk: Walk) -> List<Handoff> {
  if walk.halt is not none { return [] }
  step = walk.steps.last() else return []
  shape = walk.frame.parts[step.part].member.shape
  x = (shape.left() + shape.right()) / 2
  from = Point { x, y: shape.height_at(x) else shape.top() }
  bearings.shares(walk.frame, step).map(share => Handoff { from, to: pile_of(share) })
}
