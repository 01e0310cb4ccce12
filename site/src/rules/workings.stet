// Arranges a step's splits as people read them, with a stretch's half feet as one load.
import ./bearings { Share }
import ./frame { Frame, Support, are_along_girders }
import ./lever { Split }
import ./walk { Step }

// The splits of one load, or of all the half feet of a stretch, from left to right.
pub data Working { splits: List<Split>, is_stretch: Bool }

// In a girder's step, a stretch has a load from its beam at each half foot. In the beam's step, it
// has a piece of the beam's own weight between each two. Loads in one group are shown as one.
type Group = from_beam(Size) | own_pieces(first_bay: Size)

pub fn of(frame: Frame, step: Step) -> List<Working> {
  (shape, supports) = (frame.parts[step.part].member.shape, step.division.supports)
  var found = List<Working>(), positions = Map<Group, Size>()
  for split in step.division.splits.sorted_by(it => it.load.x) {
    group: Group? = match split.load.source {
      :part(upper) if frame.parts[upper].member.shape.lies_on(shape) => :from_beam(upper)
      :part(_) => none
      :piece(_, _) => group_of_piece(split, supports)
    }

    position = if group is some(it) { positions.get_or_insert(it, found.size) } else { found.size }

    if position == found.size {
      found.push(Working { splits: [], is_stretch: group is not none })
    }

    found[position].splits.push(split)
  }

  found
}

// A piece is in a group only if there's girder under all of it.
fn group_of_piece(split: Split, supports: [Support]) -> Group? {
  var bay = split.bay
  if is_on_overhang(split, supports) or not are_along_girders(supports[bay], supports[bay + 1]) {
    return none
  }

  while bay > 0 and are_along_girders(supports[bay - 1], supports[bay]) { bay -= 1 }
  :own_pieces(bay)
}

pub fn is_on_overhang(split: Split, supports: [Support]) -> Bool {
  split.load.x < supports[split.bay].x or supports[split.bay + 1].x < split.load.x
}

pub fn Working.pounds(self) -> Int { @splits.sum(split => split.load.pounds) }

// What each bearing gets of it, leaving out those that get nothing.
pub fn Working.shares(self, supports: [Support]) -> List<Share> {
  bearings.add_up(supports, lever.shares(@splits, supports.size)).filter(it => it.pounds != 0)
}
