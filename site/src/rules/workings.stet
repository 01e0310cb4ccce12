// Arranges a step's splits as people read them, with a stretch's half feet as one load.
import ./bearings { Share }
import ./frame { Frame, Support, are_along_girders }
import ./lever { Split }
import ./walk { Step }

// The splits of one load, or of all the half feet of a stretch, from left to right.
pub data Working { splits: List<Split>, is_stretch: Bool }

// A stretch on a girder is known by its beam, and one of a beam's own weight by where it begins.
type Stretch = from_beam(Size) | own_weight(first_bay: Size)

pub fn of(frame: Frame, step: Step) -> List<Working> {
  (shape, supports) = (frame.parts[step.part].member.shape, step.division.supports)
  var found = List<Working>(), positions = Map<Stretch, Size>()
  for split in step.division.splits.sorted_by(it => it.load.x) {
    stretch: Stretch? = match split.load.source {
      :part(upper) if frame.parts[upper].member.shape.lies_on(shape) => :from_beam(upper)
      :part(_) => none
      :stretch(_, _) => own_stretch(split, supports)
    }

    position = if stretch is some(it) {
      positions.get_or_insert(it, found.size)
    } else {
      found.size
    }

    if position == found.size {
      found.push(Working { splits: [], is_stretch: stretch is not none })
    }

    found[position].splits.push(split)
  }

  found
}

fn own_stretch(split: Split, supports: [Support]) -> Stretch? {
  var bay = split.bay
  if is_on_overhang(split, supports) or not are_along_girders(supports[bay], supports[bay + 1]) {
    return none
  }

  while bay > 0 and are_along_girders(supports[bay - 1], supports[bay]) { bay -= 1 }
  :own_weight(bay)
}

pub fn is_on_overhang(split: Split, supports: [Support]) -> Bool {
  split.load.x < supports[split.bay].x or supports[split.bay + 1].x < split.load.x
}

pub fn Working.pounds(self) -> Int { @splits.sum(split => split.load.pounds) }

// What each bearing gets of it, leaving out those that get nothing.
pub fn Working.shares(self, supports: [Support]) -> List<Share> {
  bearings.add_up(supports, lever.shares(@splits, supports.size)).filter(it => it.pounds != 0)
}
