// Works one member: divides all that it carries between its supports, or says why that can't be
// done.
import ./frame { Part }
import ./lever { Load, Split }

// `lifts_off` has the position, among the member's supports, of the one that it would tip away
// from.
pub type Lack = nothing_under | one_support | lifts_off(Size)

// `shares` has the pounds for each support. `splits` shows the working, and is empty for a member
// that stands on one foot.
pub data Division { splits: List<Split>, shares: List<Int> }

pub spec fn has_enough_supports(part: Part) -> Bool {
  part.supports.size >= if part.member.kind().is_span() { 2 } else { 1 }
}

pub fn divide(part: Part, received: [Load]) -> Division fails Lack {
  require lever.is_ascending(part.support_places())
  claim if not has_enough_supports(part) { fails }
  claim if succeeds { result.shares.size == part.supports.size }
  claim if succeeds {
    result.shares.sum() == part.member.pounds + received.sum(load => load.pounds)
  }

  // No support is ever asked to pull a member down.
  claim if succeeds {
    every share in result.shares { share >= 0 }
  }

  places = part.support_places()
  if places.is_empty() { fail Lack.nothing_under }
  if places.size == 1 and part.member.kind().is_span() { fail Lack.one_support }
  division = if places.size == 1 {
    Division { splits: [], shares: [part.member.pounds + received.sum(load => load.pounds)] }
  } else {
    shape = part.member.shape
    own = lever.spread(part.member.pounds, shape.left(), shape.right(), places)
    by_lever(own + received, places)
  }

  if division.shares.find_where(share => share < 0) is some(lifted) { fail Lack.lifts_off(lifted) }
  division
}

fn by_lever(loads: [Load], places: [Int]) -> Division {
  require places.size >= 2 and lever.is_ascending(places)
  claim result.splits == loads.map(load => lever.split(load, places))
  claim result.shares == lever.shares(result.splits, places.size)
  claim result.shares.sum() == loads.sum(load => load.pounds)

  splits = loads.map(load => lever.split(load, places))
  Division { shares: lever.shares(splits, places.size), splits }
}
