// Works one member: divides all that it carries between its supports, or says why that can't be
// done.
import ./frame { Part, Support, lie_along }
import ./lever { Load, Split }

// `lifts_off` has the position in the frame of the part that the member would tip away from.
pub type Lack = nothing_under | one_support | lifts_off(Size)

// `shares` has the pounds for each of `supports`, which are those that the member presses on.
// `splits` shows the working, and is empty for a member that stands on one foot.
pub data Division { supports: List<Support>, shares: List<Int>, splits: List<Split> }

pub spec fn has_enough_supports(part: Part) -> Bool {
  part.supports.size >= if part.member.kind().is_span() { 2 } else { 1 }
}

pub fn divide(part: Part, received: [Load]) -> Division fails Lack {
  proved require lie_along(part.supports, part.member.shape)
  claim if not has_enough_supports(part) { fails }
  claim if succeeds { result.shares.size == result.supports.size }
  claim if succeeds {
    every support in result.supports { part.supports.has(support) }
  }

  claim if succeeds {
    result.shares.sum() == part.member.pounds + received.sum(load => load.pounds)
  }

  // No support is ever asked to pull a member down.
  claim if succeeds {
    every share in result.shares { share >= 0 }
  }

  if part.supports.is_empty() { fail Lack.nothing_under }
  if part.supports.size == 1 and part.member.kind().is_span() { fail Lack.one_support }

  // An overhang may pry a span off one support, and leave it resting on two or more others.
  var supports = part.supports
  loop {
    division = divide_among(supports, part, received)
    lifted = division.shares.find_where(share => share < 0) else return division
    if supports.size <= 2 { fail Lack.lifts_off(supports[lifted].on) }
    _ = supports.remove(lifted)
  }
}

fn divide_among(supports: [Support], part: Part, received: [Load]) -> Division {
  proved require supports.size >= 1 and lie_along(supports, part.member.shape)
  claim result.supports == supports and result.shares.size == supports.size
  claim result.shares.sum() == part.member.pounds + received.sum(load => load.pounds)

  if supports.size == 1 {
    total = part.member.pounds + received.sum(load => load.pounds)
    return Division { supports, shares: [total], splits: [] }
  }

  places = supports.map(support => support.x)
  shape = part.member.shape
  loads = lever.spread(part.member.pounds, shape.left(), shape.right(), places) + received
  splits = loads.map(load => lever.split(load, places))
  Division { supports, shares: lever.shares(splits, places.size), splits }
}
