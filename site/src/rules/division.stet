// Works one member: divides all that it carries between its supports, or says why that can't be
// done.
import ./frame { Part, Support, lie_along }
import ./lever { Load, Split, moment_of, obeys_lever_rule, share_of }
import ./own_weight { is_own_weight, lean_about, leaning, own_moment }
import ./shape { Side }

part proofs/division

// `lifts_off` has the position in the frame of the part that the member would tip away from.
pub type Lack = nothing_under | one_support | bare_side(Side) | lifts_off(Size)

// `shares` has the pounds for each of `supports`, which are those that the member presses on.
// `splits` shows the working, and is empty for a member that stands on one foot.
pub data Division { supports: List<Support>, shares: List<Int>, splits: List<Split> }

// A rafter pair needs a support on each side of its peak. One right under the peak is on neither.
pub spec fn has_enough_supports(part: Part) -> Bool {
  if part.member.kind() == :rafter_pair {
    peak = part.member.shape.corners[1].x
    if every support in part.supports { support.x >= peak } { return false }
    if every support in part.supports { support.x <= peak } { return false }
  }

  part.supports.size >= if part.member.kind().is_span() { 2 } else { 1 }
}

spec fn places_of(supports: [Support]) -> List<Int> { supports.map(support => support.x) }

// A member on one foot hands everything to it. Otherwise the loads are its own weight, spread
// evenly, and all that it has received, where it received it. Each is split by the lever rule, and
// a support's share is the sum of what the splits give it.
spec fn follows_lever_rule(division: Division, part: Part, received: [Load]) -> Bool {
  (member, splits, places) = (part.member, division.splits, places_of(division.supports))
  if places.size == 1 {
    return splits.is_empty()
      and division.shares == [member.pounds + received.sum(load => load.pounds)]
  }

  loads = splits.map(each => each.load)
  own = loads.size - received.size
  own > 0
    and is_own_weight(loads[..own], member, places)
    and loads[own..] == received
    and (every each in splits { obeys_lever_rule(each, places) })
    and division.shares.size == places.size
    and (every i in 0..places.size { division.shares[i] == splits.sum(each => share_of(each, i)) })
}

// What follows is plain statics, which doesn't use the lever rule.
spec fn moment_carried(part: Part, received: [Load]) -> Int {
  own_moment(part.member) + moment_of(received)
}

spec fn moment_handed(supports: [Support], shares: [Int]) -> Int {
  require supports.size <= shares.size

  last = supports.last() else return 0
  moment_handed(supports[..supports.size - 1], shares) + shares[supports.size - 1] * last.x
}

// Rounding can do no more than move half a pound from end to end, once for each load and piece,
// and once more for the cutting into pieces. A peak makes one more piece.
spec fn rounding(part: Part, received: [Load]) -> Int {
  shape = part.member.shape
  (received.size + part.supports.size + shape.corners.size) * ((shape.right() - shape.left()) / 2)
}

spec fn keeps_the_balance_point(division: Division, part: Part, received: [Load]) -> Bool {
  division.shares.size == division.supports.size
    and (moment_handed(division.supports, division.shares) - moment_carried(part, received)).abs()
      <= rounding(part, received)
}

spec fn weight_carried(part: Part, received: [Load]) -> Int {
  part.member.pounds + received.sum(load => load.pounds)
}

// How hard a member's loads turn it about x. It's positive if they balance to the right of there.
spec fn turning_about(x: Int, part: Part, received: [Load]) -> Int {
  moment_carried(part, received) - weight_carried(part, received) * x
}

// Its loads balance between its outermost supports, or so near that rounding could hide it.
spec fn stays_down(part: Part, received: [Load]) -> Bool {
  part.supports.first() is some(first)
    and part.supports.last() is some(last)
    and turning_about(first.x, part, received) >= -rounding(part, received)
    and turning_about(last.x, part, received) <= rounding(part, received)
}

// If any weight hangs past an outermost support, the loads balance on the near side of it, and not
// right over it. This allows nothing for rounding.
spec fn is_counterweighted(part: Part, received: [Load]) -> Bool {
  if part.supports.is_empty() { return false }
  (first, last) = (part.supports[0].x, part.supports[part.supports.size - 1].x)
  (shape, has_weight) = (part.member.shape, part.member.pounds > 0)
  hangs_left = (has_weight and shape.left() < first)
    or any load in received { load.pounds > 0 and load.x < first }
  hangs_right = (has_weight and last < shape.right())
    or any load in received { load.pounds > 0 and last < load.x }
  (not hangs_left or leaning(first, part.member, received) > 0)
    and (not hangs_right or leaning(last, part.member, received) < 0)
}

spec fn has_overhang(supports: [Support], part: Part, received: [Load]) -> Bool {
  require supports.size > 0

  (first, last, shape) = (supports[0].x, supports[supports.size - 1].x, part.member.shape)
  shape.left() < first
    or last < shape.right()
    or any load in received { load.x < first or last < load.x }
}

// These are the only grounds for refusing a member. To tip, its loads have to balance beyond an
// outermost support, or within rounding of it, and it's the other end that lifts.
pub spec fn really_lacks(lack: Lack, part: Part, received: [Load]) -> Bool {
  opaque

  match lack {
    :nothing_under => part.supports.is_empty()
    :one_support => part.supports.size == 1 and part.member.kind().is_span()
    :bare_side(side) => {
      if part.member.kind() != :rafter_pair or part.supports.size < 2 { return false }
      peak = part.member.shape.corners[1].x
      every support in part.supports {
        if side == :west { support.x >= peak } else { support.x <= peak }
      }
    }
    :lifts_off(lower) => {
      if part.supports.size < 2 or not has_enough_supports(part) { return false }
      if not has_overhang(part.supports, part, received) { return false }

      (first, last) = (part.supports[0], part.supports[part.supports.size - 1])
      tips_left = leaning(first.x, part.member, received) <= 0
        or turning_about(first.x, part, received) < rounding(part, received)
      tips_right = leaning(last.x, part.member, received) >= 0
        or turning_about(last.x, part, received) > -rounding(part, received)
      (lower == last.on and tips_left) or (lower == first.on and tips_right)
    }
  }
}

// A member always presses on its outermost supports, and only an overhang pries it off the others.
spec fn presses_on(supports: [Support], part: Part, received: [Load]) -> Bool {
  supports.size > 0
    and (every support in supports { part.supports.has(support) })
    and lie_along(supports, part.member.shape)
    and supports.first() == part.supports.first()
    and supports.last() == part.supports.last()
    and (supports == part.supports or has_overhang(part.supports, part, received))
}

// What every step of a walk has to be.
pub spec fn is_rightly_divided(division: Division, part: Part, received: [Load]) -> Bool {
  opaque

  presses_on(division.supports, part, received)
    and follows_lever_rule(division, part, received)
    and (not part.member.kind().is_span()
      or (keeps_the_balance_point(division, part, received)
        and stays_down(part, received)
        and is_counterweighted(part, received)))
}

pub fn divide(part: Part, received: [Load]) -> Division fails Lack {
  proved require lie_along(part.supports, part.member.shape)
  proved require every load in received { load.pounds >= 0 }
  claim if not has_enough_supports(part) { fails }
  claim if part.member.kind().is_span() and not stays_down(part, received) { fails }
  claim if part.member.kind().is_span() and not is_counterweighted(part, received) { fails }
  claim if fails Lack(lack) { really_lacks(lack, part, received) }
  claim if succeeds { result.shares.size == result.supports.size }
  claim if succeeds {
    every support in result.supports { part.supports.has(support) }
  }

  claim if succeeds {
    result.shares.sum() == part.member.pounds + received.sum(load => load.pounds)
  }

  claim if succeeds { is_rightly_divided(result, part, received) }

  // No support is ever asked to pull a member down.
  claim if succeeds {
    every share in result.shares { share >= 0 }
  }

  if part.supports.is_empty() { fail Lack.nothing_under }
  if part.supports.size == 1 and part.member.kind().is_span() { fail Lack.one_support }
  if part.member.shape.peak() is some(peak) {
    if not part.supports.any(support => support.x < peak.x) { fail Lack.bare_side(:west) }
    if not part.supports.any(support => support.x > peak.x) { fail Lack.bare_side(:east) }
  }

  if part.member.kind().is_span() and end_that_lifts(part, received) is some(support) {
    fail Lack.lifts_off(support.on)
  }

  // An overhang may pry a span off one support, and leave it resting on two or more others.
  var supports = part.supports
  loop {
    invariant 1 <= supports.size <= part.supports.size and lie_along(supports, part.member.shape)
    invariant supports.first() == part.supports.first() and supports.last() == part.supports.last()
    invariant has_overhang(part.supports, part, received) or supports == part.supports
    invariant supports.size >= 2 or not part.member.kind().is_span()

    division = divide_among(supports, part, received)
    proof if supports.size >= 2 { shares_show_whether_it_tips(division, part, received) }
    lifted = division.shares.find_where(share => share < 0) else return division
    if supports.size <= 2 { fail Lack.lifts_off(supports[lifted].on) }
    _ = supports.remove(lifted)
  }
}

// The support that a span would tip up off, if only at a touch. The shares can't tell this, since
// they're rounded, and since a span that just balances has none that's negative.
fn end_that_lifts(part: Part, received: [Load]) -> Support? {
  proved require part.supports.size >= 2 and lie_along(part.supports, part.member.shape)
  proved require has_enough_supports(part)
  claim (result is none) == is_counterweighted(part, received)
  claim if result is some(support) { really_lacks(:lifts_off(support.on), part, received) }

  (own, shape) = (part.member.pounds, part.member.shape)
  (first, last) = (part.supports[0], part.supports[part.supports.size - 1])
  hangs_left = (own > 0 and shape.left() < first.x)
    or received.any(load => load.pounds > 0 and load.x < first.x)
  hangs_right = (own > 0 and last.x < shape.right())
    or received.any(load => load.pounds > 0 and last.x < load.x)
  if hangs_left and lean_about(first.x, part.member, received) <= 0 { return last }
  if hangs_right and lean_about(last.x, part.member, received) >= 0 { return first }
  none
}

fn divide_among(supports: [Support], part: Part, received: [Load]) -> Division {
  proved require 1 <= supports.size <= part.supports.size and lie_along(supports, part.member.shape)
  proved require every load in received { load.pounds >= 0 }
  claim result.supports == supports and result.shares.size == supports.size
  claim result.shares.sum() == part.member.pounds + received.sum(load => load.pounds)
  claim follows_lever_rule(result, part, received)
  claim if supports.size >= 2 { keeps_the_balance_point(result, part, received) }

  claim if not has_overhang(supports, part, received) {
    every share in result.shares { share >= 0 }
  }

  // An overhang pries up the next support in, so it can only lift an outer one when two are left.
  claim if supports.size != 2 {
    result.shares[0] >= 0 and result.shares[supports.size - 1] >= 0
  }

  if supports.size == 1 {
    total = part.member.pounds + received.sum(load => load.pounds)
    return Division { supports, shares: [total], splits: [] }
  }

  places = supports.map(support => support.x)
  loads = own_weight.pieces(part.member, places) + received
  splits = loads.map(load => lever.split(load, places))

  // The splits hand on every pound.
  prove splits.map(each => each.load) == loads
  prove splits.sum(each => each.to_left + each.to_right) == splits.sum(each => each.load.pounds)
  prove splits.sum(each => each.load.pounds) == loads.sum(load => load.pounds)

  // Only a load on an overhang makes a negative share, and that's the farther support's.
  prove every load in loads { load.pounds >= 0 }
  prove every each in splits { obeys_lever_rule(each, places) }
  prove if places.size > 2 {
    every each in splits {
      share_of(each, 0) >= 0 and share_of(each, places.size - 1) >= 0
    }
  }

  prove if not has_overhang(supports, part, received) {
    every load in loads { places[0] <= load.x <= places[places.size - 1] }
  }

  prove if not has_overhang(supports, part, received) {
    every each in splits { each.to_left >= 0 and each.to_right >= 0 }
  }

  division = Division { supports, shares: lever.shares(splits, places.size), splits }
  proof lever_rule_keeps_the_balance_point(
    division,
    part,
    loads[..loads.size - received.size],
    received,
  )
  division
}
