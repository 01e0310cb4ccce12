// Why shares that follow the lever rule leave a member's balance point where it was.
part of division

// The moment of what the splits give to the first `count` places.
spec fn moment_given(splits: [Split], places: [Int], count: Int) -> Int {
  require 0 <= count <= places.size

  if count == 0 { return 0 }
  moment_given(splits, places, count - 1)
    + splits.sum(each => share_of(each, count - 1)) * places[count - 1]
}

proof fn last_split_adds_its_moment(splits: [Split], places: [Int], count: Int) {
  require splits.size > 0, 0 <= count <= places.size

  spec last = splits[splits.size - 1]
  claim moment_given(splits, places, count)
    == moment_given(splits[..splits.size - 1], places, count)
      + (if last.bay < count { last.to_left * places[last.bay] } else { 0 })
      + (if last.bay + 1 < count { last.to_right * places[last.bay + 1] } else { 0 })

  if count > 0 { last_split_adds_its_moment(splits, places, count - 1) }
}

proof fn splits_keep_their_moment(splits: [Split], places: [Int], length: Int) {
  require every each in splits { obeys_lever_rule(each, places) }
  require every i in 1..places.size { places[i] - places[i - 1] <= length }
  claim 2
      * (moment_given(splits, places, places.size) - moment_of(splits.map(each => each.load))).abs()
    <= length * splits.size

  if splits.last() is some(last) {
    rest = splits[..splits.size - 1]
    splits_keep_their_moment(rest, places, length)
    last_split_adds_its_moment(splits, places, places.size)
  }
}

proof fn shares_have_the_splits_moment(division: Division, count: Int) {
  require 0 <= count <= division.supports.size, division.shares.size == division.supports.size
  require every i in 0..division.shares.size {
    division.shares[i] == division.splits.sum(each => share_of(each, i))
  }

  claim moment_handed(division.supports[..count], division.shares)
    == moment_given(division.splits, places_of(division.supports), count)

  if count > 0 { shares_have_the_splits_moment(division, count - 1) }
}

proof fn lever_rule_keeps_the_balance_point(
  division: Division,
  part: Part,
  pieces: [Load],
  received: [Load],
) {
  spec left = part.member.shape.left()
  spec right = part.member.shape.right()
  spec corners = part.member.shape.corners.size

  require division.supports.size >= 2, lie_along(division.supports, part.member.shape)
  require follows_lever_rule(division, part, received)
  require division.splits.map(each => each.load) == pieces + received
  require pieces.size <= part.supports.size + corners - 1
  require 2 * (moment_of(pieces) - own_moment(part.member)).abs() <= right - left

  claim keeps_the_balance_point(division, part, received)

  splits_keep_their_moment(division.splits, places_of(division.supports), right - left)
  shares_have_the_splits_moment(division, division.supports.size)
  prove left % 2 == 0 and right % 2 == 0 and left < right
  prove moment_of(division.splits.map(each => each.load)) == moment_of(pieces) + moment_of(received)
  prove 2 * rounding(part, received)
    == (received.size + part.supports.size + corners) * (right - left)
  prove (right - left) * (division.splits.size + 1) <= 2 * rounding(part, received)
}

// Shares that all press down balance somewhere between the outermost supports.
proof fn balances_between(supports: [Support], shares: [Int], low: Int, high: Int) {
  require supports.size <= shares.size
  require every share in shares { share >= 0 }
  require every support in supports { low <= support.x <= high }

  spec total = shares[..supports.size].sum()
  claim total * low <= moment_handed(supports, shares) <= total * high

  if supports.size > 0 {
    balances_between(supports[..supports.size - 1], shares, low, high)
  }
}

proof fn shares_show_whether_it_tips(division: Division, part: Part, received: [Load]) {
  require division.supports.size >= 2, lie_along(division.supports, part.member.shape)
  require keeps_the_balance_point(division, part, received)
  require division.shares.sum() == weight_carried(part, received)

  spec first = division.supports[0].x
  spec last = division.supports[division.supports.size - 1].x
  spec margin = rounding(part, received)
  claim if every share in division.shares { share >= 0 } {
    turning_about(first, part, received) >= -margin
      and turning_about(last, part, received) <= margin
  }

  claim if division.shares is [left, right] {
    (left >= 0 or turning_about(last, part, received) > -margin)
      and (right >= 0 or turning_about(first, part, received) < margin)
  }

  if every share in division.shares { share >= 0 } {
    balances_between(division.supports, division.shares, first, last)
  }

  if division.shares is [left, right] {
    prove moment_handed(division.supports, division.shares) == left * first + right * last
    prove weight_carried(part, received) == left + right
    prove left >= 0 or left * first > left * last
    prove right >= 0 or right * first > right * last
  }
}
