// The lever rule: a load between two supports is shared so that the nearer one takes more.
// Weights are whole pounds, and places are inches across the house.
part proofs/lever

// A load is either a piece of a member's own weight, from one cut to the next, or what another part
// has handed to it.
pub type Source = piece(from: Int, to: Int) | part(Size)

pub data Load { pounds: Int, x: Int, source: Source }

// How one load is divided between the support at position `bay` and the next one.
pub data Split { load: Load, bay: Size, to_left: Int, to_right: Int }

pub fn is_ascending(places: [Int]) -> Bool {
  claim result == every i in 1..places.size { places[i - 1] < places[i] }

  for i in 1..places.size {
    if places[i - 1] >= places[i] { return false }
  }

  true
}

// Finds the two supports on either side of x. Past either end, it's the two nearest.
fn bay_of(x: Int, supports: [Int]) -> Size {
  require supports.size >= 2

  var bay: Size = 0
  while bay + 2 < supports.size and supports[bay + 1] < x { bay += 1 }

  bay
}

// A load is shared by the two supports on either side of it, or past either end by the two nearest.
// The right one balances it about the left one, to the nearest pound.
pub spec fn obeys_lever_rule(each: Split, supports: [Int]) -> Bool {
  if each.bay + 1 >= supports.size { return false }
  (load, left, right) = (each.load, supports[each.bay], supports[each.bay + 1])
  imbalance = each.to_right * (right - left) - load.pounds * (load.x - left)
  each.to_left + each.to_right == load.pounds
    and (each.bay == 0 or left < load.x)
    and (each.bay + 2 == supports.size or load.x <= right)
    and left - right <= 2 * imbalance <= right - left
}

// A load on an overhang pries the farther support upward, so that one's share is negative.
pub fn split(load: Load, supports: [Int]) -> Split {
  require supports.size >= 2 and is_ascending(supports)
  claim result.load == load and result.bay + 1 < supports.size
  claim obeys_lever_rule(result, supports)

  spec left = supports[result.bay]
  spec right = supports[result.bay + 1]

  // Only a load beyond one support lifts the other, and one right over a support all goes there.
  claim if load.pounds >= 0 and load.x <= right { result.to_left >= 0 }
  claim if load.pounds >= 0 and load.x >= left { result.to_right >= 0 }
  claim if load.x == left { result.to_right == 0 }
  claim if load.x == right { result.to_left == 0 }

  bay = bay_of(load.x, supports)
  span = supports[bay + 1] - supports[bay]
  to_right = divide_to_nearest(load.pounds * (load.x - supports[bay]), span)
  Split { load, bay, to_left: load.pounds - to_right, to_right }
}

fn divide_to_nearest(amount: Int, divisor: Int) -> Int {
  require divisor > 0

  (2 * amount + divisor).floor_div(2 * divisor)
}

pub spec fn share_of(each: Split, support: Int) -> Int {
  if support == each.bay {
    each.to_left
  } else if support == each.bay + 1 {
    each.to_right
  } else {
    0
  }
}

// Adds up what each of `count` supports gets from all the splits.
pub fn shares(splits: [Split], count: Size) -> List<Int> {
  require every each in splits { each.bay + 1 < count }
  claim result.size == count
  claim result.sum() == splits.sum(each => each.to_left + each.to_right)
  claim every support in 0..count {
    result[support] == splits.sum(each => share_of(each, support))
  }

  var totals = List.filled(count, 0)
  for each in splits {
    totals[each.bay] += each.to_left
    totals[each.bay + 1] += each.to_right
  }

  totals
}

spec fn start_of(load: Load) -> Int {
  if load.source is :piece(from, _) { from } else { load.x }
}

spec fn end_of(load: Load) -> Int {
  if load.source is :piece(_, to) { to } else { load.x }
}

// A piece crosses no support, acts at its middle, and weighs its part of the whole to within a
// pound.
spec fn is_fair_piece(load: Load, pounds: Int, length: Int, supports: [Int]) -> Bool {
  (from, to) = (start_of(load), end_of(load))
  from < to
    and (every x in supports { x <= from or to <= x })
    and load.x == (from + to) / 2
    and load.pounds >= 0
    and -length < load.pounds * length - pounds * (to - from) < length
}

// The pieces cover a member from end to end, with no gap or overlap.
pub spec fn is_spread_evenly(
  pieces: [Load],
  pounds: Int,
  left: Int,
  right: Int,
  supports: [Int],
) -> Bool {
  pieces.size > 0
    and start_of(pieces[0]) == left
    and (every i in 1..pieces.size { end_of(pieces[i - 1]) == start_of(pieces[i]) })
    and end_of(pieces[pieces.size - 1]) == right
    and (every load in pieces { is_fair_piece(load, pounds, right - left, supports) })
}

// Pounds times inches, about the sheet's zero.
pub spec fn moment_of(loads: [Load]) -> Int { loads.sum(load => load.pounds * load.x) }

// Cuts a weight that's spread evenly from `left` to `right` at each support, and puts each
// piece's weight at its middle. The running total is what's rounded, so no pound goes missing.
pub fn spread(pounds: Int, left: Int, right: Int, supports: [Int]) -> List<Load> {
  proved require pounds >= 0 and left < right and is_ascending(supports)
  claim result.sum(load => load.pounds) == pounds
  claim is_spread_evenly(result, pounds, left, right, supports)
  claim result.size <= supports.count(x => left < x < right) + 1
  claim every load in result { left <= load.x <= right }

  // If their middles are whole inches, the pieces balance at the member's middle, but for half a
  // pound moved from end to end.
  spec is_on_grid = left % 2 == 0 and right % 2 == 0 and every x in supports { x % 2 == 0 }
  claim if is_on_grid {
    (2 * moment_of(result) - pounds * (left + right)).abs() <= right - left
  }

  var pieces = List<Load>(), from = left, placed = 0
  for done, to in supports {
    invariant pieces.sum(load => load.pounds) == placed
    invariant left <= from < right
    invariant pieces.size <= supports[..done].count(x => left < x < right)
    invariant if is_on_grid {
      from % 2 == 0 and is_centered(moment_of(pieces), placed, from, pounds, left, right)
    }

    invariant left - right < 2 * (placed * (right - left) - pounds * (from - left)) <= right - left
    invariant every i in 0..done { supports[i] <= from or right <= supports[i] }
    invariant if pieces.size == 0 {
      from == left
    } else {
      start_of(pieces[0]) == left and end_of(pieces[pieces.size - 1]) == from
    }

    invariant every i in 1..pieces.size { end_of(pieces[i - 1]) == start_of(pieces[i]) }
    invariant every load in pieces { is_fair_piece(load, pounds, right - left, supports) }

    if to <= from or to >= right { continue }
    so_far = divide_to_nearest(pounds * (to - left), right - left)

    // The running total never falls, and no support has been passed over.
    prove pounds * (to - left) >= pounds * (from - left)
    prove so_far >= placed
    prove every i in done..supports.size { to <= supports[i] }
    prove every x in supports { x <= from or to <= x }
    prove is_fair_piece(piece(so_far - placed, from, to), pounds, right - left, supports)
    proof if is_on_grid {
      stays_centered(moment_of(pieces), placed, from, so_far, to, pounds, left, right)
    }

    pieces.push(piece(so_far - placed, from, to))
    (from, placed) = (to, so_far)
  }

  prove pounds * (right - left) >= pounds * (from - left)
  prove pounds >= placed
  proof if is_on_grid {
    ends_centered(moment_of(pieces), placed, from, pounds, left, right)
  }

  pieces.push(piece(pounds - placed, from, right))
  pieces
}

fn piece(pounds: Int, from: Int, to: Int) -> Load {
  Load { pounds, x: (from + to) / 2, source: :piece(from, to) }
}
