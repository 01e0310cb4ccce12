// The lever rule: a load between two supports is shared so that the nearer one takes more.
// Weights are whole pounds, and places are inches across the house.

// A load is either a stretch of a member's own weight, or what another part has handed to it.
pub type Source = stretch(from: Int, to: Int) | part(Size)

pub data Load { pounds: Int, x: Int, source: Source }

// How one load is divided between the support at position `bay` and the next one.
pub data Split { load: Load, bay: Size, to_left: Int, to_right: Int }

pub fn is_ascending(places: [Int]) -> Bool {
  claim result == every i in 1..places.size { places[i - 1] < places[i] }

  for i in 1..places.size {
    if places[i - 1] >= places[i] { return false }
  }

  true
}

// Finds the two supports on either side of x. Past either end, it's the two nearest.
fn bay_of(x: Int, supports: [Int]) -> Size {
  require supports.size >= 2

  var bay: Size = 0
  while bay + 2 < supports.size and supports[bay + 1] < x { bay += 1 }

  bay
}

// A load on an overhang pries the farther support upward, so that one's share is negative.
pub fn split(load: Load, supports: [Int]) -> Split {
  require supports.size >= 2 and is_ascending(supports)
  claim result.load == load and result.bay + 1 < supports.size
  claim result.to_left + result.to_right == load.pounds

  spec left = supports[result.bay]
  spec right = supports[result.bay + 1]
  claim result.bay == 0 or left < load.x
  claim result.bay + 2 == supports.size or load.x <= right

  // The right support balances the load about the left one, to the nearest pound.
  spec imbalance = result.to_right * (right - left) - load.pounds * (load.x - left)
  claim left - right <= 2 * imbalance <= right - left

  // A load between two supports lifts neither, and one right over a support all goes there.
  claim if load.pounds >= 0 and left <= load.x <= right {
    result.to_left >= 0 and result.to_right >= 0
  }

  claim if load.x == left { result.to_right == 0 }
  claim if load.x == right { result.to_left == 0 }

  bay = bay_of(load.x, supports)
  span = supports[bay + 1] - supports[bay]
  to_right = divide_to_nearest(load.pounds * (load.x - supports[bay]), span)
  Split { load, bay, to_left: load.pounds - to_right, to_right }
}

fn divide_to_nearest(amount: Int, divisor: Int) -> Int {
  require divisor > 0

  (2 * amount + divisor).floor_div(2 * divisor)
}

pub fn Split.share_of(self, support: Int) -> Int {
  if support == @bay { @to_left } else if support - 1 == @bay { @to_right } else { 0 }
}

// Adds up what each of `count` supports gets from all the splits.
pub fn shares(splits: [Split], count: Size) -> List<Int> {
  require every each in splits { each.bay + 1 < count }
  claim result.size == count
  claim result.sum() == splits.sum(each => each.to_left + each.to_right)
  claim every support in 0..count {
    result[support] == splits.sum(each => each.share_of(support))
  }

  var totals = List.filled(count, 0)
  for each in splits {
    totals[each.bay] += each.to_left
    totals[each.bay + 1] += each.to_right
  }

  totals
}

// Cuts a weight that's spread evenly from `left` to `right` at each support, and puts each
// stretch's weight at its middle. The running total is what's rounded, so no pound goes missing.
pub fn spread(pounds: Int, left: Int, right: Int, supports: [Int]) -> List<Load> {
  claim result.sum(load => load.pounds) == pounds

  var stretches = List<Load>(), from = left, placed = 0
  for to in supports {
    invariant stretches.sum(load => load.pounds) == placed

    if to <= from or to >= right { continue }
    so_far = divide_to_nearest(pounds * (to - left), right - left)
    stretches.push(stretch(so_far - placed, from, to))
    (from, placed) = (to, so_far)
  }

  stretches.push(stretch(pounds - placed, from, right))
  stretches
}

fn stretch(pounds: Int, from: Int, to: Int) -> Load {
  Load { pounds, x: (from + to) / 2, source: :stretch(from, to) }
}
