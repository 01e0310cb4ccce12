// Why the roundings in `spread` don't add up: what one piece gains, the next one loses.
part of lever

// How far `placed` is from the exact weight up to `at`, times the member's length.
spec fn excess(placed: Int, at: Int, pounds: Int, left: Int, right: Int) -> Int {
  placed * (right - left) - pounds * (at - left)
}

// How far the moment of the pieces up to `at` is from the exact one, times twice the member's
// length. It leaves out the excess at `at`, which the next piece takes back.
spec fn drift(moment: Int, placed: Int, at: Int, pounds: Int, left: Int, right: Int) -> Int {
  2 * moment * (right - left)
    - pounds * (at * at - left * left)
    - 2 * at * excess(placed, at, pounds, left, right)
}

spec fn is_centered(moment: Int, placed: Int, at: Int, pounds: Int, left: Int, right: Int) -> Bool {
  opaque
  drift(moment, placed, at, pounds, left, right).abs() <= (right - left) * (at - left)
}

proof fn stays_centered(
  moment: Int,
  placed: Int,
  from: Int,
  so_far: Int,
  to: Int,
  pounds: Int,
  left: Int,
  right: Int,
) {
  require from < to, from % 2 == 0, to % 2 == 0
  require 2 * excess(placed, from, pounds, left, right).abs() <= right - left
  require 2 * excess(so_far, to, pounds, left, right).abs() <= right - left
  require is_centered(moment, placed, from, pounds, left, right)
  claim is_centered(moment + (so_far - placed) * ((from + to) / 2), so_far, to, pounds, left, right)

  middle = (from + to) / 2
  both = excess(placed, from, pounds, left, right) + excess(so_far, to, pounds, left, right)
  prove 2 * middle == from + to
  prove drift(moment + (so_far - placed) * middle, so_far, to, pounds, left, right)
    == drift(moment, placed, from, pounds, left, right) - both * (to - from)
  prove (left - right) * (to - from) <= both * (to - from) <= (right - left) * (to - from)
}

proof fn ends_centered(moment: Int, placed: Int, from: Int, pounds: Int, left: Int, right: Int) {
  require left <= from < right, from % 2 == 0, right % 2 == 0
  require 2 * excess(placed, from, pounds, left, right).abs() <= right - left
  require is_centered(moment, placed, from, pounds, left, right)

  spec whole = moment + (pounds - placed) * ((from + right) / 2)
  claim (2 * whole - pounds * (left + right)).abs() <= right - left

  stays_centered(moment, placed, from, pounds, right, pounds, left, right)
  prove drift(whole, pounds, right, pounds, left, right)
    == (2 * whole - pounds * (left + right)) * (right - left)
}
