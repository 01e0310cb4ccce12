// Why two girders can be compared by their heights, without finding their touches.
part of rivals

proof fn girders_touch_alike(x: Int, upper: Shape, taker: Shape, girder: Shape) {
  require girder.kind == :girder, girder.left() <= x <= girder.right()
  claim if contact_at(x, upper, taker) is not none {
    (contact_at(x, upper, girder) == contact_at(x, upper, taker))
      == (taker.kind == :girder
        and girder.top() == taker.top()
        and (upper.kind != :beam or upper.lies_on(girder)))
  }

  // Ends are on the grid, so girders that are within three inches of one are at the same height.
  prove level_at(upper, upper.left()) == upper.first().y
  prove if upper.kind.is_span() { level_at(upper, upper.right()) == upper.last().y }
}
