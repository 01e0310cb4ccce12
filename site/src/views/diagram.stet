// The layers of the cross section that don't depend on the walk.
import ../drawing/paper { far }
import ../rules/shape { Bounds, Shape, footing_reach }
import ../rules/sketch { Status }
import ../rules/words

pub view Sheet(bounds: Bounds, children: view(), ...svg) {
  (width, height) = (bounds.right - bounds.left, bounds.top - bounds.bottom)
  <svg viewBox="{bounds.left} {-bounds.top} {width} {height}" ...>
    <g aria-hidden="true">
      <rect class="earth" x={-far} y="0" width={2 * far} height={far}/>
      for x in paper.ticks(bounds.left - width, bounds.right + width, 12) {
        <line class="rule" class.major={x % 60 == 0} x1={x} x2={x} y1={-far} y2={far}/>
      }
      for y in paper.ticks(bounds.bottom - height, bounds.top + height, 12) {
        <line class="rule" class.major={y % 60 == 0} x1={-far} x2={far} y1={-y} y2={-y}/>
      }
      <line class="ground" x1={-far} x2={far} y1="0" y2="0"/>
      for x in paper.ticks(bounds.left + 12, bounds.right, 60) {
        <text class="tick" x={x} y={9 - bounds.top} text-anchor="middle">{words.feet(x)}</text>
      }
      for y in paper.ticks(bounds.bottom, bounds.top - 12, 60) {
        <text class="tick" x={bounds.left + 2} y={-y - 2}>{words.feet(y)}</text>
      }
    </g>
    children()
  </svg>
}

pub view Figure(shape: Shape, status: Status, is_on_girder: Bool = false) {
  (x, y) = (shape.first().x, -shape.first().y)

  <g class="figure {shape.kind.name} {status.name}">
    match shape.kind {
      :footing => <rect x={x - footing_reach} y={y} width={2 * footing_reach} height="9" rx="1"/>
      :heavy_thing => <rect x={x - 8} y={y - 21} width="16" height="18" rx="3"/>
      else => {
        points = paper.svg_points(paper.center_line(shape))
        <polygon class="reach" points={paper.svg_points(paper.margin_around(shape, is_on_girder))}/>
        <polyline class="edge" points={points}/>
        <polyline class="body" points={points}/>
      }
    }
  </g>
}
