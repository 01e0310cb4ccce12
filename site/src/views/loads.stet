// The layers of the cross section that show a walk.
import ../drawing/flows { Pile }
import ../drawing/labels { line_height }
import ../drawing/readings { Reading }
import ../rules/walk { Walk }
import ../state/display
import ../state/house
import ../state/layout
import ./diagram { Caption }

// Each load that differs from today's says by how much.
pub view Loads(walk: Walk) {
  <g class="loads">
    for ribbon in flows.ribbons(walk, layout.heaviest) {
      <polygon class="ribbon" data-name={ribbon.name} points={ribbon.outline}/>
    }
    for label in layout.captions key label.member.id {
      <Caption label={label}>
        <Words reading={Reading(label.member, house.today, walk)} is_narrow={label.is_narrow}/>
      </Caption>
    }
    for pile in flows.piles(walk) key (pile.at.x, pile.at.y, pile.pounds) {
      <g class="pile"><Tag pile={pile}/></g>
    }
    for i, handoff in flows.handoffs(walk) key (walk.steps.size, i) {
      <g
        class="handoff"
        aria-hidden="true"
        style.--from-x="{handoff.from.x - handoff.to.at.x}px"
        style.--from-y="{handoff.to.at.y - handoff.from.y}px"
      >
        <Tag pile={handoff.to}/>
      </g>
    }
  </g>
}

// Only a load that's all known is bold, as the report's caption says.
view Words(reading: Reading, is_narrow: Bool) {
  wording = reading.wording(display.precision)

  // In a narrow label, what follows the load starts a new line.
  (x, dy): (Int?, Int?) = if is_narrow { (0, line_height) } else { (none, none) }

  <tspan
    class.carried={reading.progress == :carried}
    class.settled={reading.progress == :settled}
    class.gone={reading.progress == :taken_out}
  >
    {wording.load}
  </tspan>
  if wording.warning is some(warning) { <tspan class="halted" x={x} dy={dy}>{warning}</tspan> }
  if wording.change is some(change) {
    <tspan class="change" class.more={reading.change > 0} x={x} dy={dy}>{change}</tspan>
  }
}

view Tag(pile: Pile) {
  text = display.precision.number(pile.pounds)
  half = 5 + 2 * text.size

  <g class="tag" transform="translate({pile.at.x} {-pile.at.y})">
    <rect x={-half} y="-7" width={2 * half} height="14" rx="7"/>
    <text y="3.2" text-anchor="middle">{text}</text>
  </g>
}
