// The layers of the cross section that show a walk.
import ../drawing/flows { Pile }
import ../rules/walk { Walk }
import ../state/display
import ../state/layout
import ./captions { Captions }

pub view Loads(walk: Walk) {
  <g class="loads">
    for ribbon in flows.ribbons(walk, layout.heaviest) {
      <polygon class="ribbon" data-name={ribbon.name} points={ribbon.outline}/>
    }
    <Captions walk={walk}/>
    for pile in flows.piles(walk) key (pile.at.x, pile.at.y, pile.pounds) {
      <g class="pile"><Tag pile={pile}/></g>
    }
    for i, handoff in flows.handoffs(walk) key (walk.steps.size, i) {
      <g
        class="handoff"
        aria-hidden="true"
        style.--from-x="{handoff.from.x - handoff.to.at.x}px"
        style.--from-y="{handoff.to.at.y - handoff.from.y}px"
      >
        <Tag pile={handoff.to}/>
      </g>
    }
  </g>
}

view Tag(pile: Pile) {
  text = display.precision.number(pile.pounds)
  half = 5 + 2 * text.size

  <g class="tag" transform="translate({pile.at.x} {-pile.at.y})">
    <rect x={-half} y="-7" width={2 * half} height="14" rx="7"/>
    <text y="3.2" text-anchor="middle">{text}</text>
  </g>
}
