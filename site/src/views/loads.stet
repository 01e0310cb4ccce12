// The layers of the cross section that show a walk.
import ../drawing/flows { Pile }
import ../drawing/labels { Label, line_height }
import ../rules/comparison
import ../rules/walk { Walk }
import ../state/display
import ../state/house
import ../state/layout
import ./diagram { Caption }

// Each load that differs from today's says by how much.
pub view Loads(walk: Walk) {
  <g class="loads">
    for ribbon in flows.ribbons(walk, layout.heaviest) {
      <polygon class="ribbon" data-name={ribbon.name} points={ribbon.outline}/>
    }
    for label in layout.captions key label.member.id {
      <Caption label={label}><Reading walk={walk} label={label}/></Caption>
    }
    for pile in flows.piles(walk) key (pile.at.x, pile.at.y, pile.pounds) {
      <g class="pile"><Tag pile={pile}/></g>
    }
    for i, handoff in flows.handoffs(walk) key (walk.steps.size, i) {
      <g
        class="handoff"
        aria-hidden="true"
        style.--from-x="{handoff.from.x - handoff.to.at.x}px"
        style.--from-y="{handoff.to.at.y - handoff.from.y}px"
      >
        <Tag pile={handoff.to}/>
      </g>
    }
  </g>
}

// Only a load that's all known is bold, as the report's caption says. drawing/margins.stet leaves
// room for the longest of these.
view Reading(walk: Walk, label: Label) {
  member = label.member

  // In a narrow label, what follows the load starts a new line.
  (x, dy): (Int?, Int?) = if label.is_narrow { (0, line_height) } else { (none, none) }

  if walk.frame.position_of(member.id) is some(part) {
    tally = walk.tallies[part]
    if walk.load_on(member.id) is some(load) {
      <tspan class={if tally.stage == :footing { "settled" } else { "carried" }}>
        {display.precision.pounds(load)}
      </tspan>
    } else if tally.stage == :footing {
      <tspan>"{display.precision.pounds(tally.total())} so far"</tspan>
    } else if walk.halt?.part == part {
      <tspan>"{display.precision.pounds(tally.total())}, "</tspan>
      <tspan class="halted" x={x} dy={dy}>"halts here"</tspan>
    } else {
      <tspan>{display.precision.pounds(tally.own)}</tspan>
    }
    if comparison.compare(member, house.today, walk).change() is some(change) and change != 0 {
      <tspan class="change" class.more={change > 0} x={x} dy={dy}>
        " {display.precision.signed(change)}"
      </tspan>
    }
  } else {
    <tspan class="gone">"taken out"</tspan>
  }
}

view Tag(pile: Pile) {
  text = display.precision.number(pile.pounds)
  half = 5 + 2 * text.size

  <g class="tag" transform="translate({pile.at.x} {-pile.at.y})">
    <rect x={-half} y="-7" width={2 * half} height="14" rx="7"/>
    <text y="3.2" text-anchor="middle">{text}</text>
  </g>
}
