// The members' labels, each with its load at this point of a walk.
import ../drawing/labels { Label }
import ../drawing/lettering { Font, line_height }
import ../drawing/readings { Reading }
import ../rules/walk { Walk }
import ../state/display
import ../state/house
import ../state/layout

pub view Captions(walk: Walk) {
  <g
    class="captions"
    style.--name-size="{Font.name.usual_size}px"
    style.--name-size-on-phone="{Font.name.phone_size}px"
    style.--reading-size="{Font.reading.usual_size}px"
    style.--reading-size-on-phone="{Font.reading.phone_size}px"
    style.--change-size="{Font.change.usual_size}px"
    style.--change-size-on-phone="{Font.change.phone_size}px"
  >
    for label in layout.captions key label.member.id {
      <Caption label={label} reading={Reading(label.member, house.today, walk)}/>
    }
  </g>
}

// A member's name, with its load under it.
view Caption(label: Label, reading: Reading) {
  lines = label.name_lines()
  baseline = line_height - 2 - label.half_height()

  <g
    class="caption"
    data-name={label.member.name}
    transform="translate({label.at.x} {-label.at.y})"
    text-anchor={label.anchor.name}
  >
    for i, line in lines key i {
      <text class="name" y={baseline + i * line_height}>"{line} "</text>
    }
    <text class="reading" y={baseline + lines.size * line_height}>
      <Words reading={reading} is_narrow={label.is_narrow}/>
    </text>
  </g>
}

// Only a load that's all known is bold, as the report's caption says.
view Words(reading: Reading, is_narrow: Bool) {
  wording = reading.wording(display.precision)

  // In a narrow label, what follows the load starts a new line.
  (x, dy): (Int?, Int?) = if is_narrow { (0, line_height) } else { (none, none) }

  <tspan
    class.carried={reading.progress == :carried}
    class.settled={reading.progress == :settled}
    class.gone={reading.progress == :taken_out}
  >
    {wording.load}
  </tspan>
  if wording.warning is some(warning) { <tspan class="halted" x={x} dy={dy}>{warning}</tspan> }
  if wording.change is some(change) {
    <tspan class="change" class.more={reading.change > 0} x={x} dy={dy}>{change}</tspan>
  }
}
