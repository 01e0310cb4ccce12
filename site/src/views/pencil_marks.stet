// What's drawn over the house while it's being sketched.
import ../drawing/gesture { Hold }
import ../drawing/paper
import ../rules/bearings
import ../rules/words
import ../state/desk
import ../state/house
import ../state/pencil
import ./diagram { Figure }
import ./grip { Grip }

pub view PencilMarks() {
  <g class="marks">
    // A wedge under a member shows that the page counts it as resting there. A stretch has one at
    // each end.
    for part in house.planned.frame.parts key part.member.id {
      for support in bearings.ends(part.supports) key support.x {
        <path
          class="wedge"
          d="M{support.x} {paper.drop(part.member.kind()) - support.y} l3.5 6 h-7 z"
        />
      }
    }
    if pencil.draft is some(shape) {
      <g id="draft"><Figure shape={shape} status={:proposed}/></g>
    }
    if pencil.tool is not none { <Cursor/> }
  </g>
  if pencil.tool is none and desk.selected is some(member) and member.shape.corners.size > 1 {
    for corner, at in paper.center_line(member.shape) key corner {
      <Grip hold={Hold { member, corner }} class="handle" transform="translate({at.x} {-at.y})">
        <circle r="10" fill="transparent"/>
        <circle class="dot" r="4"/>
      </Grip>
    }
  }
}

view Cursor() {
  at = pencil.pointer?.on_grid() else return

  <g class="cursor" transform="translate({at.x} {-at.y})">
    <circle class="dot" r="2.5"/>
    <text x="9" y="-7">
      if pencil.draft is some(shape) and shape.extent() > 0 {
        "{words.feet(shape.extent())} {if shape.kind.is_span() { "across" } else { "tall" }}"
      } else {
        "{words.feet(at.x)}, {words.feet(at.y)} up"
      }
    </text>
  </g>
}
