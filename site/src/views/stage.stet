// The drawing that people work on.
import extra/zoomable { Zoom }
import ../drawing/gesture { Hold }
import ../drawing/paper
import ../rules/shape { Shape }
import ../rules/sketch { Member }
import ../rules/walk { Walk }
import ../state/desk
import ../state/house
import ../state/input
import ../state/layout
import ../state/pencil
import ../state/playback
import ./diagram { Figure, Sheet }
import ./entry
import ./grip { Grip }
import ./loads { Loads }
import ./pencil_marks { PencilMarks }

pub view Stage(edit zoom: Zoom) {
  <Sheet
    id="stage"
    class="stage"
    class.sketching={desk.mode == :sketch}
    class.drawing={pencil.tool is not none}
    bounds={layout.bounds}
    role="group"
    aria-label="Cross section"
    on.pointerenter={entry.end_before_a_touch(event)}
    on.pointerdown={input.press(event)}
    on.pointermove={if input.move(event, @zoom) is some(zoomed) { @zoom = zoomed }}
    on.pointerup={input.lift(event)}
    on.pointercancel={input.cancel(event)}
    on.pointerleave={pencil.leave()}
  >
    <Spotlight walk={playback.current}/>
    if desk.selected is some(member) { <g class="selected"><Glow shape={member.shape}/></g> }
    for member in paper.back_to_front(house.sketch.members) { <Piece member={member}/> }
    <Loads walk={playback.current}/>
    if desk.mode == :sketch { <PencilMarks/> }
  </Sheet>
}

view Piece(member: Member) {
  label = desk.press_label(member)
  is_on_girder = house.sketch.members.any(other => member.shape.lies_on(other.shape))

  <Grip
    hold={Hold { member, corner: none }}
    class="piece"
    role="button"
    aria-label={label}
    aria-hidden={label is none}
    tabindex={label.map(_ => 0)}
    on.click={desk.press(member)}
    on.keydown.enter={desk.press(member)}
    on.keydown.space.prevent={desk.press(member)}
  >
    <Figure shape={member.shape} status={member.status} is_on_girder={is_on_girder}/>
  </Grip>
}

// Lights up the member that the walk has just worked, or has halted at.
pub view Spotlight(walk: Walk) {
  if walk.halt is some(halt) {
    <g class="halted"><Glow shape={walk.frame.parts[halt.part].member.shape}/></g>
  } else if walk.steps.last() is some(step) and not walk.is_finished() {
    <g class="latest"><Glow shape={walk.frame.parts[step.part].member.shape}/></g>
  }
}

// The last corner is repeated, so that a shape with only one still makes a dot.
view Glow(shape: Shape) {
  corners = paper.center_line(shape)

  <polyline class="glow" points={paper.svg_points(corners + [corners[corners.size - 1]])}/>
}
