// The drawing that people work on.
import ../drawing/labels
import ../drawing/paper
import ../rules/shape { Shape }
import ../rules/sketch { Member }
import ../state/desk
import ../state/house
import ../state/playback
import ./diagram { Figure, Sheet }
import ./loads { Loads }

pub view Stage() {
  live bounds = paper.bounds_for(house.sketch.members)
  live captions = labels.place(house.sketch.members)

  <Sheet id="stage" class="stage" bounds={@bounds} role="group" aria-label="Cross section">
    <Spotlight/>
    if desk.selected is some(member) { <g class="selected"><Glow shape={member.shape}/></g> }
    for member in paper.back_to_front(house.sketch.members) { <Piece member={member}/> }
    <Loads
      walk={playback.current}
      today={house.today}
      heaviest={house.heaviest}
      labels={@captions}
    />
  </Sheet>
}

view Piece(member: Member) {
  label = desk.press_label(member)

  <g
    class="piece"
    role="button"
    aria-label={label}
    aria-hidden={label is none}
    tabindex={label.map(_ => 0)}
    on.click={desk.press(member)}
    on.keydown.enter={desk.press(member)}
    on.keydown.space.prevent={desk.press(member)}
  >
    <Figure shape={member.shape} status={member.status}/>
  </g>
}

// Lights up the member that the walk has just worked, or has halted at.
view Spotlight() {
  walk = playback.current

  if walk.halt is some(halt) {
    <g class="halted"><Glow shape={walk.frame.parts[halt.part].member.shape}/></g>
  } else if walk.steps.last() is some(step) and not walk.is_finished() {
    <g class="latest"><Glow shape={walk.frame.parts[step.part].member.shape}/></g>
  }
}

// The last corner is repeated, so that a shape with only one still makes a dot.
view Glow(shape: Shape) {
  <polyline class="glow" points={paper.svg_points(shape.corners + [shape.last()])}/>
}
