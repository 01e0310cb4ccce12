// The drawing that people work on.
import ../drawing/labels
import ../drawing/paper
import ../rules/shape { Shape }
import ../state/house
import ../state/playback
import ./diagram { Figure, Sheet }
import ./loads { Loads }

pub view Stage() {
  live bounds = paper.bounds_for(house.sketch.members)
  live captions = labels.place(house.sketch.members)

  <Sheet id="stage" class="stage" bounds={@bounds} role="group" aria-label="Cross section">
    <Spotlight/>
    for member in paper.back_to_front(house.sketch.members) { <Figure shape={member.shape}/> }
    <Loads walk={playback.current} heaviest={house.heaviest} labels={@captions}/>
  </Sheet>
}

// Lights up the member that the walk has just worked, or has halted at.
view Spotlight() {
  walk = playback.current

  if walk.halt is some(halt) {
    <g class="halted"><Glow shape={walk.frame.parts[halt.part].member.shape}/></g>
  } else if walk.steps.last() is some(step) and not walk.is_finished() {
    <g class="latest"><Glow shape={walk.frame.parts[step.part].member.shape}/></g>
  }
}

// The last corner is repeated, so that a shape with only one still makes a dot.
view Glow(shape: Shape) {
  <polyline class="glow" points={paper.svg_points(shape.corners + [shape.last()])}/>
}
