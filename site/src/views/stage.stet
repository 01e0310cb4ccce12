// The drawing that people work on.
import ../drawing/labels
import ../drawing/paper
import ../rules/words
import ../state/house
import ./diagram { Caption, Figure, Sheet }

pub view Stage() {
  live bounds = paper.bounds_for(house.sketch.members)
  live captions = labels.place(house.sketch.members)

  <Sheet id="stage" bounds={@bounds} role="group" aria-label="Cross section">
    for member in paper.back_to_front(house.sketch.members) { <Figure shape={member.shape}/> }
    for label in @captions key label.member.id {
      <Caption label={label}>{words.pounds(label.member.pounds)}</Caption>
    }
  </Sheet>
}
