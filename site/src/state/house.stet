// The sketch that's being worked on, with its history and its walks.
import storage
import extra/undo { History }
import ../rules/examples
import ../rules/frame { Frame }
import ../rules/questions
import ../rules/shape { Shape }
import ../rules/sketch { Id, Member, Sketch }
import ../rules/walk { follow_to_end }
import ./display

var history = History<Sketch>.new(max_steps: 200)

// Undoing past another tab's change would erase that tab's work.
live saved = storage.slot("sketch", examples.farmhouse(), on.outside_change: @history.clear())

// A member that's being dragged is walked where it is now, but isn't saved until it's let go.
data Drag { id: Id, shape: Shape }

var previewed: Drag? = none

pub live kept = @saved.value

pub live sketch = if @previewed is some(drag) {
  @kept.with_shape(drag.id, drag.shape)
} else {
  @kept
}

pub live is_unreadable = @saved.is_unreadable
pub live can_undo = @history.can_undo()
pub live can_redo = @history.can_redo()

// The whole walk through the house as it stands, and with any changes that are being tried.
pub live today = follow_to_end(Frame(@sketch, :today))
pub live planned = follow_to_end(Frame(@sketch, :planned))

pub live to_ask = questions.to_ask(@sketch, @today, @planned, display.precision)

fn change(make_change: fn(edit Sketch)) {
  var next = copy @saved.value
  @history.change(edit next, make_change)
  @saved.set(next)
}

pub fn replace_with(next: Sketch) { change(it => it = next) }
pub fn update(member: Member) { change(it => it.update(member)) }
pub fn retitle(title: Str) { change(it => it.title = title.trim()) }
pub fn erase(id: Id) { change(it => it.erase(id)) }

pub fn add(shape: Shape) -> Id? {
  var id: Id? = none
  change(it => id = it.add(shape))
  id
}

pub fn preview(moved: (Id, Shape)?) { @previewed = moved.map(((id, shape)) => Drag { id, shape }) }

pub fn keep_preview() {
  drag = @previewed.take() else return
  change(it => it = it.with_shape(drag.id, drag.shape))
}

pub fn undo() {
  var next = copy @saved.value
  if @history.undo(edit next) { @saved.set(next) }
}

pub fn redo() {
  var next = copy @saved.value
  if @history.redo(edit next) { @saved.set(next) }
}
