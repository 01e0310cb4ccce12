// When an entry in a field ends, and is kept. It ends at the first of these:
// - Enter is pressed.
// - The field loses the focus.
// - A mouse presses anywhere else.
// - A finger or a pen touches the drawing.
// A field's on.change hears of the first three by itself, as long as the value has changed. This
// file adds the last for every field, and for the weight, an entry that leaves the value as it was.
import browser
import ../rules/sketch { Pounds }

// A finger's press doesn't end an entry, as a mouse's does, and it may take the field away. So the
// field loses the focus as the finger arrives, which is just before that.
pub fn end_before_a_touch(event: PointerEvent) {
  if (event.touch or event.pen) and document.active_element is some(field) { field.blur() }
}

// Typing the stand-in's own figure enters it too, but passing through the field doesn't.
pub view WeightField(pounds: Pounds, on.enter: Pounds) {
  var typed: Text? = none

  fn end_if_unchanged() {
    if @typed.take() == "{pounds}" { on.enter(pounds) }
  }

  task watch_the_entry {
    // With an on.input on the field, a mouse's press elsewhere would no longer run on.change first.
    document.on_input(typing => if weight_field_of(typing) is some(field) { @typed = field.value })

    // A mouse's press on the drawing can take the field away before it has lost the focus.
    document.on_pointerdown(press => {
      if press.pointer_type == "mouse" and weight_field_of(press) is none { end_if_unchanged() }
    }, capture: true)
  }

  <label>
    "Weight in pounds"
    <input
      id="weight"
      inputmode="numeric"
      value={pounds}
      on.change={on.enter(value)}
      on.keydown.enter={end_if_unchanged()}
      on.blur={end_if_unchanged()}
    />
  </label>
}

// The weight's field, if that's where an event happened.
fn weight_field_of(event: Event) -> HTMLInputElement? {
  field = try event.target?.as<HTMLInputElement>()
  if field.id == "weight" { field } else { none }
}
