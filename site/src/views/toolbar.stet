// The buttons at the top of the page, which act on the whole sketch.
import icons { Icon }
import ../state/house

pub view Toolbar() {
  <div class="row">
    <button
      class="icon ghost"
      aria-label="Undo"
      data-tip="Undo"
      disabled={not house.can_undo}
      on.click={house.undo()}
    >
      <Icon name={icons.undo_2}/>
    </button>
    <button
      class="icon ghost"
      aria-label="Redo"
      data-tip="Redo"
      disabled={not house.can_redo}
      on.click={house.redo()}
    >
      <Icon name={icons.redo_2}/>
    </button>
    if not house.to_ask.is_empty() {
      <a class="button" href="#report">"{house.to_ask.size} questions to ask"</a>
    }
  </div>
}
