// The buttons at the top of the page, which act on the whole sketch or on how it reads.
import icons { Icon }
import uploads
import widgets/menus
import widgets/shortcuts
import ../rules/examples
import ../state/display
import ../state/files
import ../state/house
import ../state/keys

pub view Toolbar() {
  <div class="row" style.gap="0.15rem">
    <button
      class="icon ghost"
      aria-label="Undo"
      data-tip="Undo"
      disabled={not house.can_undo}
      on.click={house.undo()}
    >
      <Icon name={icons.undo_2}/>
    </button>
    <button
      class="icon ghost"
      aria-label="Redo"
      data-tip="Redo"
      disabled={not house.can_redo}
      on.click={house.redo()}
    >
      <Icon name={icons.redo_2}/>
    </button>
    <menus.Popover
      class="icon ghost wide-only"
      aria-label="Keyboard shortcuts"
      popup_label="Shortcuts"
    >
      view label() { <Icon name={icons.keyboard}/> }
      <shortcuts.Sheet commands={keys.commands}/>
    </menus.Popover>
    <menus.Menu class="ghost">
      view label() { "New" }
      <menus.MenuItem on.click={files.start_blank()}>"A blank sheet"</menus.MenuItem>
      <menus.MenuItem on.click={files.start_from(examples.farmhouse())}>
        "The example farmhouse"
      </menus.MenuItem>
      <menus.MenuItem on.click={files.start_from(examples.barn())}>
        "The example barn"
      </menus.MenuItem>
    </menus.Menu>
    <uploads.FileButton
      class="ghost"
      accept=".json"
      multiple={false}
      on.files={for file in value { files.open(file) }}
    >
      "Open"
    </uploads.FileButton>
    <button class="ghost" data-tip="Save the sketch to a file" on.click={files.download()}>
      "Save"
    </button>
    if not house.to_ask.is_empty() {
      <a class="button" href="#report">"{house.to_ask.size} questions"</a>
    }
    <label class="rounding">
      <input
        type="checkbox"
        role="switch"
        checked={display.precision == :rounded}
        on.change={display.set_rounded(checked)}
      />
      "Round figures"
    </label>
  </div>
}
