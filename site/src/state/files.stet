// Starting another sketch, and keeping one in a file.
import browser
import json
import widgets/dialog
import widgets/toasts
import ../rules/examples
import ../rules/sketch { Sketch }
import ./desk
import ./house
import ./pencil
import ./playback

pub live is_example = house.kept == examples.farmhouse() or house.kept == examples.barn()

pub fn download() {
  name = if house.sketch.title.is_blank() { "house" } else { house.sketch.title }
  Files.download(File([json.encode(house.sketch)], "{name}.json"))
}

pub action open(file: File) {
  queue if running

  text = await Files.read_text(file) else ""
  if json.try_decode<Sketch>(text) is some(opened) {
    start_from(opened)
  } else {
    toasts.show("That file isn’t a sketch from this page, so nothing has changed.", kind: :error)
  }
}

pub fn start_blank() { start_from(Sketch("Our house")) }

pub action start_from(next: Sketch) {
  skip if running

  if not @is_example and not house.sketch.members.is_empty() {
    detail = "This browser keeps one sketch at a time. To keep this one, save it to a file first."
    if not await dialog.confirm("Replace your sketch?", detail: detail, accept: "Replace") {
      return
    }
  }

  pencil.pick(none)
  house.replace_with(next)
  playback.go_to(0)
  desk.select(none)
  desk.switch_to(if next.members.is_empty() { :sketch } else { :follow })
}
