import extra/zoomable { Zoom, Zoomable }
import widgets/dialog
import widgets/tabs
import widgets/toasts
import widgets/tooltips
import ./state/desk { Mode }
import ./state/house
import ./state/keys
import ./state/pinch
import ./views/controls { Ledger, Transport }
import ./views/follow_panel { FollowPanel }
import ./views/report { Report }
import ./views/sketch_panel { SketchPanel }
import ./views/stage { Stage }
import ./views/toolbar { Toolbar }
import ./views/tools { Tools }
import ./views/what_if_panel { WhatIfPanel }

view Page() {
  var zoom = Zoom.new()

  <div class="page" on.keydown={keys.press(event)}>
    <header>
      <hgroup>
        <h1>"Following the Roof’s Weight"</h1>
        <p>
          "See where a house’s weight goes. Only an engineer can say whether anything can bear it."
        </p>
      </hgroup>
      <Toolbar/>
    </header>
    <main>
      if house.is_unreadable {
        <p class="alert warning" role="alert">
          "Your saved sketch couldn’t be read, so this is the example."
        </p>
      }
      <div class="workbench">
        <section class="board" aria-label="Drawing">
          if desk.mode == :sketch { <Tools/> }
          <div class="window">
            <Zoomable label="Drawing" fills={true} most={pinch.most_zoom} zoom={edit @zoom}>
              <Stage zoom={edit @zoom}/>
            </Zoomable>
          </div>
          <footer><Transport/><Ledger/></footer>
        </section>
        <SidePanel/>
      </div>
      if not house.sketch.members.is_empty() { <Report/> }
    </main>
    <dialog.ConfirmDialog/>
    <toasts.ToastList/>
    <tooltips.Tooltips/>
  </div>
}

view SidePanel() {
  <aside class="panel">
    <tabs.Tabs
      id="modes"
      class="modes"
      aria-label="What to do"
      items={Mode.all}
      selected={desk.mode}
      on.select={desk.switch_to(value)}
    >
      view label(mode) { {mode.label} }
    </tabs.Tabs>
    <tabs.Panel id="modes" class="panel-body" key={desk.mode.name}>
      match desk.mode {
        :sketch => <SketchPanel/>
        :follow => <FollowPanel/>
        :what_if => <WhatIfPanel/>
      }
    </tabs.Panel>
  </aside>
}
