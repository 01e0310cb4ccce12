import widgets/tooltips
import ./views/controls { Ledger, Transport }
import ./views/follow_panel { FollowPanel }
import ./views/stage { Stage }

view Page() {
  <div class="page">
    <header>
      <hgroup>
        <h1>"Following the Roof’s Weight"</h1>
        <p>
          "See where a house’s weight goes. Only an engineer can say whether anything can bear it."
        </p>
      </hgroup>
    </header>
    <main>
      <div class="workbench">
        <section class="board" aria-label="Drawing">
          <Stage/>
          <footer><Transport/><Ledger/></footer>
        </section>
        <aside class="panel"><div class="panel-body"><FollowPanel/></div></aside>
      </div>
    </main>
    <tooltips.Tooltips/>
  </div>
}
