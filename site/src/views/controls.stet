// The buttons that move the walk, and the running account of where the weight is.
import icons { Icon }
import ../rules/account { Account }
import ../state/display
import ../state/house
import ../state/playback

pub view Transport() {
  live moves = playback.current.moves()
  live is_over = playback.current.is_over()

  <div class="transport" role="group" aria-label="The walk">
    <button
      class="icon ghost"
      aria-label="Rewind to the start"
      data-tip="Rewind to the start"
      disabled={@moves == 0}
      on.click={playback.go_to(0)}
    >
      <Icon name={icons.skip_back}/>
    </button>
    <button disabled={@moves == 0} on.click={playback.step_by(-1)}>"Back"</button>
    <button class="primary" disabled={@is_over} on.click={playback.step_by(1)}>"Next step"</button>
    <PlayButton/>
    <button
      class="icon ghost"
      aria-label="Skip to the end"
      data-tip="Skip to the end"
      disabled={@is_over}
      on.click={playback.go_to_end()}
    >
      <Icon name={icons.skip_forward}/>
    </button>
    <input
      type="range"
      aria-label="Step"
      min="0"
      max={house.planned.moves()}
      value={@moves}
      on.input={playback.go_to(value)}
    />
  </div>
}

view PlayButton() {
  label = if playback.is_playing { "Pause" } else { "Play" }

  <button
    class="icon ghost"
    aria-label={label}
    data-tip={label}
    disabled={house.planned.moves() == 0}
    on.click={if playback.is_playing { playback.pause() } else { playback.play() }}
  >
    <Icon name={if playback.is_playing { icons.pause } else { icons.play }}/>
  </button>
}

pub view Ledger() {
  walk = playback.current
  account = Account(walk, display.precision)

  <div class="ledger" role="group" aria-label="Where the weight is">
    <div class="sum">
      <p class="settled"><b>{account.at_footings}</b><small>"at the footings"</small></p>
      "+"
      <p class="traveling"><b>{account.traveling}</b><small>"still traveling"</small></p>
      {account.sign}
      <p><b>{account.entered}</b><small>"entered"</small></p>
    </div>
    <div class="bar">
      <span class="settled" style.flex-grow={walk.at_footings()}></span>
      <span class="traveling" style.flex-grow={walk.traveling()}></span>
    </div>
  </div>
}
