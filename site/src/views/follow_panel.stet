// Tells the story of the step that the walk is on.
import ../rules/bearings
import ../rules/halts
import ../rules/phrases
import ../rules/precision { Precision }
import ../rules/walk { Halt, Step, Walk }
import ../rules/words
import ../rules/workings
import ../state/desk
import ../state/files
import ../state/playback
import ./seesaw { SplitWorking, StretchWorking }

pub view FollowPanel() {
  walk = playback.current

  <div class="stack" aria-live="polite">
    if walk.halt is some(halt) {
      <Halted walk={walk} halt={halt} precision={:exact}/>
    } else if walk.steps.last() is some(step) {
      <Worked walk={walk} step={step}/>
      if walk.is_finished() { <Arrived walk={walk}/> }
    } else if walk.is_finished() {
      <p class="empty">"There’s no weight to follow yet. Draw a roof and what holds it up."</p>
    } else {
      <Welcome/>
    }
  </div>
}

view Welcome() {
  <h2>"Every pound has to reach the ground."</h2>
  <p>
    "Each step takes one member whose loads are all known, and divides them between its supports "
    "by the " <b>"lever rule"</b> ": as when two people carry a ladder with a bucket on it, "
    "whoever is nearer the bucket takes more."
  </p>
  <p><button on.click={playback.play()}>"Watch the weight come down"</button></p>
  <h3>"Reading the drawing"</h3>
  <dl class="key">
    <dt class="muted">"600 lb"</dt><dd>"The weight entered for a member"</dd>
    <dt><span class="pile">"2,700"</span></dt><dd>"Weight handed down, and waiting its turn"</dd>
    <dt class="carried">"3,300 lb"</dt><dd>"All that a member passes down, once it’s worked"</dd>
    <dt><span class="band"></span></dt><dd>"The path it took. Wider is heavier"</dd>
    <dt class="settled">"9,000 lb"</dt><dd>"Weight that has reached a footing"</dd>
  </dl>
  if files.is_example {
    <h3>"Make it your house"</h3>
    <p>"This one is an example, and its weights are made up."</p>
    <div class="row">
      <button on.click={desk.switch_to(:sketch)}>"Change this sketch"</button>
      <button on.click={files.start_blank()}>"Start a blank sheet"</button>
    </div>
  }
}

view Worked(walk: Walk, step: Step) {
  part = walk.frame.parts[step.part]
  tally = walk.tallies[step.part]

  <hgroup>
    <p id="step-count">
      "Step {walk.steps.size} of {walk.tallies.count(it => it.stage != :footing)}"
    </p>
    <h2>{part.member.name}</h2>
  </hgroup>
  <p id="step-total">
    if tally.received.is_empty() {
      "Nothing rests on it, so it has only its own "
    } else {
      "Its own {words.pounds(tally.own)} and {words.pounds(tally.total() - tally.own)} from above make "
    }
    <b class="carried">{words.pounds(tally.total())}</b>" to pass down."
  </p>
  <ul class="figures" id="step-shares">
    for i, share in bearings.shares(walk.frame, step) key i {
      <li>
        <span>"To {phrases.with_ends(walk.frame.name_of(share.bearing.on), share.bearing)} "</span>
        <b class="pile">{words.pounds(share.pounds)}</b>
      </li>
    }
  </ul>
  if not step.division.splits.is_empty() {
    <h3>"The lever rule, load by load"</h3>
    <ul class="workings">
      for i, working in workings.of(walk.frame, step) key i {
        if working.is_stretch {
          <StretchWorking frame={walk.frame} step={step} working={working}/>
        } else {
          <SplitWorking
            frame={walk.frame}
            shape={part.member.shape}
            supports={step.division.supports}
            split={working.splits[0]}
          />
        }
      }
    </ul>
  }
}

view Arrived(walk: Walk) {
  <h3>"All {words.pounds(walk.at_footings())} has reached the footings"</h3>
  <ul class="figures" id="arrivals">
    for i, tally in walk.tallies key i {
      if tally.stage != :footing { continue }
      <li>
        <span>"{walk.frame.name_of(i)} "</span><b class="settled">{words.pounds(tally.total())}</b>
      </li>
    }
  </ul>
  <p>"That shows where the weight goes. It doesn’t show that anything on the way can bear it."</p>
  <div class="row">
    <button on.click={desk.switch_to(:what_if)}>"Try taking out a wall"</button>
    <a class="button" href="#report">"See what to ask"</a>
  </div>
}

pub view Halted(walk: Walk, halt: Halt, precision: Precision) {
  <div class="halt stack">
    <h2>"The walk halts at {walk.frame.name_of(halt.part)}"</h2>
    <p>
      "{halts.explain(walk.frame, halt)} "
      <b>
        "Its {precision.pounds(walk.tallies[halt.part].total())} can’t be followed any further."
      </b>
    </p>
    <p class="muted">{halts.hint(walk.frame, halt)}</p>
  </div>
}
