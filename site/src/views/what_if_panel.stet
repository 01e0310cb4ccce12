// Takes walls out, and shows where their shares go.
import ../rules/comparison { Compared }
import ../rules/sketch { Member }
import ../rules/words
import ../state/desk
import ../state/display
import ../state/house
import ./follow_panel { Halted }

pub view WhatIfPanel() {
  live candidates = comparison.compare_all(house.sketch, house.today, house.planned)
    .filter(each => each.member.kind().is_carrier() or each.member.status != :existing)

  <div class="stack">
    <div class="stack" aria-live="polite">
      if house.sketch.has_changes() {
        <Consequences/>
      } else {
        <h2>"What if a wall weren’t there?"</h2>
        <p>
          "Pick a wall, a post or a girder, here or in the drawing, and see where its share goes."
        </p>
      }
    </div>
    <h3>"Walls, posts and girders, and what they carry today"</h3>
    if @candidates.is_empty() { <p class="muted">"There are none in the sketch yet."</p> }
    <ul class="figures" id="candidates">
      for each in @candidates key each.member.id {
        <Candidate member={each.member} load={each.today}/>
      }
    </ul>
  </div>
}

view Candidate(member: Member, load: Int?) {
  verb = match member.status {
    :existing => "Take out"
    :removed => "Put back"
    :proposed => "Erase"
  }

  <li>
    <span class="name" class.gone={member.status == :removed}>"{member.name} "</span>
    if load is some(pounds) {
      <span class="muted">{display.precision.pounds(pounds)}</span>
    }
    <button
      class="small"
      aria-label="{verb} {member.name}"
      on.click={
        if member.status == :proposed {
          house.erase(member.id)
        } else {
          desk.toggle_removed(member)
        }
      }
    >
      {verb}
    </button>
  </li>
}

view Consequences() {
  live shifts = comparison.shifts(house.sketch, house.today, house.planned)
  live difference = house.planned.frame.entered() - house.today.frame.entered()

  <h2 id="plan">{words.plan(house.sketch)}</h2>
  if house.planned.halt is some(halt) {
    <Halted walk={house.planned} halt={halt} precision={display.precision}/>
  } else if house.today.halt is some(halt) {
    <p>
      "Today’s walk halts at {house.today.frame.name_of(halt.part)}, so not everything can be compared."
    </p>
  }
  <ul class="figures" id="shifts">
    for shift in @shifts key shift.member.id { <Shift shift={shift}/> }
  </ul>
  <p class="muted" id="difference">
    if @difference != 0 {
      amount = display.precision.pounds(@difference.abs())
      "The house itself weighs {amount} {if @difference < 0 { "less" } else { "more" }}. "
    }
    if house.planned.halt is none {
      "A path down on paper doesn’t mean that the house can bear it."
    }
  </p>
  <div class="row">
    <button on.click={desk.replay_the_difference()}>"Replay from the change"</button>
    if house.sketch.has_removals() {
      <button on.click={desk.switch_to(:sketch)}>"Draw a replacement"</button>
    }
  </div>
}

view Shift(shift: Compared) {
  change = shift.change() else return
  planned = shift.planned else return
  precision = display.precision

  <li>
    <span class="name">"{shift.member.name} "</span>
    <span class="muted">"{precision.number(planned - change)} → {precision.pounds(planned)} "</span>
    <b class="change" class.more={change > 0}>{precision.signed(change)}</b>
  </li>
}
