// The fields of the selected member.
import widgets/toasts
import ../rules/measures { Measure }
import ../rules/phrases
import ../rules/rivals
import ../rules/shape { Kind }
import ../rules/sketch { Member, Pounds, Status }
import ../rules/words
import ../state/desk
import ../state/house
import ./entry { WeightField }

pub view Inspector(member: Member) {
  fn rename(name: Str) {
    if not name.is_blank() { house.update(Member { ..member, name: name.trim() }) }
  }

  <div class="stack">
    <div class="pair">
      <label>"Name" <input maxlength="30" value={member.name} on.change={rename(value)}/></label>
      <label>
        "In the plan"
        <select value={member.status} on.change={house.update(Member { ..member, status: value })}>
          for status in Status.all { <option value={status.name}>{status.label}</option> }
        </select>
      </label>
    </div>
    if member.kind() != :footing { <Weight member={member}/> }
    <h3>"Where it is, in feet"</h3>
    <Position member={member}/>
    <Neighbors member={member}/>
    <div class="row">
      <button on.click={desk.select(none)}>"Done"</button>
      if member.kind().is_level() {
        other: Kind = if member.kind() == :beam { :girder } else { :beam }
        <button on.click={house.update(member.remade_as(other))}>"Make it a {other.name}"</button>
      }
      <button class="ghost danger end" on.click={desk.erase_selected()}>"Erase"</button>
    </div>
  </div>
}

view Weight(member: Member) {
  fn enter(pounds: Pounds) { house.update(Member { ..member, pounds, is_guess: false }) }

  <WeightField pounds={member.pounds} on.enter={enter(value)}/>
  <small class="muted">
    "Count what’s spread along it, such as roofing, snow or furniture, but not other members. "
    <b class="flag warning">
      if member.is_guess { "This is only a stand-in. Enter your estimate." }
    </b>
  </small>
  if member.kind().is_span() or member.kind() == :wall {
    <Estimator member={member} on.estimate={enter(value)}/>
  }
}

// The same slice of the house applies to every member, so this is kept from one to the next.
var depth: F64? = none

view Estimator(member: Member, on.estimate: Pounds) {
  var per_square_foot: F64? = none
  live pounds = if @per_square_foot is some(rate) and @depth is some(feet) {
    measures.estimate(member.shape, rate, feet)
  } else {
    none
  }

  <details>
    <summary>"Work it out from its area"</summary>
    <div class="stack">
      <small class="muted">
        "It’s {measures.length_in_feet(member.shape)} ft long. The depth is how much of the house, "
        "front to back, this cross section stands for."
      </small>
      <div class="fields">
        <label>"Lb per sq ft" <input inputmode="decimal" value={edit @per_square_foot}/></label>
        <label>"Depth in feet" <input inputmode="decimal" value={edit @depth}/></label>
        <button disabled={@pounds is none} on.click={on.estimate(@pounds else return)}>
          "Use {@pounds.map(it => words.pounds(it)) else "it"}"
        </button>
      </div>
    </div>
  </details>
}

view Position(member: Member) {
  fn enter(measure: Measure, feet: F64) {
    if measure.set_in(member.shape, feet) is some(shape) {
      house.update(member.reshaped(shape))
    } else {
      toasts.show("{member.name} can’t be drawn that way, so it’s as it was.", kind: :warning)
    }
  }

  <div class="fields" class.by-twos={member.kind() == :rafter}>
    for measure in measures.for_kind(member.kind()) {
      <label>
        {measure.label}
        <input
          type="number"
          step="0.5"
          value={measure.feet_in(member.shape)}
          on.change={enter(measure, value)}
        />
      </label>
    }
  </div>
}

// Says how the page has read the drawing, so that a member which falls short is noticed.
view Neighbors(member: Member) {
  frame = house.planned.frame
  position = frame.position_of(member.id) else return
  above = phrases.names_above(house.planned, position, :exact)
  passing_over = phrases.names_passing_over(frame, member)
  below = phrases.names_below(house.planned, position, :exact)
  alongside = rivals.beams_along(frame, position)
    .map(((other, run)) => "{frame.name_of(other)} {phrases.run_location(run)}")

  <p id="neighbors">
    if passing_over.is_empty() {
      "As drawn, it holds up {if above.is_empty() { "nothing" } else { words.series(above) }}."
    } else {
      "As drawn, it "
      if not above.is_empty() { "holds up {words.series(above)}, and " }
      rival = if member.kind() == :girder { "girder" } else { "wall or post" }
      "could hold up {words.series(passing_over)}, but another {rival} in the same place is "
      "given that weight."
    }
    if member.kind() != :footing {
      " It rests on {if below.is_empty() { "nothing" } else { words.series(below) }}."
    }
  </p>
  if not alongside.is_empty() {
    <p id="alongside">
      "It shares a stretch with {words.series(alongside)}, and neither beam holds up the other. "
      <b>"If one carries the other, make the lower one a girder."</b>
    </p>
  }
}
