// Lists the sketch's members, or shows the one that's selected.
import ../rules/halts
import ../rules/sketch { Member }
import ../rules/words
import ../state/desk
import ../state/house
import ./inspector { Inspector }

pub view SketchPanel() {
  <div class="stack" tabindex="-1">
    if desk.selected is some(member) {
      <Inspector key={member.id} member={member}/>
    } else {
      <label>
        "Name of this sketch"
        <input maxlength="60" value={house.sketch.title} on.change={house.retitle(value)}/>
      </label>
      if house.sketch.members.is_empty() {
        <p class="empty">
          "Nothing is drawn yet. Try two footings, a wall on each and a roof across them."
        </p>
      } else {
        <p class="muted">"Pick a member to enter its weight."</p>
      }
      <ul id="members">
        for member in house.sketch.top_down() { <Entry member={member}/> }
      </ul>
    }
    if house.sketch.has_removals() {
      <small class="muted">
        "While something is taken out, what you draw is marked as new in the plan."
      </small>
    }
    if house.planned.halt is some(halt) {
      <p class="unsupported">
        <b>"{halts.explain(house.planned.frame, halt)} "</b>
        {halts.hint(house.planned.frame, halt)}
      </p>
    }
  </div>
}

view Entry(member: Member) {
  <li>
    <button class="plain" aria-label="Edit {member.name}" on.click={desk.select(member.id)}>
      <span class="name">"{member.name} "</span>
      if member.status != :existing { <span class="badge">"{member.status.label} "</span> }
      if member.kind() != :footing {
        if member.is_guess { <span class="badge warning">"Stand-in "</span> }
        <span class="muted">{words.pounds(member.pounds)}</span>
      }
    </button>
  </li>
}
