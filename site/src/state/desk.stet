// What the person is doing with the house, which decides what pressing a member means.
import ../rules/comparison
import ../rules/sketch { Id, Member }
import ./house
import ./playback

pub table Mode | label: Str {
  sketch       | "Sketch"
  follow       | "Follow"
  what_if      | "What if…"
}

pub var mode = Mode.follow
var selected_id: Id? = none

pub live selected = if @mode == :sketch and @selected_id is some(id) {
  house.sketch.find(id)
} else {
  none
}

pub fn switch_to(next: Mode) { @mode = next }
pub fn select(id: Id?) { @selected_id = id }

pub fn erase_selected() {
  house.erase(@selected?.id else return)
  select(none)
}

// Returns none for a member that can't be pressed now.
pub fn press_label(member: Member) -> Text? {
  match (@mode, member.status) {
    (:sketch, _) => "Select {member.name}"
    (:follow, :existing | :proposed) if member.kind() != :footing => "Go to {member.name}"
    (:what_if, :existing) if member.kind().is_carrier() => "Take {member.name} out of the drawing"
    (:what_if, :removed) => "Put {member.name} back in the drawing"
    else => none
  }
}

pub fn press(member: Member) {
  if press_label(member) is none { return }
  match @mode {
    :sketch => select(member.id)
    :follow => go_to_step_of(member)
    :what_if => toggle_removed(member)
  }
}

fn go_to_step_of(member: Member) {
  part = house.planned.frame.position_of(member.id) else return
  match house.planned.tallies[part].stage {
    :worked(turn) => playback.go_to(turn + 1)
    else => playback.go_to_end()
  }
}

// The walk goes to its end, so that the effect can be seen at once.
pub fn toggle_removed(member: Member) {
  house.update(Member {
    ..member,
    status: if member.status == :removed { :existing } else { :removed },
  })

  playback.go_to_end()
}

pub fn replay_the_difference() {
  playback.go_to(comparison.steps_in_common(house.today, house.planned))
  playback.play()
  switch_to(:follow)
}
