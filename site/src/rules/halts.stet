// Says why a walk has halted.
import ./frame { Frame }
import ./phrases
import ./walk { Halt }
import ./words

pub fn explain(frame: Frame, halt: Halt) -> Text {
  part = frame.parts[halt.part]
  name = part.member.name
  match halt.reason {
    :lacks(:nothing_under) => "Nothing in the sketch holds up {name}."
    :lacks(:one_support) =>
      "{name} rests only on {frame.name_of(part.supports[0].on)}, and needs a second support."
    :lacks(:bare_side(side)) => "{name} has nothing under its {side.name} side."
    :lacks(:lifts_off(lower)) => {
      var under: Text = frame.name_of(lower)
      if part.member.shape.lies_on(frame.parts[lower].member.shape) {
        under += ", which it lies on {phrases.location(part.places_on(lower))}"
      }

      "{name} has so much weight on an overhang that it would tip up off {under}."
    }
    :circle => "{name} holds up something that holds it up in turn, so neither can be worked first."
  }
}

// What to look for in the sketch, since a halt is often only a slip of the pencil.
pub fn hint(frame: Frame, halt: Halt) -> Text {
  usual = usual_hint(frame, halt)
  if hanging_beams(frame, halt) is some(first) { "{first} {usual}" } else { usual }
}

// The sketch can't tell a tie from a collar, so a rafter may seem to sit on a beam and yet halt.
fn hanging_beams(frame: Frame, halt: Halt) -> Text? {
  member = frame.parts[halt.part].member
  lacks_support = halt.reason is :lacks(:nothing_under | :one_support | :bare_side(_))
  if not lacks_support or member.kind() is not :rafter | :rafter_pair { return none }
  beams = frame.parts
    .filter(part => part.member.kind().is_level() and part.rests_on(halt.part))
    .map(part => part.member)
  if beams.is_empty() { return none }

  (name, hanging) = (member.name, words.names(beams))
  verb = if beams.size == 1 { "is" } else { "are" }
  seat = if beams.size == 1 { hanging } else { "one of them" }
  noun = if beams.all(it => it.kind() == :girder) { "girder" } else { "beam" }
  "{hanging} {verb} taken to hang from {name}, as a collar does. "
    + "If {name} really sits on {seat}, redraw {name} to end on that {noun}."
}

fn usual_hint(frame: Frame, halt: Halt) -> Str {
  kind = frame.parts[halt.part].member.kind()
  match halt.reason {
    :circle =>
      "That may be a truss, which is beyond the lever rule. Try drawing it as one rafter pair."
    :lacks(:lifts_off(_)) => "The walk can go on once something is drawn under the overhang."
    :lacks(:bare_side(_)) => "A rafter pair needs a support on each side of its peak. One right under the peak counts for neither."
    :lacks(_) if kind == :rafter => "Draw a support under each end. Two rafters that lean on each other are drawn as one rafter pair."
    :lacks(_) if kind.is_span() => "The walk can go on once two posts or walls reach it."
    :lacks(_) => "It has to stand on a beam, a wall or a footing. Bare ground doesn’t count."
  }
}
