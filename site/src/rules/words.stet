// How weights, lengths and lists are written for people.
import ./sketch { Member, Sketch }

pub fn number(amount: Int) -> Text { amount.with_commas().replace("-", "−") }
pub fn pounds(amount: Int) -> Text { "{number(amount)} lb" }

pub fn signed(amount: Int) -> Text {
  if amount > 0 { "+{number(amount)}" } else { number(amount) }
}

pub fn feet(inches: Int) -> Text { "{in_feet(inches)} ft" }

pub fn in_feet(inches: Int) -> Text {
  amount = if inches % 12 == 0 { "{inches / 12}" } else { "{(F64(inches) / 12.0).round_to(2)}" }
  amount.replace("-", "−")
}

pub fn series(items: [Text]) -> Text {
  if items.size < 2 { return items.join("") }
  "{items[..items.size - 1].join(", ")} and {items[items.size - 1]}"
}

pub fn names(members: [Member]) -> Text { series(members.map(member => member.name)) }

// A heading for the changes that are being tried.
pub fn plan(sketch: Sketch) -> Text {
  removed = sketch.members.filter(member => member.status == :removed)
  proposed = sketch.members.filter(member => member.status == :proposed)
  match (removed.is_empty(), proposed.is_empty()) {
    (true, true) => "As it stands today"
    (false, true) => "Without {names(removed)}"
    (true, false) => "With {names(proposed)} added"
    (false, false) => "Without {names(removed)}, and with {names(proposed)} added"
  }
}

pub fn heading(sketch: Sketch) -> Text {
  if sketch.title.is_blank() { plan(sketch) } else { "{sketch.title} · {plan(sketch)}" }
}

expect series(["a"]) == "a" and series(["a", "b", "c"]) == "a, b and c"
expect pounds(-1200) == "−1,200 lb"
expect [0, 3, -18, 144].map(feet) == ["0 ft", "0.25 ft", "−1.5 ft", "12 ft"]
