// How weights, lengths and lists are written for people.

pub fn number(amount: Int) -> Text { amount.with_commas().replace("-", "−") }
pub fn pounds(amount: Int) -> Text { "{number(amount)} lb" }

pub fn feet(inches: Int) -> Text {
  amount = if inches % 12 == 0 { "{inches / 12}" } else { "{(F64(inches) / 12.0).round_to(2)}" }
  "{amount.replace("-", "−")} ft"
}

expect pounds(-1200) == "−1,200 lb"
expect [0, 3, -18, 144].map(feet) == ["0 ft", "0.25 ft", "−1.5 ft", "12 ft"]
