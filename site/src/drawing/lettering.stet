// The type that labels are set in, and how wide it runs, in the drawing's inches. The style sheet
// gets its sizes from here, through views/captions.stet.
import ./readings { Wording }

pub table Font | usual_size: Int | phone_size: Int {
  name         | 9               | 10
  reading      | 9               | 11
  change       | 8               | 8
}

pub const line_height = 11

// What a name is likely to need, at half an em a letter. This is for choosing a label's place,
// where the cautious widths below would rule out places that it fits.
pub fn usual_width(name: Str) -> Int { name.char_count() * Font.name.usual_size.ceil_div(2) }

// The most that a text could need on any screen. This is for keeping a label inside the view.
pub fn most_width(text: Str, font: Font) -> Int {
  var tenths = 0
  for letter in text.chars { tenths += tenths_of_an_em(letter) }
  (tenths * max(font.usual_size, font.phone_size)).ceil_div(10)
}

pub fn most_width_of_reading(wording: Wording) -> Int {
  most_width(wording.load + (wording.warning else ""), :reading)
    + most_width(wording.change else "", :change)
}

// The typeface is the device's own, so these are on the wide side.
fn tenths_of_an_em(letter: Char) -> Int {
  match letter {
    ' ' | ',' | '.' | 'f' | 'i' | 'j' | 'l' | 'r' | 't' => 4
    'm' | 'w' | 'M' | 'W' | '%' | '@' => 10
    'a'..='z' => 6
    '0'..='9' => 7
    '!'..='~' => 8
    else => 13
  }
}
