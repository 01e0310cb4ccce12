// Puts into words where one member rests on another, for the steps, the fields and the questions.
import ./bearings { Bearing, Run }
import ./frame { Frame }
import ./precision { Precision }
import ./rivals
import ./sketch { Member }
import ./walk { Walk }
import ./words { feet }

pub fn run_location(run: Run) -> Text {
  if run.from == run.to { return "at {feet(run.from)}" }
  "from {words.in_feet(run.from)} to {feet(run.to)}"
}

// A stretch has several runs if another girder is given the weight in the middle of it.
pub fn location(places: [Int]) -> Text { words.series(bearings.runs_of(places).map(run_location)) }

expect location([-6, 0, 6, 18, 36, 42]) == "from −0.5 to 0.5 ft, at 1.5 ft and from 3 to 3.5 ft"

// The name of either member of a bearing, followed by a stretch's ends.
pub fn with_ends(name: Str, bearing: Bearing) -> Text {
  if bearing.is_stretch() { "{name} {location(bearing.places)}" } else { name }
}

// A phrase, followed by its total in parentheses if that's known.
pub fn with_total(phrase: Str, total: Int?, precision: Precision) -> Text {
  if total is some(pounds) { "{phrase} ({precision.pounds(pounds)})" } else { phrase }
}

// Where a beam lies on a girder, as in "from 6 to 18 ft (4,800 lb)".
pub fn stretch(walk: Walk, beam: Size, girder: Size, precision: Precision) -> Text {
  total = bearings.handed_down(walk, beam, it => it.on == girder)
  with_total(location(walk.frame.parts[beam].places_on(girder)), total, precision)
}

// Each member that rests on this one.
pub fn names_above(walk: Walk, lower: Size, precision: Precision) -> List<Text> {
  var found = List<Text>()
  for upper, part in walk.frame.parts {
    support = part.supports.first_where(it => it.on == lower) else continue
    along = if support.joint == :lying { " {stretch(walk, upper, lower, precision)}" } else { "" }
    found.push("{part.member.name}{along}")
  }

  found
}

// Each member that this one could hold up, but whose weight there is given to another.
pub fn names_passing_over(frame: Frame, lower: Member) -> List<Text> {
  frame.parts.filter_map(part => {
    given_away = part.supports.filter(it => rivals.is_rival(frame, lower, part.member.shape, it))
    first = try given_away.first()
    along = if first.joint == :lying { " {location(given_away.map(it => it.x))}" } else { "" }
    "{part.member.name}{along}"
  })
}

// Each member that this one rests on, with the place or the stretch.
pub fn names_below(walk: Walk, upper: Size, precision: Precision) -> List<Text> {
  bearings.gather(walk.frame.parts[upper].supports).map(it => {
    place = if it.is_stretch() {
      stretch(walk, upper, it.on, precision)
    } else {
      location(it.places)
    }

    "{walk.frame.name_of(it.on)} {place}"
  })
}
