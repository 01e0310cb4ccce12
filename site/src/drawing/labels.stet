// Finds a clear place for each member's label. It goes by the sketch alone, so that labels stay put
// during a walk.
import ../rules/shape { Bounds, Point, Shape }
import ../rules/sketch { Member }
import ./lettering { line_height, usual_width }
import ./paper

// However short its name, a label is given this much room for its load.
const least_width = 72
const narrow_width = 44

pub type Anchor = start | middle | end

// `at` is halfway up the label. A narrow one has a line for each word of a long name, and one for
// whatever follows the load.
pub data Label { member: Member, at: Point, anchor: Anchor, is_narrow: Bool = false }

pub fn Label.name_lines(self) -> List<Text> {
  if not @is_narrow or usual_width(@member.name) <= narrow_width { return [@member.name] }

  @member.name.words().list().map(word => "{word}")
}

pub fn Label.half_height(self) -> Int {
  line_height * (if @is_narrow { @name_lines().size + 2 } else { 2 }) / 2
}

pub fn place(members: [Member]) -> List<Label> {
  var taken = members.flat_map(member => covered_by(member.shape))
  var labels = List<Label>()

  // Those with the fewest places to choose from go first.
  for member in members.sorted_by(it => (it.status == :removed, choices_for(it).size)) {
    choices = choices_for(member)
    var best = choices.min_by(label => crowding(label.area(), taken)) else continue
    if not is_clear(best.area(), taken) {
      best = narrow_choices_for(member).first_where(it => is_clear(it.area(), taken)) else best
    }

    taken.push(best.area())
    labels.push(best)
  }

  labels
}

// The places for a member's label, with the best first.
fn choices_for(member: Member) -> List<Label> {
  shape = member.shape
  (x, y) = (shape.left(), shape.bottom())
  places: List<(Int, Int, Anchor)> = match shape.kind {
    :footing => [(x, y - 22, :middle), (x, y - 44, :middle)]
    :heavy_thing => [(x, y + 34, :middle), (x + 14, y + 16, :start), (x - 14, y + 16, :end)]
    :post | :wall =>
      [4, 3, 5, 2, 6].flat_map(eighths => beside(x, y + shape.extent() * eighths / 8))
    :girder => [-25, 20, 42].flat_map(up => {
      [4, 3, 5, 2, 6].map(eighths => (x + shape.extent() * eighths / 8, y + up, Anchor.middle))
    })
    else =>
      [2, 3, 4, 5, 6, 1, 7].flat_map(eighths => along(shape, x + shape.extent() * eighths / 8))
  }

  places.map(place => Label { member, at: Point { x: place.0, y: place.1 }, anchor: place.2 })
}

// These fit between walls and posts that stand too close together for the usual label.
fn narrow_choices_for(member: Member) -> List<Label> {
  if not member.kind().is_upright() { return [] }
  shape = member.shape
  [4, 3, 5].flat_map(eighths => {
    y = shape.bottom() + shape.extent() * eighths / 8
    [(9, Anchor.start), (-9, Anchor.end)].map(((across, anchor)) => {
      Label { member, at: Point { x: shape.left() + across, y }, anchor, is_narrow: true }
    })
  })
}

// A wall or post in the west half of a house tries its west side first, which is outdoors for an
// outer wall. The house isn't measured, but is taken to stand about where the farmhouse does.
const usual_middle = 15 * 12

// This far west, a label on the west side would run off the smallest view in paper.stet.
const too_far_west = 3 * 12

fn beside(x: Int, y: Int) -> List<(Int, Int, Anchor)> {
  west = (x - 17, y, Anchor.end)
  east = (x + 17, y, Anchor.start)
  if too_far_west < x < usual_middle { [west, east] } else { [east, west] }
}

fn along(span: Shape, x: Int) -> List<(Int, Int, Anchor)> {
  y = span.height_at(x) else return []
  [(x, y + 17, :middle), (x, y - 17, :middle), (x - 10, y + 18, :end), (x + 10, y + 18, :start)]
}

fn Label.area(self) -> Bounds {
  width = if @is_narrow {
    max(@name_lines().map(line => usual_width(line)).max() else 0, narrow_width)
  } else {
    max(usual_width(@member.name), least_width)
  }

  @area_if(width)
}

// The area that the label covers if its text is this wide.
pub fn Label.area_if(self, width: Int) -> Bounds {
  half_height = @half_height()
  left = match @anchor {
    :start => @at.x
    :middle => @at.x - width / 2
    :end => @at.x - width
  }

  Bounds { left, right: left + width, bottom: @at.y - half_height, top: @at.y + half_height }
}

fn covered_by(shape: Shape) -> List<Bounds> {
  if shape.kind is not :rafter | :rafter_pair {
    corners = paper.center_line(shape)
    return [around(corners[0], corners[corners.size - 1])]
  }

  var areas = List<Bounds>()
  for x in shape.left()..=shape.right() by 12 {
    point = Point { x, y: shape.height_at(x) else continue }
    areas.push(around(point, point))
  }

  areas
}

fn around(low: Point, high: Point) -> Bounds {
  Bounds { left: low.x - 6, right: high.x + 6, bottom: low.y - 5, top: high.y + 5 }
}

// How much of an area is already taken, in square inches.
fn crowding(area: Bounds, taken: [Bounds]) -> Int { taken.sum(other => overlap(area, other)) }
fn is_clear(area: Bounds, taken: [Bounds]) -> Bool { taken.all(other => overlap(area, other) == 0) }

fn overlap(area: Bounds, other: Bounds) -> Int {
  across = min(area.right, other.right) - max(area.left, other.left)
  up = min(area.top, other.top) - max(area.bottom, other.bottom)
  max(across, 0) * max(up, 0)
}
