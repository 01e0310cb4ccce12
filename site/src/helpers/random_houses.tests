// Generates houses from a seed. Places are in inches.
import random { Rng }
import ../rules/shape { Kind, Point, Shape }
import ../rules/sketch { Id, Member, Sketch, Status }
import ./sample_houses { propped }

// A place where a member is meant to rest, and what's meant to hold it there.
pub data Seat { x: Int, on: Id }

// `seats` is what the builder meant, which is never read from the drawing. If a member has several
// at one place, it's meant to rest on the first whose member is there.
pub data House { sketch: Sketch, seats: Map<Id, List<Seat>> }

type Builder { rng: Rng, house: House, west: Int, east: Int }

// A line of the grid.
fn Builder.between(edit self, low: Int, high: Int) -> Int {
  low + 6 * @rng.below((high - low) / 6 + 1)
}

fn Builder.one_of(edit self, choices: [Int]) -> Int { choices[@rng.below(choices.size)] }

fn Builder.add(
  edit self,
  kind: Kind,
  corners: [(Int, Int)],
  seats: [Seat],
  status: Status = :existing,
) -> Id {
  shape = Shape { kind, corners: corners.map(((x, y)) => Point { x, y }) }
  id = @house.sketch.add(shape) else panic("a generated house has too many members")
  most = if kind == :footing { 0 } else { @one_of([0, 9, 900, 900, 9000, 9000, 9000]) }
  pounds = if most > 0 and @rng.chance(0.01) { 1_000_000 } else { @rng.below(most + 1) }
  @house.sketch.update(Member { id, name: "{kind.label} {id}", shape, pounds, status })
  @house.seats[id] = seats
  id
}

// Footings are off center, and uprights that are close enough share one.
fn Builder.add_footings(edit self, places: [Int], y: Int) -> List<Seat> {
  var seats = List<Seat>(), reached = Int.min_value()
  for x in places {
    if seats.last() is some(neighbor) and x <= reached {
      seats.push(Seat { x, on: neighbor.on })
      continue
    }

    middle =
      @between(max(x - 12, seats.last().map(neighbor => neighbor.x + 18) else x - 12), x + 12)
    seats.push(Seat { x, on: @add(:footing, [(middle, y)], []) })
    reached = middle + 12
  }

  seats
}

// Some uprights are taken out, some are new, and some are replaced. Returns the seats on top.
fn Builder.add_upright(edit self, seat: Seat, foot: Int, top: Int) -> List<Seat> {
  statuses: List<Status> = match @rng.below(20) {
    0 => [:removed]
    1 => [:proposed]
    2 => [:removed, :proposed]
    else => [:existing]
  }

  statuses.map(status => {
    kind: Kind = if @rng.chance(0.5) { :wall } else { :post }
    Seat { x: seat.x, on: @add(kind, [(seat.x, foot), (seat.x, top)], [seat], status) }
  })
}

// Some floors are girders, and some lie on one or two that each run from an upright to another.
fn Builder.add_floor(edit self, left: Int, right: Int, y: Int, on_uprights: [Seat]) -> Id {
  if @rng.chance(0.1) { return @add(:girder, [(left, y), (right, y)], on_uprights) }
  places = on_uprights.map(seat => seat.x)
  var on_new = List<Seat>(), on_old = List<Seat>()
  for _ in 0..@one_of([0, 0, 0, 1, 2]) {
    ends = [@one_of(places), @one_of(places)].sorted()
    if ends[0] == ends[1] { continue }
    status = Status.all[@rng.below(3)]
    under = on_uprights.filter(seat => ends[0] <= seat.x <= ends[1])
    girder = @add(:girder, ends.map(x => (x, y)), under, status)
    edit seats = if status == :proposed { on_new } else { on_old }
    for x in ends[0]..=ends[1] by 6 { seats.push(Seat { x, on: girder }) }
  }

  @add(:beam, [(left, y), (right, y)], (on_new + on_old + on_uprights).sorted_by(seat => seat.x))
}

// A porch roof is fastened to the side of the west wall, or ends at the ceiling, where it touches
// whatever stands nearby on the floor above.
fn Builder.add_porch(edit self, on_wall: [Seat], beam: Id, ceiling: Int) {
  x = @west - @between(48, 120)
  footing = @add(:footing, [(x, 0)], [])
  on_post = @add_upright(Seat { x, on: footing }, 0, 60)
  if @rng.chance(0.5) {
    _ = @add(:rafter, [(x, 60), (@west, 78)], on_post + on_wall)
  } else {
    on_beam = Seat { x: @west, on: beam }
    _ = @add(:rafter, [(x, 60), (@west, ceiling)], on_post + on_wall + [on_beam])
  }
}

// An eave sits on its wall, or on the beam if the wall isn't there.
fn Builder.add_roof(edit self, beam: Id, on_uprights: [Seat], y: Int) {
  (west, east) = (@west, @east)
  west_eave = on_uprights.filter(seat => seat.x == west) + [Seat { x: west, on: beam }]
  east_eave = on_uprights.filter(seat => seat.x == east) + [Seat { x: east, on: beam }]
  ridge = @between(west + 48, east - 48)
  peak = y + @between(78, 120)
  match @rng.below(4) {
    0 => _ = @add(:rafter_pair, [(west, y), (ridge, peak), (east, y)], west_eave + east_eave)
    1 => {
      on_post = @add_upright(Seat { x: ridge, on: beam }, y, peak)
      _ = @add(:rafter, [(west, y), (ridge, peak)], west_eave + on_post)
      _ = @add(:rafter, [(ridge, peak), (east, y)], on_post + east_eave)
    }
    2 => {
      on_wall = @add_upright(Seat { x: east, on: beam }, y, peak)
      _ = @add(:rafter, [(west, y), (east, peak)], west_eave + on_wall)
    }
    else => {
      half = (east - west) / 2
      pair =
        @add(:rafter_pair, [(west, y), (west + half, y + half), (east, y)], west_eave + east_eave)
      collar = [west + 36, east - 36]
      _ = @add(:beam, collar.map(x => (x, y + 36)), collar.map(x => Seat { x, on: pair }))
    }
  }
}

// A house of one to three stories, with a roof, uneven bays, overhangs and heavy things.
pub fn built(seed: u16) -> House {
  var rng = random.new(seed)
  west = 6 * rng.below(60) - 240
  east = west + 12 * (12 + rng.below(18))
  stories = 1 + rng.below(3)
  var site = Builder {
    rng,
    house: House { sketch: Sketch("House {seed}"), seats: Map() },
    west,
    east,
  }

  var floor = site.one_of([0, -24]), below: Id? = none
  for story in 1..=stories {
    // Whatever is close to an eave would touch the rafters.
    margin = if story == stories { 24 } else { 6 }
    var places: List<Int> = [west, east]
    for _ in 0..site.rng.below(4) {
      x = site.between(west - 36, east + 36).clamp(west + margin, east - margin)
      if not places.has(x) { places.push(x) }
    }

    places.sort()
    ceiling = max(floor, 0) + site.between(90, 120)
    seats = if below is some(on) {
      places.map(x => Seat { x, on })
    } else {
      site.add_footings(places, floor)
    }

    on_uprights = seats.flat_map(seat => site.add_upright(seat, floor, ceiling))
    left = west - site.one_of([0, 0, 18, 72])
    right = east + site.one_of([0, 0, 18, 72])
    beam = site.add_floor(left, right, ceiling, on_uprights)
    for _ in 0..site.rng.below(3) {
      x = if story == stories {
        site.between(west + margin, east - margin)
      } else {
        site.between(left, right)
      }

      _ = site.add(:heavy_thing, [(x, ceiling)], [Seat { x, on: beam }])
    }

    if story == 1 and site.rng.chance(0.3) {
      site.add_porch(on_uprights.filter(seat => seat.x == west), beam, ceiling)
    }

    if story == stories { site.add_roof(beam, on_uprights, ceiling) }
    (floor, below) = (ceiling, beam)
  }

  site.house
}

// A point of the grid that's on some member, or just off it.
fn near_a_member(sketch: Sketch, edit rng: Rng) -> Point {
  shape = sketch.members[rng.below(sketch.members.size)].shape
  x = shape.left() + 6 * rng.below((shape.right() - shape.left()) / 6 + 1)
  y = shape.height_at(x) else (shape.bottom() + rng.below(shape.extent() + 1))
  at = if rng.chance(0.5) {
    shape.corners[rng.below(shape.corners.size)]
  } else {
    Point { x, y: y.floor_div(6) * 6 }
  }

  if rng.chance(0.8) {
    at
  } else {
    Point { x: at.x + 6 * rng.below(3) - 6, y: at.y + 6 * rng.below(3) - 6 }
  }
}

// A built house with a few stray members, which may cross, overlap, hang in midair or close a
// circle. A member of any kind may be taken out or new.
pub fn scribbled(seed: u16) -> Sketch {
  var sketch = built(seed).sketch, rng = random.stream(seed, 1)
  for _ in 0..rng.below(4) {
    kind = Kind.all[rng.below(Kind.all.size)]
    from = near_a_member(sketch, edit rng)
    to = near_a_member(sketch, edit rng)
    _ = sketch.add(Shape.stroked(kind, from, to) else continue)
  }

  // On a collar, a king post closes a circle.
  if sketch.members.first_where(it => it.kind() == :rafter_pair) is some(pair) and rng.chance(0.2) {
    peak = pair.shape.corners[1]
    on_collar = Point { ..peak, y: pair.shape.bottom() + 36 }
    if Shape.stroked(:post, on_collar, peak) is some(king_post) { _ = sketch.add(king_post) }
  }

  member = sketch.members[rng.below(sketch.members.size)]
  if rng.chance(0.3) {
    sketch.update(Member { ..member, status: Status.all[rng.below(3)] })
  }

  sketch
}

// A rafter pair of any size and pitches, with a post somewhere under each side, and maybe more.
pub fn lopsided(seed: u16) -> Sketch {
  var rng = random.new(seed)
  most = [2, 20, 48][rng.below(3)]
  (west, east) = (1 + rng.below(most), 1 + rng.below(4 * most))
  corners: List<(F64, F64)> = [
    (F64(-west) / 2.0, F64(49 - rng.below(most)) / 2.0),
    (0.0, 25.0),
    (F64(east) / 2.0, F64(49 - rng.below(most)) / 2.0),
  ]
  var places: List<Int> = [-1 - rng.below(west), 1 + rng.below(east)]
  for _ in 0..rng.below(3) { places.push(rng.below(west + east + 1) - west) }
  pounds = rng.below([10, 9001, 1_000_001][rng.below(3)])
  propped(
    ("Roof", :rafter_pair, pounds, corners),
    places.map(x => ("Post", Kind.post, F64(x) / 2.0, Status.existing)),
  )
}
