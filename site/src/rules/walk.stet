// Carries a house's weight down to its footings, one member at a time.
import ./division { Division, Lack, divide, has_enough_supports, is_rightly_divided, really_lacks }
import ./frame { Frame, Part, Support, skips_no_girder }
import ./lever { Load }
import ./sketch { Member }

part proofs/walk

// Members are known here by their positions in the frame.
pub data Step { part: Size, division: Division }

// In a `circle`, members rest on one another, so that none of them can go first.
pub type Reason = lacks(Lack) | circle
pub data Halt { part: Size, reason: Reason }

pub type Stage = waiting | worked(turn: Size) | footing

// What the walk knows of one member so far.
pub data Tally { stage: Stage, own: Int, received: List<Load> }

pub fn Tally.total(self) -> Int { @own + @received.sum(load => load.pounds) }

fn Tally.total_if(self, stage: Stage) -> Int {
  if @stage == stage { @total() } else { 0 }
}

spec fn weight_in(tally: Tally, stage: Stage) -> Int {
  if tally.stage == stage { tally.own + tally.received.sum(load => load.pounds) } else { 0 }
}

spec fn weight_at(tallies: [Tally], stage: Stage) -> Int {
  tallies.sum(tally => weight_in(tally, stage))
}

// The loads that the member `to` gets when `from` hands these shares to these supports.
spec fn handed(from: Size, to: Int, supports: [Support], shares: [Int]) -> List<Load> {
  last = supports.last() else return []
  earlier = handed(from, to, supports[..supports.size - 1], shares)
  pounds = shares.get(supports.size - 1) else return earlier
  if last.on == to { earlier + [Load { pounds, x: last.x, source: :part(from) }] } else { earlier }
}

spec fn handed_to(member: Int, steps: [Step]) -> List<Load> {
  steps.flat_map(step => handed(step.part, member, step.division.supports, step.division.shares))
}

// A member is ready if it's waiting, and nothing that rests on it is.
spec fn is_ready(member: Int, parts: [Part], tallies: [Tally]) -> Bool {
  require 0 <= member < tallies.size, tallies.size == parts.size

  tallies[member].stage == :waiting and has_all_its_loads(member, parts, tallies)
}

spec fn has_all_its_loads(member: Int, parts: [Part], tallies: [Tally]) -> Bool {
  require tallies.size == parts.size

  every upper in 0..parts.size {
    tallies[upper].stage != :waiting
      or every support in parts[upper].supports { support.on != member }
  }
}

// A walk halts only at a ready member that really lacks support, or when no member is ready.
spec fn is_called_for(halt: Halt, parts: [Part], tallies: [Tally]) -> Bool {
  require tallies.size == parts.size

  if halt.part >= tallies.size or tallies[halt.part].stage != :waiting { return false }
  match halt.reason {
    :lacks(lack) => is_ready(halt.part, parts, tallies)
      and really_lacks(lack, parts[halt.part], tallies[halt.part].received)
    :circle => every member in 0..tallies.size { not is_ready(member, parts, tallies) }
  }
}

pub type Walk {
  pub readonly frame: Frame,
  pub readonly tallies: List<Tally>,
  pub readonly steps: List<Step>,
  pub readonly halt: Halt?,
}
  claim @tallies.size == @frame.parts.size
  claim every i in 0..@tallies.size {
    (@tallies[i].stage == :footing) == @frame.parts[i].is_footing()
  }
  claim every i in 0..@tallies.size { @tallies[i].own == @frame.parts[i].member.pounds }
  claim every tally in @tallies {
    every load in tally.received { load.pounds >= 0 }
  }
  // Weight at the footings plus weight still traveling equals the weight entered.
  claim weight_at(@tallies, :footing) + weight_at(@tallies, :waiting)
    == @frame.parts.sum(part => part.member.pounds)
  // Steps and worked members match one to one, so no member is worked twice.
  claim every turn in 0..@steps.size {
    @steps[turn].part < @tallies.size and @tallies[@steps[turn].part].stage == :worked(turn)
  }
  claim every i in 0..@tallies.size {
    if @tallies[i].stage is :worked(turn) { turn < @steps.size and @steps[turn].part == i }
  }
  // A member is worked only after everything that rests on it.
  claim every upper in 0..@tallies.size {
    every support in @frame.parts[upper].supports {
      if @tallies[support.on].stage is :worked(later) {
        @tallies[upper].stage is :worked(earlier) and earlier < later
      }
    }
  }
  // A member without enough supports is never worked.
  claim every i in 0..@tallies.size {
    if @tallies[i].stage is :worked(_) { has_enough_supports(@frame.parts[i]) }
  }
  // A member has received just the shares that the steps show for it, each at the place shown.
  claim every i in 0..@tallies.size { @tallies[i].received == handed_to(i, @steps) }
  // Each step divides all that its member ever receives, by the lever rule.
  claim every step in @steps {
    is_rightly_divided(step.division, @frame.parts[step.part], @tallies[step.part].received)
  }
  claim if @halt is some(halt) { is_called_for(halt, @frame.parts, @tallies) }

pub fn Walk.new(take frame: Frame) -> Walk {
  claim result.frame == frame and result.steps.is_empty() and result.halt is none

  tallies = frame.parts.map(part => {
    stage: Stage = if part.is_footing() { :footing } else { :waiting }
    Tally { stage, own: part.member.pounds, received: [] }
  })

  Walk { frame, tallies, steps: [], halt: none }
}

pub fn Walk.at_footings(self) -> Int { @tallies.sum(tally => tally.total_if(:footing)) }
pub fn Walk.traveling(self) -> Int { @tallies.sum(tally => tally.total_if(:waiting)) }
pub fn Walk.is_finished(self) -> Bool { @tallies.all(tally => tally.stage != :waiting) }
pub fn Walk.is_over(self) -> Bool { @halt is not none or @is_finished() }

spec fn Walk.is_settled(self, member: Int) -> Bool {
  require 0 <= member < @tallies.size

  @tallies[member].stage != :waiting and has_all_its_loads(member, @frame.parts, @tallies)
}

// All that a member carries, once it has been worked, or a footing once nothing more is to come.
pub fn Walk.load_on(self, id: Int) -> Int? {
  // A load that's only partly known is never given, since it would be too low.
  claim if result is some(pounds) {
    any i in 0..@tallies.size {
      @frame.parts[i].member.id == id
        and @is_settled(i)
        and pounds == @frame.parts[i].member.pounds + handed_to(i, @steps).sum(load => load.pounds)
    }
  }

  claim if @frame.position_of(id) is some(i) and @is_settled(i) { result is not none }

  part = try @frame.position_of(id)
  if @tallies[part].stage == :waiting or @waiting_on(part) is not none { return none }
  @tallies[part].total()
}

// Finding that it has to halt counts as one of the walk's moves.
pub fn Walk.moves(self) -> Int {
  @steps.size + if @halt is none { 0 } else { 1 }
}

// These are the three figures that the page shows.
pub proof fn the_books_balance(walk: Walk) {
  claim walk.at_footings() + walk.traveling() == walk.frame.entered()
  claim walk.at_footings() == weight_at(walk.tallies, :footing)
  claim walk.traveling() == weight_at(walk.tallies, :waiting)
  claim if walk.is_finished() { walk.traveling() == 0 }
}

// What would mislead a family most is a walk that gets to the ground past something in midair.
pub proof fn nothing_is_left_in_midair(walk: Walk) {
  claim if walk.is_over() and walk.halt is none {
    every i in 0..walk.frame.parts.size {
      walk.frame.parts[i].is_footing()
        or (walk.tallies[i].stage is :worked(_) and has_enough_supports(walk.frame.parts[i]))
    }
  }
}

// Weight that went straight to a post would leave the engineer with too light a load for its
// girder.
pub proof fn no_weight_skips_a_girder(walk: Walk, turn: Size) {
  claim if walk.steps.get(turn) is some(step) {
    skips_no_girder(
      step.division.supports,
      walk.frame.parts[step.part].member,
      walk.frame.parts.map(part => part.member),
    )
  }

  if walk.steps.get(turn) is some(step) {
    pressing_skips_no_girder(
      step.division,
      walk.frame.parts[step.part],
      walk.tallies[step.part].received,
      walk.frame.parts.map(part => part.member),
    )
  }
}

// Works the next member, or halts.
pub fn Walk.advance(edit self) {
  claim @frame == old @frame
  claim if old @is_over() { identical(self, old self) } else { @moves() == old @moves() + 1 }
  claim (old @steps).is_prefix_of(@steps)
  claim old @is_over() or moves_left(self) < moves_left(old self)

  // It halts only at a member that can't be divided, or when every waiting member has another on
  // it.
  claim if old @halt is none and @halt is some(halt) {
    match halt.reason {
      :lacks(_) => divide(@frame.parts[halt.part], @tallies[halt.part].received) fails
      :circle => @first_ready() is none
    }
  }

  if @is_over() { return }
  part = @first_ready() else {
    @halt = Halt { part: @part_in_circle(), reason: :circle }
    return
  }

  division = divide(@frame.parts[part], @tallies[part].received) catch lack {
    @halt = Halt { part, reason: :lacks(lack) }
    return
  }

  @tallies[part].stage = :worked(@steps.size)
  hand_down(edit @tallies, part, division.supports, division.shares)
  @steps.push(Step { part, division })
}

fn hand_down(edit tallies: List<Tally>, from: Size, supports: [Support], shares: [Int]) {
  proved require shares.size == supports.size
  proved require every support in supports {
    support.on < tallies.size and tallies[support.on].stage is not :worked(_)
  }

  claim tallies.size == old tallies.size
  claim every i in 0..tallies.size { tallies[i].stage == (old tallies)[i].stage }
  claim every i in 0..tallies.size {
    tallies[i].received == (old tallies)[i].received + handed(from, i, supports, shares)
  }

  claim weight_at(tallies, :footing) + weight_at(tallies, :waiting)
    == weight_at(old tallies, :footing) + weight_at(old tallies, :waiting) + shares.sum()

  for i, support in supports {
    tallies[support.on].received.push(Load { pounds: shares[i], x: support.x, source: :part(from) })
  }
}

// The highest member whose loads are all known.
fn Walk.first_ready(self) -> Size? {
  claim if result is some(part) {
    part < @tallies.size and @tallies[part].stage == :waiting and @waiting_on(part) is none
  }

  claim every higher in 0..(result else @tallies.size) {
    not is_ready(higher, @frame.parts, @tallies)
  }

  for part, tally in @tallies {
    if tally.stage == :waiting and @waiting_on(part) is none { return part }
  }

  none
}

// A member that rests on `lower` and hasn't been worked yet.
fn Walk.waiting_on(self, lower: Size) -> Size? {
  for upper, tally in @tallies {
    if tally.stage == :waiting and @frame.parts[upper].rests_on(lower) { return upper }
  }

  none
}

// When nothing is ready, every waiting member has another on it. Climbing from one to the next for
// long enough leaves behind those that are merely under the circle.
fn Walk.part_in_circle(self) -> Size {
  var part = @tallies.find_where(tally => tally.stage == :waiting) else panic("nothing is waiting")
  for _ in @tallies { part = @waiting_on(part) else panic("a member was ready") }
  part
}

// The walk after `moves` moves, or at its end if that comes first. Rewinding is walking less far.
pub fn follow(take frame: Frame, moves: Int) -> Walk {
  claim result.frame == frame and is_on_course(result)
  claim result.moves() == max(moves, 0) or (result.moves() < moves and result.is_over())
  claim terminates

  var walk = Walk(frame)
  while walk.moves() < moves and not walk.is_over() { walk.advance() }

  walk
}

pub fn follow_to_end(take frame: Frame) -> Walk {
  claim result.frame == frame and result.is_over() and is_on_course(result)
  claim terminates

  var walk = Walk(frame)
  while not walk.is_over() {
    decreases moves_left(walk)

    walk.advance()
  }

  walk
}

// The drawing shows `follow`, and the report shows `follow_to_end`. They tell the same story.
pub proof fn rewinding_retraces_the_walk(frame: Frame, moves: Int) {
  claim if follow(frame, moves) returns rewound and follow_to_end(frame) returns whole {
    rewound.steps.is_prefix_of(whole.steps)
      and rewound.moves() == moves.clamp(0, whole.moves())
      and if max(moves, 0) < whole.moves() { not rewound.is_over() } else { rewound == whole }
  }

  if follow(frame, moves) returns rewound and follow_to_end(frame) returns whole {
    course_only_grows(frame, rewound.moves(), whole.moves())
    course_only_grows(frame, whole.moves(), rewound.moves())
  }
}
