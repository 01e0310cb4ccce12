// What the family draws and enters. This is all that the page saves.
import json { Json }
import ./shape { Kind, Shape }

// The whole walk is redone at each move of a drag, which gets sluggish at about this many.
pub const max_members = 100

pub type Pounds = Int where 0 <= it <= 1_000_000, "Enter whole pounds, from 0 to 1,000,000."
pub type Id = Int where 0 <= it <= max_members

pub table Status | label: Str {
  existing       | "Stays"
  removed        | "Taken out"
  proposed       | "New"
}

pub Status is Json

// `pounds` is the member's own weight and everything that's spread along it. `is_guess` stays true
// until someone enters that weight.
pub data Member is Json {
  key id: Id,
  name: Text,
  shape: Shape,
  pounds: Pounds = 0,
  is_guess: Bool = false,
  status: Status = :existing,
}

pub fn Member.kind(self) -> Kind { @shape.kind }

// A weight that's only a guess follows the member's size, and one that was entered stays.
pub fn Member.reshaped(self, shape: Shape) -> Member {
  Member { ..self, shape, pounds: if @is_guess { guess(shape) } else { @pounds } }
}

// Makes a beam a girder, or a girder a beam.
pub fn Member.remade_as(self, kind: Kind) -> Member {
  require @kind().is_level() and kind.is_level()
  claim result.kind() == kind and result.shape.corners == @shape.corners
  claim result == Member { ..self, shape: result.shape, pounds: result.pounds }
  claim @is_guess or result.pounds == @pounds

  @reshaped(Shape { kind, corners: @shape.corners })
}

// Stand-in weights, so that a new member has something to pass down.
fn guess(shape: Shape) -> Pounds {
  match shape.kind {
    :rafter | :rafter_pair | :beam => 300 * shape.extent() / 12
    :girder => 30 * shape.extent() / 12
    :wall => 80 * shape.extent() / 12
    :post => 10 * shape.extent() / 12
    :heavy_thing => 500
    :footing => 0
  }
}

// The house as it stands today, or as it would be with the family's changes.
pub type Version = today | planned

pub fn Member.is_in(self, version: Version) -> Bool {
  claim if @status == :existing { result }
  claim if @status == :removed { result == (version == :today) }
  claim if @status == :proposed { result == (version == :planned) }

  match version {
    :today => @status != :proposed
    :planned => @status != :removed
  }
}

pub type Sketch { pub title: Text, pub readonly members: List<Member> }
  claim @members.size <= max_members
  // allow(slow-guard): The claim above keeps the list short.
  claim every later in 0..@members.size {
    every earlier in 0..later { @members[earlier].id != @members[later].id }
  }

pub Sketch is Json

pub fn Sketch.new(title: Str) -> Sketch { Sketch { title, members: [] } }

pub fn Sketch.find(self, id: Id) -> Member? { @members.first_where(member => member.id == id) }

pub fn Sketch.top_down(self) -> List<Member> {
  @members.sorted_by(member => (-member.shape.top(), member.shape.left()))
}

pub fn Sketch.has_removals(self) -> Bool { @members.any(member => member.status == :removed) }
pub fn Sketch.has_changes(self) -> Bool { @members.any(member => member.status != :existing) }

// Adds a member and returns its id, or none if the sketch is full. Once anything has been taken
// out, what's drawn is meant to stand in for it, and so isn't part of today's house.
pub fn Sketch.add(edit self, shape: Shape) -> Id? {
  spec is_replacement = any member in old @members { member.status == :removed }
  claim if result is none { @members == old @members }
  claim if result is some(id) {
    @members.last() is some(added)
      and @members == old @members + [added]
      and added.id == id
      and added.shape == shape
      and added.is_guess
      and added.status == if is_replacement { :proposed } else { :existing }
  }

  if @members.size == max_members { return none }
  id = try @unused_id()
  status: Status = if @has_removals() { :proposed } else { :existing }
  name = @unused_name(shape.kind)
  @members.push(Member { id, name, shape, pounds: guess(shape), is_guess: true, status })
  id
}

fn Sketch.unused_id(self) -> Id? {
  claim if result is some(id) {
    every member in @members { member.id != id }
  }

  for id in 0..=max_members {
    if @members.all(member => member.id != id) { return id }
  }

  none
}

fn Sketch.unused_name(self, kind: Kind) -> Text {
  var number = 1
  while @members.any(member => member.name == "{kind.label} {number}") { number += 1 }

  "{kind.label} {number}"
}

// Puts `changed` in place of the member that has its id.
pub fn Sketch.update(edit self, changed: Member) {
  claim @members
    == (old @members).map(member => if member.id == changed.id { changed } else { member })

  position = @members.find_where(member => member.id == changed.id) else return
  @members[position] = changed
}

pub fn Sketch.with_shape(self, id: Id, shape: Shape) -> Sketch {
  var changed = copy self
  if @find(id) is some(member) { changed.update(member.reshaped(shape)) }
  changed
}

pub fn Sketch.erase(edit self, id: Id) {
  claim every member in @members { member.id != id and (old @members).has(member) }
  claim every member in old @members { member.id == id or @members.has(member) }

  position = @members.find_where(member => member.id == id) else return
  _ = @members.remove(position)
}
