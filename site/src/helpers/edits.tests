// Makes a changed copy of a sketch.
import ../rules/examples { Row, build }
import ../rules/sketch { Member, Sketch, Status }

pub fn named(sketch: Sketch, name: Str) -> Member {
  sketch.members.first_where(it => it.name == name) else panic("no such member")
}

pub fn adding(sketch: Sketch, rows: [Row], status: Status = :existing) -> Sketch {
  var larger = copy sketch
  for member in build("", rows).members {
    id = larger.add(member.shape) else panic("the sketch is full")
    larger.update(Member { ..member, id, status })
  }

  larger
}

pub fn marking(sketch: Sketch, name: Str, status: Status) -> Sketch {
  var changed = copy sketch
  changed.update(Member { ..named(sketch, name), status })
  changed
}

pub fn renaming(sketch: Sketch, name: Str, new_name: Str) -> Sketch {
  var changed = copy sketch
  changed.update(Member { ..named(sketch, name), name: new_name })
  changed
}
