// What a label says under a member's name. These same words are drawn, and are measured to make
// room for them.
import ../rules/comparison
import ../rules/precision { Precision }
import ../rules/sketch { Member }
import ../rules/walk { Walk }

// How far the walk has got with a member. Only a `carried` load, or one that has `settled` on a
// footing, is all known.
pub type Progress = waiting | so_far | halted | carried | settled | taken_out

// `change` is 0 unless the load is known to differ from today's.
pub data Reading { progress: Progress, pounds: Int = 0, change: Int = 0 }

pub fn Reading.new(member: Member, today: Walk, walk: Walk) -> Reading {
  part = walk.frame.position_of(member.id) else return Reading { progress: :taken_out }
  tally = walk.tallies[part]
  if walk.load_on(member.id) is some(pounds) {
    change = comparison.compare(member, today, walk).change() else 0
    Reading { progress: if tally.stage == :footing { :settled } else { :carried }, pounds, change }
  } else if tally.stage == :footing {
    Reading { progress: :so_far, pounds: tally.total() }
  } else if walk.halt?.part == part {
    Reading { progress: :halted, pounds: tally.total() }
  } else {
    Reading { progress: :waiting, pounds: tally.own }
  }
}

// A reading of each kind, with its figures at `most` pounds.
pub fn longest(most: Int) -> List<Reading> {
  Progress.all.map(progress => {
    Reading {
      progress,
      pounds: most,
      change: if progress is :carried | :settled { most } else { 0 },
    }
  })
}

// A warning or a change follows the load, in a type of its own.
pub data Wording { load: Text, warning: Text? = none, change: Text? = none }

pub fn Reading.wording(self, precision: Precision) -> Wording {
  load = precision.pounds(@pounds)
  match @progress {
    :taken_out => Wording { load: "taken out" }
    :so_far => Wording { load: "{load} so far" }
    :halted => Wording { load: "{load}, ", warning: "halts here" }
    _ if @change != 0 => Wording { load, change: " {precision.signed(@change)}" }
    else => Wording { load }
  }
}
