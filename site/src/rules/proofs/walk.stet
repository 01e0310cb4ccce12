// A frame has only one walk, which comes to an end and skips no girder.
part of walk

// The most moves that a walk could still make.
spec fn moves_left(walk: Walk) -> Int {
  if walk.halt is none { walk.tallies.count(tally => tally.stage == :waiting) } else { 0 }
}

// These two let a proof call the real code. To a proof, none stands for a call that doesn't return.
fn started(frame: Frame) -> Walk? { Walk(frame) }

fn advanced(walk: Walk) -> Walk? {
  var next = copy walk
  next.advance()
  next
}

spec fn course(frame: Frame, moves: Int) -> Walk? {
  if moves <= 0 { started(frame) } else { advanced(try course(frame, moves - 1)) }
}

// It's what comes of starting afresh, and advancing once for each of its moves.
spec fn is_on_course(walk: Walk) -> Bool { identical(course(walk.frame, walk.moves()), some(walk)) }

proof fn course_only_grows(frame: Frame, fewer: Int, more: Int) {
  claim if 0 <= fewer <= more and course(frame, more) is some(later) {
    course(frame, fewer) is some(earlier)
      and earlier.steps.is_prefix_of(later.steps)
      and (not earlier.is_over() or identical(earlier, later))
  }

  if 0 <= fewer < more { course_only_grows(frame, fewer, more - 1) }
}

proof fn pressing_skips_no_girder(
  division: Division,
  part: Part,
  received: [Load],
  members: [Member],
) {
  require is_rightly_divided(division, part, received)
  require skips_no_girder(part.supports, part.member, members)
  claim skips_no_girder(division.supports, part.member, members)
}
