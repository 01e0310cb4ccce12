import ../helpers/edits { adding }
import ../helpers/random_houses
import ../helpers/sample_houses { floor_on, girder, outer_walls, posts }
import ../helpers/walks { walked }
import ./phrases
import ./sketch { Sketch }

fn expect_each_step_to_add_up(sketch: Sketch) {
  walk = walked(sketch)
  frame = walk.frame
  for step in walk.steps {
    if not frame.parts[step.part].member.kind().is_span() { continue }
    (shown, shares) = (of(frame, step), bearings.shares(frame, step))
    expect shown.sum(it => it.pounds()) == walk.tallies[step.part].total()
    expect shown.all(it => it.is_stretch or it.splits.size == 1)
    divided = shown.flat_map(it => it.shares(step.division.supports))
    for lower, tally in walk.tallies {
      received = tally.received.filter(it => it.source == :part(step.part)).sum(it => it.pounds)
      expect divided.filter(it => it.bearing.on == lower).sum(it => it.pounds) == received
      expect shares.filter(it => it.bearing.on == lower).sum(it => it.pounds) == received
      expect shares.count(it => it.bearing.on == lower and it.bearing.is_stretch()) <= 1
    }
  }
}

test "what a span's step shows adds up to what each member under it receives" (seed: u16) {
  expect_each_step_to_add_up(random_houses.scribbled(seed))
}

test "a girder with a new one in its middle still gets one share" {
  old_house = floor_on(outer_walls + posts([6, 10, 14, 18]), [girder(6.0, 18.0)])
  house = adding(old_house, [girder(10.0, 14.0, "New")], :proposed)
  expect_each_step_to_add_up(house)
  walk = walked(house)
  share = bearings.shares(walk.frame, walk.steps[0])[1]
  expect phrases.with_ends("Girder", share.bearing)
    == "Girder from 6 to 9.5 ft and from 14.5 to 18 ft"
  expect share.pounds == 2700
}
