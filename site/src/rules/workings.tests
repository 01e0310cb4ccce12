import ./floors
import ./houses
import ./sketch { Sketch }

fn expect_each_step_to_add_up(sketch: Sketch) {
  walked = floors.walked(sketch)
  frame = walked.frame
  for step in walked.steps {
    if not frame.parts[step.part].member.kind().is_span() { continue }
    (shown, shares) = (of(frame, step), bearings.shares(frame, step))
    expect shown.sum(it => it.pounds()) == walked.tallies[step.part].total()
    expect shown.all(it => it.is_stretch or it.splits.size == 1)
    divided = shown.flat_map(it => it.shares(step.division.supports))
    for lower, tally in walked.tallies {
      received = tally.received.filter(it => it.source == :part(step.part)).sum(it => it.pounds)
      expect divided.filter(it => it.bearing.on == lower).sum(it => it.pounds) == received
      expect shares.filter(it => it.bearing.on == lower).sum(it => it.pounds) == received
      expect shares.count(it => it.bearing.on == lower and it.bearing.is_stretch()) <= 1
    }
  }
}

test "what a span's step shows adds up to what each member under it receives" (seed: u16) {
  expect_each_step_to_add_up(houses.scribbled(seed))
}

test "a girder with a new one in its middle still gets one share" {
  old_house =
    floors.floor_on(floors.walls + floors.posts([6, 10, 14, 18]), [floors.girder(6.0, 18.0)])
  house = floors.adding(old_house, [floors.girder(10.0, 14.0, "New")], :proposed)
  expect_each_step_to_add_up(house)
  walked = floors.walked(house)
  share = bearings.shares(walked.frame, walked.steps[0])[1]
  expect share.bearing.with_ends("Girder") == "Girder from 6 to 9.5 ft and from 14.5 to 18 ft"
  expect share.pounds == 2700
}
