import ../rules/examples
import ../rules/floors

test "in the examples, no label lies on a member or on another label" {
  members = each(
    examples.farmhouse(),
    examples.barn(),
    floors.open_kitchen(:beam),
    floors.open_kitchen(:girder),
    floors.old_and_new(),
  ).members
  var taken = members.flat_map(member => covered_by(member.shape))
  labels = place(members)
  expect labels.size == members.size
  for label in labels {
    expect crowding(label.area(), taken) == 0
    taken.push(label.area())
  }
}
