import ../helpers/sample_houses { old_and_new, open_kitchen }
import ../rules/examples

test "in the examples, no label lies on a member or on another label" {
  members = each(
    examples.farmhouse(),
    examples.barn(),
    open_kitchen(:beam),
    open_kitchen(:girder),
    old_and_new(),
  ).members
  var taken = members.flat_map(member => covered_by(member.shape))
  labels = place(members)
  expect labels.size == members.size
  for label in labels {
    expect crowding(label.area(), taken) == 0
    taken.push(label.area())
  }
}
