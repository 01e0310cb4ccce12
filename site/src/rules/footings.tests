// Footings that are within reach of the top of a wall or a post.
import ../helpers/edits { marking }
import ../helpers/sample_houses { cellar_house }
import ../helpers/walks { loads, walked }
import ./findings
import ./sketch { Status, Version }

const members: List<Text> = ["Floor", "West cellar wall", "East cellar wall", "Stoop"]

test "a stoop's footing doesn't take the house off its cellar wall" {
  house = cellar_house(stoop: each(25.0, 24.5))
  expect loads(house, members) == [14_000, 10_000, 10_000, 0]
  expect findings.unloaded(walked(house).frame)
    == ["The sketch shows nothing resting on West wall and East wall."]
}

test "a stoop's footing takes the weight in whichever house has no cellar wall there" {
  (status, with_wall, without) = each(
    (Status.removed, Version.today, Version.planned),
    (Status.proposed, Version.planned, Version.today),
  )
  house = marking(cellar_house(), "East cellar wall", status)
  expect loads(house, members, version: with_wall) == [14_000, 10_000, 10_000, 0]
  expect loads(house, members, version: without) == [9400, 10_000, none, 7000]
}

test "a footing that's right under a place still comes first" {
  expect loads(cellar_house(end: 26.0, floor: 5200), members) == [14_400, 10_000, 10_000, 400]
  expect loads(cellar_house(stoop: 24.0), members) == [9400, 10_000, 3000, 7000]
}
