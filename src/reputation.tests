import ./helpers/samples { ruled }

const everyone: List<Text> = ["ann", "bo", "cy"]

test "each challenger stakes one point against one of the speaker's" {
  history = [
    ruled("ann", :upheld, ["bo", "cy"]),
    ruled("bo", :exposed, ["cy"]),
    ruled("cy", :accepted),
  ]
  expect everyone.map(id => of(history, id)) == [12, 8, 10]
  expect leaders(history, [], everyone) == ["ann"]
}

test "reputation can fall below zero, and a tie is shared" {
  history = List.filled(6, ruled("ann", :exposed, ["bo", "cy"]))
  expect everyone.map(id => of(history, id)) == [-2, 16, 16]
  expect leaders(history, [], everyone) == ["bo", "cy"]
  expect leaders(history, [], ["ann"]) == ["ann"]
  expect leaders([], [], everyone) == everyone and leaders(history, [], []).is_empty()
}
