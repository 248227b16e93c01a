import ./samples { machine_with, model_of }

test "what all the layouts agree on is stated, though the layout is in doubt" {
  expect model_of(machine_with(3, [0b001, 0b011, 0b110])).rivalries == [
    [:compete, :compete, :apart],
    [:compete, :compete, :in_doubt],
    [:apart, :in_doubt, :compete],
  ]
}

test "two instructions that fill the width must compete if there's no room for them apart" {
  expect model_of(machine_with(4, [255, 255])).rivalries[0][1] == :in_doubt
  expect model_of(machine_with(5, [255, 255])).rivalries[0][1] == :compete
}

test "two instructions with the same units share no answer with others of their profile" {
  // Each is one unit short of the width, and has no smaller set inside it.
  expect model_of(machine_with(3, [0b0011, 0b0011, 0b1100, 0b1100])).rivalries == [
    [:compete, :compete, :in_doubt, :in_doubt],
    [:compete, :compete, :in_doubt, :in_doubt],
    [:in_doubt, :in_doubt, :compete, :compete],
    [:in_doubt, :in_doubt, :compete, :compete],
  ]
}
