import ./description

expect invent(1) != invent(2)

test "an invented machine can be written down for a friend" (seed: u64) {
  expect description.parse(invent(seed).format()) == invent(seed)
}
