import ./handbook { max_width }

fn wording(true_count: Int, width: Width) -> Text { UnitCount(true_count, width).with_noun() }

test wording {
  1, 2 => "1 unit"
  2, 3 => "2 units"
  1, 1 => "1 or more units"
  3, 3 => "3 or more units"
  8, 3 => "3 or more units"
  8, 8 => "8 units"
}

test "the true count lies between what's seen and the most that there may be" {
  (true_count, width) = (each(1..=max_units), each(1..=max_width))
  count = UnitCount(true_count, width)
  expect count.seen <= true_count <= count.most()
  expect count.fills_width() == (true_count >= width)
}
