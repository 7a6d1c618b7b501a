const gsm = Capacity { single: 160, per_part: 153 }

fn narrow(count: Size) -> List<Width> { List.filled(count, Width(1)) }
fn wide(count: Size) -> List<Width> { List.filled(count, Width(2)) }
fn part_ends(widths: [Width]) -> List<Size> { split(widths, gsm).map(part => part.end) }

test "a text that fits in one message isn't cut" {
  expect part_ends(narrow(0)) == [0]
  expect part_ends(narrow(160)) == [160]
  expect part_ends(wide(80)) == [80]
}

test "a longer text goes in smaller parts" {
  expect part_ends(narrow(161)) == [153, 161]
  expect part_ends(narrow(306)) == [153, 306]
  expect part_ends(narrow(307)) == [153, 306, 307]
}

test "a two-unit character at the edge moves whole to the next part" {
  expect part_ends(narrow(151) + wide(1) + narrow(153)) == [152, 305]

  // These are 306 units too, but the unit that's left empty costs a third part.
  expect part_ends(narrow(152) + wide(1) + narrow(152)) == [152, 304, 305]
}
