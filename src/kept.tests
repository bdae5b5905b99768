fn with_packages(count: Size) -> Kept {
  var kept = Kept.new()
  for serial in 1..=count { kept.add(Sale { serial }, none) }
  kept
}

test "the 51st package to leave takes the place of the earliest" {
  expect with_packages(50).sales.keys() == List.filled_by(50, at => at + 1)
  expect with_packages(51).sales.keys() == List.filled_by(50, at => at + 2)
}

test "a package that leaves again is the latest, whatever its serial" {
  var kept = with_packages(50)
  kept.forget(1)
  kept.add(Sale { serial: 1 }, none)
  expect kept.sales.size == 50 and kept.last()?.serial == 1
  kept.add(Sale { serial: 51 }, none)
  expect kept.sales.keys() == List.filled_by(48, at => at + 3) + [1, 51]
}

test "no earlier package takes the place of the last to leave" {
  var kept = with_packages(3)
  kept.forget(2)
  expect kept.last()?.serial == 3
  kept.forget(3)
  expect kept.last() is none and kept.sales.keys() == [1]
}
