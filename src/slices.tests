// Returns what's learned as a product's weight goes through these values.
fn learned(weights: [Grams]) -> Int? {
  var slices = Slices.new(), from: Grams = 0
  for to in weights {
    slices.learn(1, from, to, 2)
    from = to
  }

  expect slices.slice_grams(2) is none
  slices.slice_grams(1).map(grams => Int(grams))
}

test "a slice is known after three" {
  expect learned([20, 41]) is none
  expect learned([20, 41, 60]) == 20
}

test "two slices at once and a scrap are outvoted" { expect learned([40, 60, 65, 85, 125]) == 20 }

test "leans are taken back" {
  expect learned([500, 0, 600, 1, 700, 730, 0]) is none
  expect learned([20, 40, 60, 560, 590, 61, 700, 60]) == 20
}

type Force = Int where 0 <= it <= 1000

test "no lean teaches a slice, however it comes and goes" (leans: List<List<Force>>) {
  var weights: List<Grams> = [20, 40, 60, 80, 100]
  for lean in leans {
    for force in lean { weights.push(100 + force) }
    weights.push(100)
  }

  // One that rises many times can push the real slices out of the latest five.
  expect learned(weights) is none | some(20)
  expect learned(weights + [120, 140, 160]) == 20
}

test "a new thickness takes over after three slices" {
  thin: List<Grams> = [10, 20, 30, 40, 50, 60]
  expect learned(thin + [90, 120]) == 10
  expect learned(thin + [90, 120, 150]) == 30
}

test slices_to_add {
  0, 20  => 0
  10, 20 => 0
  11, 20 => 1
  30, 20 => 1
  31, 20 => 2
}
