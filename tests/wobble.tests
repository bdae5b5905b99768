// A load can settle a gram or two from what it weighs. These draw such loads, and expect that to
// change no label.

import ./bench { Bench, after }

type Tub = Int where 10 <= it <= 40
type Portion = Int where 5 <= it <= 200
type Wobble = Int where -2 <= it <= 2
type Few = Int where 3 <= it <= 6
type Stray = Int where -5 <= it <= 5

test "a product that's all taken out is never on the label" (
  tub: Tub,
  staying: Portion,
  removed: Portion,
  extra: Portion,
  wobble: Wobble,
) {
  held = each(0, staying)
  var bench = after("0, {tub}, cheddar, {tub + held}, ham, {tub + held + removed}, olives")
  bench.play("{tub + held + wobble}")

  is_answered_first = each(false, true)
  if is_answered_first { bench.play("ham, olives") }

  added = removed + extra
  bench.play("{tub + held + added}")
  if not is_answered_first { bench.play("ham") }

  bench.play("print")
  grams = if held > 0 { "{held}+{added}" } else { "{added}" }
  cents = (held * 1450 + 500) / 1000 + (added * 1200 + 500) / 1000
  expect bench.orders() == ["print 1.1: {grams} g, tare {tub}, {cents}c"]
}

// Sends readings that stray around this weight for up to the settling time, and then rests within
// the wobble of it for twice that time.
fn Bench.come_to_rest(edit self, gross: Int, strays: [Stray], wobble: Wobble) {
  for stray in strays.first_items(6) { @play("bump {gross + stray}") }
  for _ in 0..13 { @play("bump {gross + wobble}") }
}

test "however a bump or a lean dies away, the package is as it was" (
  tub: Tub,
  food: Portion,
  strays: List<Stray>,
  wobble: Wobble,
) {
  var bench = after("0, {tub}, ham, {tub + food}")
  is_printed = each(true, false)
  bench.play(if is_printed { "print" } else { "cheddar" })
  _ = bench.orders()

  bench.play(each("bump 900", "bump 0", "900"))
  bench.come_to_rest(tub + food, strays, wobble)
  expect bench.orders() == [] and bench.shown().number == 1 and bench.weights() == (tub, food)
  expect bench.shown().prompt == if is_printed { :take_package } else { :add_product }
}

test "however a package is put back, it's recalled as it left" (
  tub: Tub,
  food: Portion,
  strays: List<Stray>,
  wobble: Wobble,
) {
  var bench = after("0, {tub}, ham, {tub + food}, print, 0")
  _ = bench.orders()
  bench.come_to_rest(tub + food, strays, wobble)
  bench.play("recall 1")
  expect bench.orders() == [] and bench.weights() == (tub, food)
}

test "a bumped package keeps its label, however little it holds of anything" (
  labelled: List<(Bool, Few)>,
  later: List<(Bool, Few)>,
  strays: List<Stray>,
  wobble: Wobble,
) {
  var bench = after("0, 12, ham, 15")
  var gross = 15
  for (portions, is_printed) in [(labelled, true), (later, false)] {
    for (is_ham, grams) in portions.first_items(2) {
      bench.play(if is_ham { "ham" } else { "cheddar" })
      gross += grams
      bench.play("{gross}")
    }

    if is_printed { bench.play("print") }
  }

  expect bench.orders().size == 1
  bench.play(each("ham", "cheddar", "olives"))
  bench.play("bump 900")
  bench.come_to_rest(gross, strays, wobble)
  expect bench.orders() == [] and bench.shown().prompt is not :too_much_removed(_)
}

test "food that comes out off the scale is counted just as it would be on it" (
  tub: Tub,
  food: Portion,
  added: Portion,
  strays: List<Stray>,
  wobble: Wobble,
) {
  var on_scale = after("0, {tub}, ham, {tub + food}")
  if each(false, true) { on_scale.play("print") }
  on_scale.play(each("ham", "cheddar"))
  on_scale.play("{tub + food + added}")

  var lifted = copy on_scale
  lifted.play("0")
  keyed: Str? = each(none, "ham", "cheddar", "container")
  if keyed is some(key) {
    on_scale.play(key)
    lifted.play(key)
  }

  gross = tub + each(food, added)
  on_scale.play("bump 900")
  on_scale.come_to_rest(gross, strays, wobble)
  lifted.play("bump 900")
  lifted.come_to_rest(gross, strays, wobble)
  lifted.play(each("same package", "confirm 1"))

  expect lifted.weights() == on_scale.weights() and lifted.orders() == on_scale.orders()
  expect lifted.shown().prompt == on_scale.shown().prompt
}
