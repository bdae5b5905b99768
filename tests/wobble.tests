// A load can settle a gram or two from what it weighs. These draw such loads, and expect that to
// change no label.

import /src/contents { Product }
import /src/events { Key }
import ./bench { Bench, brie, confirm, ham, recall }

type Tub = Int where 10 <= it <= 40
type Food = Int where 5 <= it <= 200
type Wobble = Int where -2 <= it <= 2
type Few = Int where 3 <= it <= 6
type Stray = Int where -5 <= it <= 5

const olives = Product { code: 3, cents_per_kg: 1000 }

test "a product that's all taken out is never on the label" (
  tub: Tub,
  staying: Food,
  removed: Food,
  extra: Food,
  wobble: Wobble,
) {
  held = each(0, staying)
  var bench = Bench {}
  bench.fill(i32(tub), brie, i32(tub + held))
  bench.press(:product(ham))
  bench.rest([i32(tub + held + removed)])
  bench.press(:product(olives))
  bench.rest([i32(tub + held + wobble)])

  is_answered_first = each(false, true)
  if is_answered_first {
    bench.press(:product(ham))
    bench.press(:product(olives))
  }

  added = removed + extra
  bench.rest([i32(tub + held + added)])
  if not is_answered_first { bench.press(:product(ham)) }

  bench.press(:print)
  grams = if held > 0 { "{held}+{added}" } else { "{added}" }
  expect bench.orders() == ["print 1.1: {grams} g, tare {tub}, {held * 3 + added}c"]
}

// Sends readings that stray around this weight for up to the settling time, and then rests within
// the wobble of it for twice that time.
fn Bench.come_to_rest(edit self, gross: Int, strays: [Stray], wobble: Wobble) {
  for stray in strays.first_items(6) { @shake([i32(gross + stray)]) }
  @shake([i32(gross + wobble); 13])
}

test "however a bump or a lean dies away, the package is as it was" (
  tub: Tub,
  food: Food,
  strays: List<Stray>,
  wobble: Wobble,
) {
  var bench = Bench {}
  bench.fill(i32(tub), ham, i32(tub + food))
  is_printed = each(true, false)
  bench.press(if is_printed { :print } else { :product(brie) })
  _ = bench.orders()

  (force, readings): (i32, Int) = each((900, 1), (0, 1), (900, 10))
  bench.shake(List.filled(readings, force))
  bench.come_to_rest(tub + food, strays, wobble)
  expect bench.orders() == [] and bench.shown().number == 1 and bench.weights() == (tub, food)
  expect bench.shown().prompt == if is_printed { :take_package } else { :add_product }
}

test "however a package is put back, it's recalled as it left" (
  tub: Tub,
  food: Food,
  strays: List<Stray>,
  wobble: Wobble,
) {
  var bench = Bench {}
  bench.sell(i32(tub), ham, i32(tub + food))
  _ = bench.orders()
  bench.come_to_rest(tub + food, strays, wobble)
  bench.press(recall(1))
  expect bench.orders() == [] and bench.weights() == (tub, food)
}

test "a bumped package keeps its label, however little it holds of anything" (
  labelled: List<(Bool, Few)>,
  later: List<(Bool, Few)>,
  strays: List<Stray>,
  wobble: Wobble,
) {
  var bench = Bench {}
  bench.fill(12, ham, 15)
  var gross = 15
  for (portions, is_printed) in [(labelled, true), (later, false)] {
    for (is_ham, grams) in portions.first_items(2) {
      bench.press(:product(if is_ham { ham } else { brie }))
      gross += grams
      bench.rest([i32(gross)])
    }

    if is_printed { bench.press(:print) }
  }

  expect bench.orders().size == 1
  bench.press(:product(each(ham, brie, olives)))
  bench.shake([900])
  bench.come_to_rest(gross, strays, wobble)
  expect bench.orders() == [] and bench.shown().prompt is not :too_much_removed(_)
}

test "food that comes out off the scale is counted just as it would be on it" (
  tub: Tub,
  food: Food,
  added: Food,
  strays: List<Stray>,
  wobble: Wobble,
) {
  var on_scale = Bench {}
  on_scale.fill(i32(tub), ham, i32(tub + food))
  if each(false, true) { on_scale.press(:print) }
  on_scale.press(:product(each(ham, brie)))
  on_scale.rest([i32(tub + food + added)])

  var lifted = copy on_scale
  lifted.rest([0])
  keyed: Key? = each(none, :product(ham), :product(brie), :container)
  if keyed is some(key) {
    on_scale.press(key)
    lifted.press(key)
  }

  gross = tub + each(food, added)
  on_scale.shake([900])
  on_scale.come_to_rest(gross, strays, wobble)
  lifted.shake([900])
  lifted.come_to_rest(gross, strays, wobble)
  lifted.press(each(:same_package, confirm(1)))

  expect lifted.weights() == on_scale.weights() and lifted.orders() == on_scale.orders()
  expect lifted.shown().prompt == on_scale.shown().prompt
}
