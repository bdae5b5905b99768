// A load can settle a gram or two from what it weighs. These draw such loads, and expect the labels
// that a perfect scale would give.

import /src/contents { Product }
import ./bench { Bench, brie, ham }

type Tub = Int where 10 <= it <= 40
type Food = Int where 5 <= it <= 200
type Wobble = Int where -2 <= it <= 2

const olives = Product { code: 3, cents_per_kg: 1000 }

test "a product that's all taken out is never on the label" (
  tub: Tub,
  staying: Food,
  removed: Food,
  extra: Food,
  wobble: Wobble,
) {
  held = each(0, staying)
  var bench = Bench {}
  bench.fill(i32(tub), brie, i32(tub + held))
  bench.press(:product(ham))
  bench.rest([i32(tub + held + removed)])
  bench.press(:product(olives))
  bench.rest([i32(tub + held + wobble)])

  is_answered_first = each(false, true)
  if is_answered_first {
    bench.press(:product(ham))
    bench.press(:product(olives))
  }

  added = removed + extra
  bench.rest([i32(tub + held + added)])
  if not is_answered_first { bench.press(:product(ham)) }

  bench.press(:print)
  grams = if held > 0 { "{held}+{added}" } else { "{added}" }
  expect bench.orders() == ["print 1.1: {grams} g, tare {tub}, {held * 3 + added}c"]
}
