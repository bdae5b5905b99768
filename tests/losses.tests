// More is removed than the keys account for, and then something else is added.

import /src/contents { Product }
import ./bench { Bench }

const ham = Product { code: 1, cents_per_kg: 1890 }
const cheddar = Product { code: 2, cents_per_kg: 1450 }
const olives = Product { code: 3, cents_per_kg: 1200 }

// Returns a counter that had 100 g of ham in a tub of 12 g, and then the cheddar key and these
// weights.
fn with_cheddar_keyed(weights: [i32]) -> Bench {
  var bench = Bench {}
  bench.rest([0, 12])
  bench.press(:product(ham))
  bench.rest([112])
  bench.press(:product(cheddar))
  bench.rest(weights)
  bench
}

test "cheddar that takes the ham's place isn't sold as ham" {
  var bench = with_cheddar_keyed([])
  for (gross, missing) in [(12, 100), (42, 70), (72, 40), (102, 10), (132, 100)] {
    bench.rest([i32(gross)])
    expect bench.shown().prompt == :too_much_removed(missing)
  }

  bench.press(:print)
  expect bench.orders() == []
  expect bench.try_key(:product(olives)) == :impossible_weight
  bench.press(:product(ham))
  expect bench.weights() == (12, 120) and bench.orders() == []
  bench.press(:print)
  expect bench.orders() == ["print 1.1: 120 g, tare 12, 174c"]
}

test "the rise goes to the product that was in force, and the loss to the one that's keyed" {
  (product, label) = each(
    (ham, "print 1.1: 80+50 g, tare 12, 224c"),
    (cheddar, "print 1.1: 100+30 g, tare 12, 233c"),
  )
  var bench = with_cheddar_keyed([92, 142])
  expect bench.shown().prompt == :too_much_removed(20) and bench.weights() == (12, 100)
  bench.press(:product(product))
  bench.press(:print)
  expect bench.orders() == [label]
}

test "a slice that's put back needs no key" {
  var bench = with_cheddar_keyed([92, 112, 142])
  bench.press(:print)
  expect bench.orders() == ["print 1.1: 100+30 g, tare 12, 233c"]
}
