// The number on the tub has three digits, however long the counter has been in use.

import /deli { Counter, default_settings }
import /src/contents { Product }
import ./bench { Bench }

const ham = Product { code: 1, cents_per_kg: 1890 }
const cheddar = Product { code: 2, cents_per_kg: 1450 }
const olives = Product { code: 3, cents_per_kg: 1200, is_sliced: false }

fn starting_at(first_package: u32) -> Bench {
  Bench { counter: Counter.new(default_settings(), first_package) else panic("they're valid") }
}

fn Bench.sell_three(edit self) {
  @sell(12, ham, 112)
  @sell(12, cheddar, 92)
  @sell(30, olives, 180)
}

// Each of these loads uses a number, and none is kept.
fn Bench.lean(edit self, times: Int) {
  for _ in 0..times { @hold([800, 0]) }
}

fn after_three_sales() -> Bench {
  var bench = starting_at(998)
  bench.sell_three()
  expect bench.orders() == [
    "print 998.1: 100 g, tare 12, 189c",
    "print 999.1: 80 g, tare 12, 116c",
    "print 1000.1: 150 g, tare 30, 180c",
  ]
  bench
}

test "the numbers on labels start again after 999, and their ids go on" {
  bench = after_three_sales()
  expect bench.label_numbers == [998, 999, 1]
}

test "the numbers of kept packages are passed over when they come round" {
  var bench = after_three_sales()
  bench.lean(996)
  bench.sell(12, ham, 112)
  expect bench.label_numbers == [998, 999, 1, 2]
  expect bench.orders() == ["print 2000.1: 100 g, tare 12, 189c"]
}

test "a forgotten package's number is used again, and its label's id isn't" {
  var bench = Bench {}
  for _ in 0..51 { bench.sell(12, ham, 112) }
  _ = bench.orders()
  bench.lean(948)
  for _ in 0..2 { bench.sell(12, cheddar, 92) }
  expect bench.label_numbers[51..] == [1, 52]
  expect bench.orders()
    == ["print 1000.1: 80 g, tare 12, 116c", "print 1051.1: 80 g, tare 12, 116c"]
}
