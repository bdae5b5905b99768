// The number on the tub has three digits, however long the counter has been in use.

import /deli { Counter, default_settings }
import /src/contents { Product }
import ./bench { Bench, confirm, recall }

const ham = Product { code: 1, cents_per_kg: 1890 }
const cheddar = Product { code: 2, cents_per_kg: 1450 }
const olives = Product { code: 3, cents_per_kg: 1200, is_sliced: false }

fn starting_at(first_package: u32) -> Bench {
  Bench { counter: Counter.new(default_settings(), first_package) else panic("they're valid") }
}

fn Bench.sell_three(edit self) {
  @sell(12, ham, 112)
  @sell(12, cheddar, 92)
  @sell(30, olives, 180)
}

// Each of these loads uses a number, and none is kept.
fn Bench.lean(edit self, times: Int) {
  for _ in 0..times { @hold([800, 0]) }
}

fn after_three_sales() -> Bench {
  var bench = starting_at(998)
  bench.sell_three()
  expect bench.orders() == [
    "print 998.1: 100 g, tare 12, 189c",
    "print 999.1: 80 g, tare 12, 116c",
    "print 1000.1: 150 g, tare 30, 180c",
  ]
  bench
}

test "a new counter's first number is its first package, brought into range" {
  (first_package, number) =
    each((1, 1), (999, 999), (1000, 1), (250_000, 250), (0, 999), (4_294_967_295, 561))
  var bench = starting_at(u32(first_package))
  bench.send(:tick)
  expect bench.shown().number == number
}

test "the numbers on labels start again after 999, and their ids go on" {
  bench = after_three_sales()
  expect bench.label_numbers == [998, 999, 1] and bench.shown().number == 2
}

test "a package is recalled by its number, and keeps it" {
  var bench = after_three_sales()
  bench.rest([112])
  bench.press(recall(998))
  expect bench.shown().number == 998 and bench.weights() == (12, 100)
  bench.rest([92])
  expect bench.orders() == ["void 998.1"]
  bench.press(:print)
  expect bench.orders() == ["print 998.2: 80 g, tare 12, 151c"]
  expect bench.label_numbers.last() == 998
  bench.rest([0])
  expect bench.shown().number == 3
}

test "a package is voided by its number, and not by one that's out of range" {
  var bench = after_three_sales()
  for number in [1000, 0, -1] { expect bench.try_key(:void_package(number)) == :no_package }
  expect bench.try_key(recall(1000)) == :not_settled
  bench.press(:void_package(1))
  expect bench.orders() == ["void 1000.1"] and bench.shown().prompt == :put_package_back
}

test "the owed list and the offer to recall give numbers" {
  var bench = starting_at(250_748)
  bench.send(:paper_out)
  bench.sell_three()
  bench.send(:paper_loaded)
  expect bench.shown().owed.map(owed => owed.number) == [998, 999, 1]
  bench.rest([92])
  expect bench.shown().prompt == :recall_or_product(999)
  for number in [250_749, 0, 1998] { expect bench.try_key(recall(number)) == :no_package }
  bench.press(recall(999))
  expect bench.orders() == ["print 250749.1: 80 g, tare 12, 116c"] and bench.label_numbers == [999]
}

test "the last to leave is asked about as the same package, whatever its serial" {
  var bench = starting_at(250_748)
  bench.send(:paper_out)
  bench.sell_three()
  bench.rest([180])
  expect bench.shown().prompt == :same_package_or_product
}

test "the numbers of kept packages are passed over when they come round" {
  var bench = after_three_sales()
  bench.lean(996)
  bench.sell(12, ham, 112)
  expect bench.label_numbers == [998, 999, 1, 2]
  expect bench.orders() == ["print 2000.1: 100 g, tare 12, 189c"]
}

test "a forgotten package's number is used again, and its label's id isn't" {
  var bench = Bench {}
  for _ in 0..51 { bench.sell(12, ham, 112) }
  _ = bench.orders()
  bench.lean(948)
  for _ in 0..2 { bench.sell(12, cheddar, 92) }
  expect bench.label_numbers[51..] == [1, 52]
  expect bench.orders()
    == ["print 1000.1: 80 g, tare 12, 116c", "print 1051.1: 80 g, tare 12, 116c"]
}

test "an owed package keeps its number and its label while the numbers go round twice" {
  var bench = Bench {}
  bench.send(:paper_out)
  bench.sell(12, ham, 112)
  for _ in 0..2 {
    bench.lean(997)
    expect bench.shown().number == 999
    bench.sell(12, cheddar, 112)
    expect bench.shown().number == 2
    bench.press(:cancel)
  }

  bench.send(:paper_loaded)
  expect bench.owed() == ["1: 100 g of 112"]
  bench.rest([112])
  bench.press(recall(1))
  expect bench.orders() == ["print 1.1: 100 g, tare 12, 189c"] and bench.label_numbers == [1]
}

test "a package that has just left doesn't pass its number on, even if it's canceled" {
  var bench = Bench {}
  bench.sell(12, ham, 112)
  bench.lean(997)
  bench.rest([112])
  expect bench.shown().number == 999
  bench.press(confirm(1))
  bench.press(each(:print, :cancel))
  bench.rest([0])
  expect bench.shown().number == 2
}

test "a label that's stuck in the printer isn't taken for a later package's with its number" {
  var bench = Bench { is_printer_slow: true }
  for _ in 0..51 { bench.sell(12, ham, 112) }
  bench.lean(948)
  bench.fill(12, cheddar, 92)
  expect bench.shown().number == 1
  bench.rest([0])
  bench.send(:paper_out)
  expect bench.orders() == ["print 1.1: 100 g, tare 12, 189c", "void 1.1"]
  expect bench.shown().owed.all(owed => owed.number != 1)
}
