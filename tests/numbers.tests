// The number on the tub has three digits, however long the counter has been in use.

import ./bench { Bench, after }

fn Bench.sell_three(edit self) {
  @play("0, 12, ham, 112, print, 0, 12, cheddar, 92, print, 0, 30, olives, 180, print, 0")
}

// Each of these loads uses a number, and none is kept.
fn Bench.lean(edit self, times: Int) {
  for _ in 0..times { @play("800, 0") }
}

fn after_three_sales() -> Bench {
  var bench = Bench(first_package: 998)
  bench.sell_three()
  expect bench.orders() == [
    "print 998.1: 100 g, tare 12, 189c",
    "print 999.1: 80 g, tare 12, 116c",
    "print 1000.1: 150 g, tare 30, 180c",
  ]
  bench
}

test "a new counter's first number is its first package, brought into range" {
  (first_package, number) =
    each((1, 1), (999, 999), (1000, 1), (250_000, 250), (0, 999), (4_294_967_295, 561))
  var bench = Bench(first_package: u32(first_package))
  bench.play("tick")
  expect bench.shown().number == number
}

test "the numbers on labels start again after 999, and their ids go on" {
  bench = after_three_sales()
  expect bench.label_numbers == [998, 999, 1] and bench.shown().number == 2
}

test "a package is recalled by its number, and keeps it" {
  var bench = after_three_sales()
  bench.play("112, recall 998")
  expect bench.shown().number == 998 and bench.weights() == (12, 100)
  bench.play("92")
  expect bench.orders() == ["void 998.1"]
  bench.play("print")
  expect bench.orders() == ["print 998.2: 80 g, tare 12, 151c"]
  expect bench.label_numbers.last() == 998
  bench.play("0")
  expect bench.shown().number == 3
}

test "a package is voided by its number, and not by one that's out of range" {
  var bench = after_three_sales()
  for number in [1000, 0, -1] { expect bench.refusal("void {number}") == :no_package }
  expect bench.refusal("recall 1000") == :not_settled
  bench.play("void 1")
  expect bench.orders() == ["void 1000.1"] and bench.shown().prompt == :put_package_back
}

test "the owed list and the offer to recall give numbers" {
  var bench = Bench(first_package: 250_748)
  bench.play("paper out")
  bench.sell_three()
  bench.play("paper loaded")
  expect bench.shown().owed.map(owed => owed.number) == [998, 999, 1]
  bench.play("92")
  expect bench.shown().prompt == :recall_or_product(999)
  for number in [250_749, 0, 1998] { expect bench.refusal("recall {number}") == :no_package }
  bench.play("recall 999")
  expect bench.orders() == ["print 250749.1: 80 g, tare 12, 116c"] and bench.label_numbers == [999]
}

test "the last to leave is asked about as the same package, whatever its serial" {
  var bench = Bench(first_package: 250_748)
  bench.play("paper out")
  bench.sell_three()
  bench.play("180")
  expect bench.shown().prompt == :same_package_or_product
}

test "the numbers of kept packages are passed over when they come round" {
  var bench = after_three_sales()
  bench.lean(996)
  bench.play("0, 12, ham, 112, print, 0")
  expect bench.label_numbers == [998, 999, 1, 2]
  expect bench.orders() == ["print 2000.1: 100 g, tare 12, 189c"]
}

test "a forgotten package's number is used again, and its label's id isn't" {
  var bench = Bench()
  for _ in 0..51 { bench.play("0, 12, ham, 112, print, 0") }
  _ = bench.orders()
  bench.lean(948)
  for _ in 0..2 { bench.play("0, 12, cheddar, 92, print, 0") }
  expect bench.label_numbers[51..] == [1, 52]
  expect bench.orders()
    == ["print 1000.1: 80 g, tare 12, 116c", "print 1051.1: 80 g, tare 12, 116c"]
}

test "an owed package keeps its number and its label while the numbers go round twice" {
  var bench = after("paper out, 0, 12, ham, 112, print, 0")
  for _ in 0..2 {
    bench.lean(997)
    expect bench.shown().number == 999
    bench.play("0, 12, cheddar, 112, print, 0")
    expect bench.shown().number == 2
    bench.play("cancel")
  }

  bench.play("paper loaded")
  expect bench.owed() == ["1: 100 g of 112"]
  bench.play("112, recall 1")
  expect bench.orders() == ["print 1.1: 100 g, tare 12, 189c"] and bench.label_numbers == [1]
}

test "a package that has just left doesn't pass its number on, even if it's canceled" {
  var bench = after("0, 12, ham, 112, print, 0")
  bench.lean(997)
  bench.play("112")
  expect bench.shown().number == 999
  bench.play("confirm 1")
  bench.play(each("print", "cancel"))
  bench.play("0")
  expect bench.shown().number == 2
}

test "a label that's stuck in the printer isn't taken for a later package's with its number" {
  var bench = Bench(is_printer_slow: true)
  for _ in 0..51 { bench.play("0, 12, ham, 112, print, 0") }
  bench.lean(948)
  bench.play("0, 12, cheddar, 92")
  expect bench.shown().number == 1
  bench.play("0, paper out")
  expect bench.orders() == ["print 1.1: 100 g, tare 12, 189c", "void 1.1"]
  expect bench.shown().owed.all(owed => owed.number != 1)
}
