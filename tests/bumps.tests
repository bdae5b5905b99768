// A bump or a lean dies away gradually, so that its last reading is near the weight at rest.

import ./bench { Bench, after }

fn Bench.is_still_sold(edit self, net: Int) -> Bool {
  shown = @shown()
  @orders() == [] and (shown.number, shown.net) == (1, net) and shown.prompt == :take_package
}

test "a bump that dies away gradually doesn't void the label" {
  var bench = after("0, 12, ham, bump 114, 112, print")
  expect bench.orders() == ["print 1.1: 101 g, tare 12, 191c"]
  for bump in [140, 0] {
    bench.play("bump {bump}, bump 110, 112")
    expect bench.is_still_sold(101)
  }

  bench.play("110")
  expect bench.orders() == ["void 1.1"] and bench.shown().net == 98
}

test "a lean that dies away gradually doesn't hold back a waiting label" {
  var bench = after("paper out, 0, 12, ham, bump 110, 112, print, 400, bump 114, 112, paper loaded")
  expect bench.orders() == ["print 1.1: 99 g, tare 12, 187c"]
}

test "a lean that dies away gradually adds none of the next product" {
  var bench = after("0, 12, ham, bump 110, 112, cheddar, 400, bump 114, 112, print")
  expect bench.orders() == ["print 1.1: 99 g, tare 12, 187c"]
}

test "a package that's put back with a bump is offered, and gets its owed label" {
  var bench = after("paper out, 0, 12, ham, bump 110, 112, print, 0, paper loaded")
  bench.play("12, cheddar, 0, bump 114, 112")
  expect bench.shown().prompt == :recall_or_product(1)
  bench.play("recall 1")
  expect bench.orders() == ["print 1.1: 99 g, tare 12, 187c"]
}

test "a bump doesn't void the label of a package with only a few grams of something" {
  var bench = after(
    each("0, 12, ham, 112, print, cheddar, 115, ham", "0, 12, ham, 15, print, cheddar, 115, ham")
  )
  expect bench.orders().size == 1
  bench.play("bump 140, {each(113, 114)}")
  expect bench.orders() == [] and bench.weights() == (12, 103)
}
