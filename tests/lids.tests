// Something comes off after a lid has gone on under the container key.

import ./bench { after, sold }

test "a slice that's removed after the lid goes on isn't charged for" {
  var bench = sold()
  bench.play("container, 117, 102")
  expect bench.orders() == ["void 1.1"] and bench.shown().prompt == :too_much_removed(15)
  bench.play("print")
  expect bench.orders() == []

  (key, label) = each(("ham", "85 g, tare 17, 161c"), ("container", "100 g, tare 2, 189c"))
  bench.play("{key}, print")
  expect bench.orders() == ["print 1.2: {label}"]
}

test "the containers can fall back to what they weighed before the lid, less the wobble" {
  var bench = after("0, 12, ham, 112, container, 117, 110, print")
  expect bench.orders() == ["print 1.1: 100 g, tare 10, 189c"]

  bench = after("0, 12, ham, 112, container, 117, 109, print")
  expect bench.orders() == [] and bench.shown().prompt == :too_much_removed(8)
}

test "a tray can come off before anything has been added" {
  var bench = after("0, 40, ham, 140, container, 112, print")
  expect bench.orders() == ["print 1.1: 100 g, tare 12, 189c"]
}
