// Something comes off after a lid has gone on under the container key.

import ./bench { after, with_labelled_ham }

test "a slice that's removed after the lid goes on isn't charged for" {
  var bench = with_labelled_ham()
  bench.play("container, 117, 102")
  expect bench.orders() == ["void 1.1"] and bench.shown().prompt == :too_much_removed(15)
  bench.play("print")
  expect bench.orders() == []

  (key, label) = each(("ham", "85 g, tare 17, 161c"), ("container", "100 g, tare 2, 189c"))
  bench.play("{key}, print")
  expect bench.orders() == ["print 1.2: {label}"]
}

test "the containers can fall back to what they weighed before the lid, less the wobble" {
  var bench = after("0, 12, ham, 112, container, 117, 110, print")
  expect bench.orders() == ["print 1.1: 100 g, tare 10, 189c"]

  bench = after("0, 12, ham, 112, container, 117, 109, print")
  expect bench.orders() == [] and bench.shown().prompt == :too_much_removed(8)
}

test "a tray can come off before anything has been added" {
  var bench = after("0, 40, ham, 140, container, 112, print")
  expect bench.orders() == ["print 1.1: 100 g, tare 12, 189c"]
}

test "only the first rise counts, and a lid that's put back ends the loss" {
  var bench = after("0, 12, ham, 112, container, 117, 147, 112, 117, 102")
  expect bench.shown().prompt == :too_much_removed(15)
  bench.play("117, print")
  expect bench.orders() == ["print 1.1: 100 g, tare 17, 189c"]
}

test "each press of the container key starts afresh, on the scale or off it" {
  script = each("container, 112", "0, container, 112, same package")
  var bench = after("0, 40, ham, 140, container, 145, {script}, print")
  expect bench.orders() == ["print 1.1: 100 g, tare 12, 189c"]
}

test "a lid that went on stays with a lifted package, even one that got it off the scale" {
  var bench = with_labelled_ham()
  bench.play(each("container, 117, 0, 102, same package", "0, container, 117, same package, 102"))
  expect bench.orders() == ["void 1.1"] and bench.shown().prompt == :too_much_removed(15)
}

test "a package with no food can lose any of its containers" {
  var bench = after("0, 40, ham, container, 45, 12")
  expect bench.weights() == (12, 0) and bench.shown().prompt == :adding_containers
}

test "a key explains a fall after a lid from above the old weight too" {
  (key, weights) = each(("ham", (45, 85)), ("container", (30, 100)))
  expect after("0, 12, ham, 112, container, 117, 102, 130, {key}").weights() == weights
}

test "a lid doesn't change what counts as a leftover" {
  var bench = after("0, 40, ham, 60, container, 65, 20")
  expect bench.shown().number == 1 and bench.shown().prompt == :too_much_removed(45)
  bench = after("0, 40, ham, 60, container, 65, 19")
  expect bench.shown().number == 2 and bench.weights() == (19, 0)
}
