// More is removed than the keys account for, and then something else is added.

import /src/events { Prompt }
import ./bench { after }

test "cheddar that takes the ham's place isn't sold as ham" {
  var bench = after("0, 12, ham, 112, cheddar")
  for (gross, missing) in [(12, 100), (42, 70), (72, 40), (102, 10), (132, 100)] {
    bench.play("{gross}")
    expect bench.shown().prompt == :too_much_removed(missing)
  }

  bench.play("print")
  expect bench.orders() == []
  expect bench.refusal("olives") == :impossible_weight
  bench.play("ham")
  expect bench.weights() == (12, 120) and bench.orders() == []
  bench.play("print")
  expect bench.orders() == ["print 1.1: 120 g, tare 12, 174c"]
}

test "the rise goes to the product that was in force, and the loss to the one that's keyed" {
  (food, label) = each(
    ("ham", "print 1.1: 80+50 g, tare 12, 224c"),
    ("cheddar", "print 1.1: 100+30 g, tare 12, 233c"),
  )
  var bench = after("0, 12, ham, 112, cheddar, 92, 142")
  expect bench.shown().prompt == :too_much_removed(20) and bench.weights() == (12, 100)
  bench.play("{food}, print")
  expect bench.orders() == [label]
}

test "a slice that's put back needs no key" {
  var bench = after("0, 12, ham, 112, cheddar, 92, 112, 142, print")
  expect bench.orders() == ["print 1.1: 100+30 g, tare 12, 233c"]
}

test "the loss reaches down to the lowest weight that has settled, and not to a bump" {
  var bench = after("0, 12, ham, 112, cheddar, 92, 142, 72, 102, bump 30, 152")
  expect bench.shown().prompt == :too_much_removed(40)
  bench.play("ham, print")
  expect bench.orders() == ["print 1.1: 60+80 g, tare 12, 229c"]
}

test "wobble above the old weight is still the slice put back" {
  var bench = after("0, 12, ham, 112, cheddar, 92, {each(113, 114)}, print")
  expect bench.orders() == ["print 1.1: 100 g, tare 12, 189c"]
}

test "a hand above the old weight leaves the loss as it was" {
  var bench = after("0, 12, ham, 112, cheddar, 92, 800, 92, ham, print")
  expect bench.orders() == ["print 1.1: 80 g, tare 12, 151c"]
}

test "the container key takes a loss from the containers, if they weigh enough" {
  var bench = after("0, 12, ham, 112, cheddar, 100, 142, container")
  expect bench.weights() == (0, 142) and bench.shown().prompt == :adding_containers

  bench = after("0, 12, ham, 112, cheddar, 99, 142")
  expect bench.refusal("container") == :impossible_weight
}

test "a lid that goes on above a loss is container" {
  var bench = after("0, 12, ham, 112, cheddar, container, 92, 122, ham, print")
  expect bench.orders() == ["print 1.1: 80 g, tare 42, 151c"]
}

test "a key that's refused above a loss changes nothing" {
  var bench = after("0, 12, ham, 112, cheddar, 92, 142")
  key = each("container weighs 12", "container weighs 0", "container", "olives")
  expect bench.refusal(key) == :impossible_weight
  expect bench.shown().prompt == :too_much_removed(20)
  bench.play("ham, print")
  expect bench.orders() == ["print 1.1: 80+50 g, tare 12, 224c"]
}

test "a loss stays with a lifted package, and what's added meanwhile follows its key" {
  var bench = after("0, 12, ham, 112, cheddar, 92, 0, olives, 142, same package, print")
  expect bench.orders() == [] and bench.shown().prompt == :too_much_removed(20)
  bench.play("ham, print")
  expect bench.orders() == ["print 1.1: 80+50 g, tare 12, 211c"]
}

test "a key that's pressed while the package is away can't turn its cheddar into ham" {
  var bench = after("0, 12, ham, 112, cheddar, 12, 132, 0")
  bench.play(each("ham", "cheddar", "container"))
  bench.play("132, same package")
  expect bench.shown().prompt == :too_much_removed(100)
  bench.play("ham, print")
  expect bench.orders() == ["print 1.1: 120 g, tare 12, 174c"]
}

test "a package that comes back below its old weight follows the keys, whatever it left at" {
  var bench = after("0, 12, ham, 112, cheddar, 92, 142, 0, ham, 92, same package")
  expect bench.weights() == (12, 80) and bench.shown().prompt == :press_print
}

test "a price that's keyed off the scale counts for a package that left above a loss" {
  var bench = after("0, 12, ham, 112, cheddar, 92, 142, 0")
  bench.play("cheddar at 1000, 142, same package, ham, print")
  expect bench.orders() == ["print 1.1: 80+50 g, tare 12, 201c"]
}

test "a gram of wobble in the emptied tub sells none of the food that was taken out" {
  var bench = after("0, 12, ham, 112, cheddar, {each(10, 11, 13, 14)}, 132, ham, print")
  expect bench.orders() == ["print 1.1: 120 g, tare 12, 174c"]
}

test "nor does it if the loss is explained before the refill" {
  var bench = after("0, 12, ham, 112, cheddar, {each(11, 13)}, ham")
  expect bench.weights() == (12, 0) and bench.shown().prompt == :add_product
  bench.play("cheddar, 132, print")
  expect bench.orders() == ["print 1.1: 120 g, tare 12, 174c"]
}

test "more than the wobble in the emptied tub is food" {
  var bench = after("0, 12, ham, 112, cheddar, 15, 132, ham, print")
  expect bench.orders() == ["print 1.1: 3+117 g, tare 12, 176c"]
}

test "a loss is all of a product only within the wobble, and only of one that's in the package" {
  (gross, net) = each((29, 120), (30, 20), (34, 20), (35, 23))
  var bench = after("0, 12, ham, 112, cheddar, 132, olives, {gross}, ham")
  expect bench.weights() == (12, net)

  bench = after("0, 12, ham, 112, cheddar")
  for _ in 0..5 { bench.play("bump 109 111") }
  bench.play("142")
  expect bench.shown().prompt == :too_much_removed(2)
  expect bench.refusal("olives") == :impossible_weight
}

test "the difference goes to a lid, if that's what was added since" {
  var bench = after("0, 12, ham, 112, cheddar, 132, container, {each(31, 33)}, 142, ham, print")
  expect bench.orders() == ["print 1.1: 20 g, tare 122, 29c"]
}

test "a product has all gone even if the readings stray too far to count as the rest" {
  (readings, weights, prompt): (Str, (Int, Int), Prompt) =
    each(("33 35", (14, 20), :add_product), ("29 31", (12, 20), :too_much_removed(2)))
  var bench = after("0, 12, ham, 112, cheddar, 132, olives")
  for _ in 0..5 { bench.play("bump {readings}") }
  bench.play("ham")
  expect bench.weights() == weights and bench.shown().prompt == prompt
}

test "a light sheet that has lost all its food isn't taken for an empty scale" {
  var bench = after("0, 103, ham, container weighs 3, cheddar, 5, ham")
  expect bench.weights() == (5, 0) and bench.shown().prompt == :add_product
}

test "a loss of a whole product outlasts another sale" {
  var bench = after("0, 12, ham, 112, cheddar, 13, 0, 30, olives, 180, 0, 132, confirm 1")
  expect bench.shown().prompt == :too_much_removed(99)
  bench.play("ham, print")
  expect bench.orders() == ["print 1.1: 120 g, tare 12, 174c"]
  expect bench.label_lines() == ["cheddar 120 g, 174c"]
}
