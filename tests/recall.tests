// Any of the last 50 packages can be named by its number.

import /src/contents { Item }
import /src/kept { Owed }
import ./bench { Bench, Food, after, after_two_sales }

test "an earlier package comes back, and is then the last to leave" {
  var bench = after_two_sales()
  bench.play("112, recall 1")
  expect bench.shown().number == 1 and bench.weights() == (12, 100)
  expect bench.orders() == [] and bench.shown().prompt == :take_package
  bench.play("92")
  expect bench.orders() == ["void 1.1"]
  bench.play("print")
  expect bench.orders() == ["print 1.2: 80 g, tare 12, 151c"]
  bench.play("0, 92, same package")
  expect bench.orders() == [] and bench.shown().number == 1
}

test "a recall is refused for the first reason that applies" {
  var bench = after_two_sales()
  expect bench.refusal("recall {each(1, 7)}") == :not_settled
  bench.play("9")
  expect bench.refusal("confirm 1") == :no_package and bench.refusal("recall 1") == :no_package
  bench.play("112")
  expect bench.refusal("recall 7") == :no_package
  expect bench.refusal("recall 2") == :not_old_weight(92)
  bench.play("olives, 150")
  expect bench.refusal("recall 1") == :sale_under_way
  expect bench.refusal("confirm {each(Int.min_value(), -1, 0, 3, Int.max_value())}") == :no_package
  expect bench.orders() == [] and bench.shown().number == 3 and bench.weights() == (112, 38)
}

test "an unconfirmed recall allows for the wobble, and no more" {
  var bench = after_two_sales()
  bench.play("{each(109, 115)}")
  expect bench.refusal("recall 1") == :not_old_weight(112)
  bench.play("0, {each(110, 114)}, recall 1")
  expect bench.orders() == [] and bench.weights() == (12, 100)
}

test "only the keys since a load last left count for a recalled package" {
  var bench = after("0, 12, ham, 112, print, 0, 12, ham at 990, 62, print, 0")
  expect bench.orders() == ["print 1.1: 100 g, tare 12, 189c", "print 2.1: 50 g, tare 12, 50c"]
  bench.play("cheddar, 162")
  expect bench.refusal("recall 1") == :not_old_weight(112)
  bench.play("confirm 1")
  expect bench.orders() == []
  bench.play("print")
  expect bench.orders() == ["void 1.1", "print 1.2: 100+50 g, tare 12, 262c"]
}

test "a price that's keyed for one recalled package leaves the others alone" {
  var bench = Bench()
  for _ in 0..2 { bench.play("0, 12, ham, 112, print, 0") }
  _ = bench.orders()
  bench.play("ham at 990, 112, recall 1")
  expect bench.orders() == ["void 1.1"]
  bench.play("0, 112, recall 2")
  expect bench.orders() == [] and bench.shown().prompt == :take_package
}

test "no package takes the place of a recalled one, even emptied, until that's canceled" {
  var bench = after_two_sales()
  bench.play("112, recall 1, {each(12, 92)}")
  key = each("confirm 2", "same package")
  expect bench.refusal(key) == :sale_under_way and bench.refusal("confirm 1") == :no_package
  bench.play("cancel")
  bench.play(key)
  expect bench.shown().number == 2
}

test "no package is recalled in place of an emptied one that came back as the same package" {
  var bench = after_two_sales()
  bench.play("12, same package")
  expect bench.refusal("confirm 1") == :sale_under_way
  expect bench.refusal("same package") == :no_package
}

test "the same-package key doesn't move on once the last package is back" {
  var bench = after_two_sales()
  bench.play("92")
  bench.play(each("recall 2", "same package"))
  bench.play("cancel, 0, 112")
  expect bench.shown().prompt == :choose_product and bench.refusal("same package") == :no_package
  expect bench.refusal("confirm 2") == :no_package
  bench.play("recall 1")
}

test "a key that's pressed before a recall can't explain a loss that the package left above" {
  var bench = after("0, 12, ham, 112, cheddar, 12, 132, 0, 30, olives, 180, print, 0, ham, 132")
  expect bench.refusal("recall 1") == :not_old_weight(112)
  bench.play("confirm 1")
  expect bench.shown().prompt == :too_much_removed(100)
  bench.play("ham, print")
  expect bench.orders() == ["print 2.1: 150 g, tare 30, 180c", "print 1.1: 120 g, tare 12, 174c"]
}

test "the earliest of 51 packages is forgotten, and every label stays valid" {
  var bench = Bench()
  for _ in 0..51 { bench.play("0, 12, ham, 112, print, 0") }
  bench.play("112")
  expect bench.refusal("recall 1") == :no_package and bench.refusal("void 1") == :no_package
  bench.play("recall 2")
  expect bench.orders() == List.filled_by(51, at => "print {at + 1}.1: 100 g, tare 12, 189c")
}

test "a package that keeps coming back outlasts later ones, and its revisions go on" {
  var bench = after("0, 12, ham, 112, print, 0")
  for revision in 1..=3 {
    for _ in 0..49 { bench.play("0, 12, cheddar, 92, print, 0") }
    _ = bench.orders()
    bench.play("112, recall 1, void label, print")
    expect bench.orders() == ["void 1.{revision}", "print 1.{revision + 1}: 100 g, tare 12, 189c"]
  }
}

test "a label that's stuck in the printer is still voided after its package is forgotten" {
  var bench = Bench(is_printer_slow: true)
  for _ in 0..52 { bench.play("0, 12, ham, 112, print, 0") }
  bench.play("paper out")
  expect bench.orders() == ["print 1.1: 100 g, tare 12, 189c", "void 1.1"]
}

test "a package is voided by its number during another sale, and can still come back" {
  var bench = after_two_sales()
  bench.play("0, 12, olives, 62, void 1")
  expect bench.orders() == ["void 1.1"]
  expect bench.shown().number == 3 and bench.weights() == (12, 50)
  expect bench.refusal("void {each(3, 4, 0, -1)}") == :no_package
  bench.play("print")
  expect bench.orders() == ["print 3.1: 50 g, tare 12, 60c"]
  bench.play("0, 112, recall 1")
  expect bench.orders() == [] and bench.shown().prompt == :press_print
  bench.play("print")
  expect bench.orders() == ["print 1.2: 100 g, tare 12, 189c"]
}

test "voiding by number works whatever the scale and the printer are doing" {
  var bench = after_two_sales()
  bench.play(each("tick", "paper out"))
  bench.play("bump {each(0, 500)}")
  bench.now_ms += each(0, 5000)
  bench.play("void 2")
  expect bench.orders() == ["void 2.1"] and bench.refusal("void 2") == :no_label
}

test "voiding by number withdraws a waiting replacement too" {
  var bench = after("0, 12, ham, 112, print, paper out, 132, print, 0, void 1, paper loaded, 132")
  bench.play("recall 1")
  expect bench.orders() == ["print 1.1: 100 g, tare 12, 189c", "void 1.1"]
}

test "a label that's voided by number in the printer is neither voided again nor replaced" {
  var bench = Bench(is_printer_slow: true)
  bench.play("0, 12, ham, 112, print, 0, void 1, paper out, paper loaded, 112, recall 1")
  expect bench.orders() == ["print 1.1: 100 g, tare 12, 189c", "void 1.1"]
}

test "voiding by number loses neither void, if a clock that jumps makes a replacement due" {
  var bench = after_two_sales()
  bench.play("0, 12, olives, 62, print, 112")
  bench.now_ms += 5000
  bench.play("print")
  bench.now_ms -= 5000
  _ = bench.orders()
  bench.play("void 1, bump 112")
  expect bench.orders() == ["void 1.1", "void 3.1", "print 3.2: 100 g, tare 12, 120c"]
}

fn with_three_owed() -> Bench {
  var bench = after("paper out, 0, 12, ham, 112, print, 0, 12, cheddar, 92, print, 0")
  bench.play("30, olives, 180, print, 0")
  bench
}

test "three packages that are weighed with the paper out each get their label" {
  var bench = with_three_owed()
  bench.play("paper loaded")
  expect bench.shown().owed == [
    Owed { number: 1, old_weight: 112, items: [Item { product: Food.ham.product, grams: 100 }] },
    Owed { number: 2, old_weight: 92, items: [Item { product: Food.cheddar.product, grams: 80 }] },
    Owed { number: 3, old_weight: 180, items: [Item { product: Food.olives.product, grams: 150 }] },
  ]

  bench.play("92")
  expect bench.orders() == [] and bench.shown().prompt == :recall_or_product(2)
  bench.play("recall 2")
  expect bench.orders() == ["print 2.1: 80 g, tare 12, 116c"]
  bench.play("0")
  expect bench.owed() == ["1: 100 g of 112", "3: 150 g of 180"]
  expect bench.shown().prompt == :put_package_back
  bench.play("180")
  expect bench.shown().prompt == :recall_or_product(3)
  bench.play("recall 3")
  expect bench.orders() == ["print 3.1: 150 g, tare 30, 180c"]
  bench.play("0, 113, recall 1")
  expect bench.orders() == ["print 1.1: 100 g, tare 12, 189c"]
  bench.play("0")
  expect bench.owed() == [] and bench.shown().prompt == :place_container
}

test "a label that's spoiled after its package left is owed, until it's withdrawn" {
  var bench = Bench(is_printer_slow: true)
  bench.play("0, 12, ham, 112, print, 0, 12, cheddar, 92, 0, 12, olives, 62")
  expect bench.orders() == ["print 1.1: 100 g, tare 12, 189c"] and bench.owed() == []
  bench.play("paper out")
  expect bench.orders() == ["void 1.1"] and bench.owed() == ["1: 100 g of 112"]
  bench.play("void 1")
  expect bench.orders() == [] and bench.owed() == []
  expect bench.refusal("void {each(1, 2)}") == :no_label
}

test "owed packages are listed in the order that they last left" {
  var bench = Bench(is_printer_slow: true)
  for _ in 0..3 { bench.play("0, 12, ham, 112, print, 0") }
  bench.play("112, recall 2")
  expect bench.owed() == ["3: 100 g of 112"]
  bench.play("0, paper out")
  expect bench.shown().owed.map(owed => owed.number) == [1, 3, 2]
}

test "an owed replacement lists what was approved, and not what was added since" {
  var bench = after("0, 12, ham, 112, print, paper out, cheddar, 162, print, 170, 0")
  expect bench.owed() == ["1: 100+50 g of 170"]
  bench.play("cancel")
  expect bench.owed() == []
}

test "an owed package that comes back lighter doesn't get its label" {
  var bench = with_three_owed()
  bench.play("paper loaded, 100, confirm 1")
  expect bench.orders() == [] and bench.shown().prompt == :press_print
  bench.play("0")
  expect bench.shown().owed.map(owed => owed.number) == [2, 3]
}

test "all 50 kept packages outlast a printer that runs out" {
  var bench = after("paper out")
  for _ in 0..51 { bench.play("0, 12, ham, 112, print, 0") }
  bench.play("paper loaded")
  expect bench.owed() == List.filled_by(50, at => "{at + 2}: 100 g of 112")
  for number in 2..=51 {
    bench.play("0, 112, recall {number}")
    expect bench.orders() == ["print {number}.1: 100 g, tare 12, 189c"]
  }

  expect bench.owed() == []
}

test "an earlier package is asked back only with paper, and while no product is chosen" {
  var bench = with_three_owed()
  bench.play("cancel")
  expect bench.shown().prompt == :place_container
  bench.play("paper loaded")
  expect bench.shown().prompt == :put_package_back
  bench.play("ham")
  expect bench.shown().prompt == :place_container
}

test "a recall is offered within the wobble, unless the only match is the last to leave" {
  var bench = with_three_owed()
  bench.play(each("tick", "paper loaded"))
  bench.play("{each(110, 114)}")
  expect bench.shown().prompt == :recall_or_product(1)
  bench.play("{each(109, 115, 180)}")
  expect bench.shown().prompt == :same_package_or_product
}

test "a recall isn't offered once a product or container key is in force" {
  var bench = with_three_owed()
  bench.play("112, container")
  expect bench.shown().prompt == :adding_containers
  bench.play("ham")
  expect bench.shown().prompt == :add_product
}

test "an earlier package that's owed nothing isn't asked about" {
  var bench = after("0, 12, ham, 112, 0, 12, cheddar, 92, print, 0")
  expect bench.shown().prompt == :place_container
  bench.play("112")
  expect bench.shown().prompt == :choose_product
}

test "lifting the tub undoes a wrong recall while the paper is out" {
  var bench = after("paper out, 0, 12, ham, 112, print, 0, 12, cheddar, 112, print, 0")
  bench.play("112, recall 1")
  expect bench.refusal("recall 2") == :sale_under_way
  bench.play("0")
  expect bench.orders() == [] and bench.owed() == ["2: 100 g of 112", "1: 100 g of 112"]
  bench.play("paper loaded, 112, recall 2")
  expect bench.orders() == ["print 2.1: 100 g, tare 12, 145c"]
  expect bench.owed() == ["1: 100 g of 112"]
}
