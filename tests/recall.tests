// Any of the last 50 packages can be named by its number.

import /src/contents { Item, Product }
import /src/kept { Owed }
import ./bench { after, Bench, confirm, recall }

const ham = Product { code: 1, cents_per_kg: 1890 }
const cheap_ham = Product { code: 1, cents_per_kg: 990 }
const cheddar = Product { code: 2, cents_per_kg: 1450 }
const olives = Product { code: 3, cents_per_kg: 1200, is_sliced: false }

fn after_two_sales() -> Bench {
  var bench = Bench {}
  bench.sell(12, ham, 112)
  bench.sell(12, cheddar, 92)
  expect bench.orders() == ["print 1.1: 100 g, tare 12, 189c", "print 2.1: 80 g, tare 12, 116c"]
  bench
}

test "an earlier package comes back, and is then the last to leave" {
  var bench = after_two_sales()
  bench.rest([112])
  bench.press(recall(1))
  expect bench.shown().number == 1 and bench.weights() == (12, 100)
  expect bench.orders() == [] and bench.shown().prompt == :take_package
  bench.rest([92])
  expect bench.orders() == ["void 1.1"]
  bench.press(:print)
  expect bench.orders() == ["print 1.2: 80 g, tare 12, 151c"]
  bench.rest([0, 92])
  bench.press(:same_package)
  expect bench.orders() == [] and bench.shown().number == 1
}

test "a recall is refused for the first reason that applies" {
  var bench = after_two_sales()
  expect bench.try_key(recall(each(1, 7))) == :not_settled
  bench.rest([9])
  expect bench.try_key(confirm(1)) == :no_package and bench.try_key(recall(1)) == :no_package
  bench.rest([112])
  expect bench.try_key(recall(7)) == :no_package
  expect bench.try_key(recall(2)) == :not_old_weight(92)
  bench.press(:product(olives))
  bench.rest([150])
  expect bench.try_key(recall(1)) == :sale_under_way
  expect bench.try_key(confirm(each(Int.min_value(), -1, 0, 3, Int.max_value()))) == :no_package
  expect bench.orders() == [] and bench.shown().number == 3 and bench.weights() == (112, 38)
}

test "an unconfirmed recall allows for the wobble, and no more" {
  var bench = after_two_sales()
  bench.rest([each(109, 115)])
  expect bench.try_key(recall(1)) == :not_old_weight(112)
  bench.rest([0, each(110, 114)])
  bench.press(recall(1))
  expect bench.orders() == [] and bench.weights() == (12, 100)
}

test "only the keys since a load last left count for a recalled package" {
  var bench = Bench {}
  bench.sell(12, ham, 112)
  bench.sell(12, cheap_ham, 62)
  expect bench.orders() == ["print 1.1: 100 g, tare 12, 189c", "print 2.1: 50 g, tare 12, 50c"]
  bench.press(:product(cheddar))
  bench.rest([162])
  expect bench.try_key(recall(1)) == :not_old_weight(112)
  bench.press(confirm(1))
  expect bench.orders() == []
  bench.press(:print)
  expect bench.orders() == ["void 1.1", "print 1.2: 100+50 g, tare 12, 262c"]
}

test "a price that's keyed for one recalled package leaves the others alone" {
  var bench = Bench {}
  for _ in 0..2 { bench.sell(12, ham, 112) }
  _ = bench.orders()
  bench.press(:product(cheap_ham))
  bench.rest([112])
  bench.press(recall(1))
  expect bench.orders() == ["void 1.1"]
  bench.rest([0, 112])
  bench.press(recall(2))
  expect bench.orders() == [] and bench.shown().prompt == :take_package
}

test "no package takes the place of a recalled one, even emptied, until that's canceled" {
  var bench = after_two_sales()
  bench.rest([112])
  bench.press(recall(1))
  bench.rest([each(12, 92)])
  key = each(confirm(2), :same_package)
  expect bench.try_key(key) == :sale_under_way and bench.try_key(confirm(1)) == :no_package
  bench.press(:cancel)
  bench.press(key)
  expect bench.shown().number == 2
}

test "no package is recalled in place of an emptied one that came back as the same package" {
  var bench = after_two_sales()
  bench.rest([12])
  bench.press(:same_package)
  expect bench.try_key(confirm(1)) == :sale_under_way
  expect bench.try_key(:same_package) == :no_package
}

test "the same-package key doesn't move on once the last package is back" {
  var bench = after_two_sales()
  bench.rest([92])
  bench.press(each(recall(2), :same_package))
  bench.press(:cancel)
  bench.rest([0, 112])
  expect bench.shown().prompt == :choose_product and bench.try_key(:same_package) == :no_package
  expect bench.try_key(confirm(2)) == :no_package
  bench.press(recall(1))
}

test "a key that's pressed before a recall can't explain a loss that the package left above" {
  var bench = Bench {}
  bench.fill(12, ham, 112)
  bench.press(:product(cheddar))
  bench.rest([12, 132])
  bench.sell(30, olives, 180)
  bench.press(:product(ham))
  bench.rest([132])
  expect bench.try_key(recall(1)) == :not_old_weight(112)
  bench.press(confirm(1))
  expect bench.shown().prompt == :too_much_removed(100)
  bench.press(:product(ham))
  bench.press(:print)
  expect bench.orders() == ["print 2.1: 150 g, tare 30, 180c", "print 1.1: 120 g, tare 12, 174c"]
}

test "the earliest of 51 packages is forgotten, and every label stays valid" {
  var bench = Bench {}
  for _ in 0..51 { bench.sell(12, ham, 112) }
  bench.rest([112])
  expect bench.try_key(recall(1)) == :no_package and bench.try_key(:void_package(1)) == :no_package
  bench.press(recall(2))
  expect bench.orders() == List.filled_by(51, at => "print {at + 1}.1: 100 g, tare 12, 189c")
}

test "a package that keeps coming back outlasts later ones, and its revisions go on" {
  var bench = Bench {}
  bench.sell(12, ham, 112)
  for revision in 1..=3 {
    for _ in 0..49 { bench.sell(12, cheddar, 92) }
    _ = bench.orders()
    bench.rest([112])
    bench.press(recall(1))
    bench.press(:void_label)
    bench.press(:print)
    expect bench.orders() == ["void 1.{revision}", "print 1.{revision + 1}: 100 g, tare 12, 189c"]
  }
}

test "a label that's stuck in the printer is still voided after its package is forgotten" {
  var bench = Bench { is_printer_slow: true }
  for _ in 0..52 { bench.sell(12, ham, 112) }
  bench.send(:paper_out)
  expect bench.orders() == ["print 1.1: 100 g, tare 12, 189c", "void 1.1"]
}

test "a package is voided by its number during another sale, and can still come back" {
  var bench = after_two_sales()
  bench.fill(12, olives, 62)
  bench.press(:void_package(1))
  expect bench.orders() == ["void 1.1"]
  expect bench.shown().number == 3 and bench.weights() == (12, 50)
  expect bench.try_key(:void_package(each(3, 4, 0, -1))) == :no_package
  bench.press(:print)
  expect bench.orders() == ["print 3.1: 50 g, tare 12, 60c"]
  bench.rest([0, 112])
  bench.press(recall(1))
  expect bench.orders() == [] and bench.shown().prompt == :press_print
  bench.press(:print)
  expect bench.orders() == ["print 1.2: 100 g, tare 12, 189c"]
}

test "voiding by number works whatever the scale and the printer are doing" {
  var bench = after_two_sales()
  bench.send(each(:tick, :paper_out))
  bench.shake([each(0, 500)])
  bench.now_ms += each(0, 5000)
  bench.press(:void_package(2))
  expect bench.orders() == ["void 2.1"] and bench.try_key(:void_package(2)) == :no_label
}

test "voiding by number withdraws a waiting replacement too" {
  var bench = Bench {}
  bench.fill(12, ham, 112)
  bench.press(:print)
  bench.send(:paper_out)
  bench.rest([132])
  bench.press(:print)
  bench.rest([0])
  bench.press(:void_package(1))
  bench.send(:paper_loaded)
  bench.rest([132])
  bench.press(recall(1))
  expect bench.orders() == ["print 1.1: 100 g, tare 12, 189c", "void 1.1"]
}

test "a label that's voided by number in the printer is neither voided again nor replaced" {
  var bench = Bench { is_printer_slow: true }
  bench.sell(12, ham, 112)
  bench.press(:void_package(1))
  bench.send(:paper_out)
  bench.send(:paper_loaded)
  bench.rest([112])
  bench.press(recall(1))
  expect bench.orders() == ["print 1.1: 100 g, tare 12, 189c", "void 1.1"]
}

test "voiding by number loses neither void, if a clock that jumps makes a replacement due" {
  var bench = after_two_sales()
  bench.fill(12, olives, 62)
  bench.press(:print)
  bench.rest([112])
  bench.now_ms += 5000
  bench.press(:print)
  bench.now_ms -= 5000
  _ = bench.orders()
  bench.press(:void_package(1))
  bench.shake([112])
  expect bench.orders() == ["void 1.1", "void 3.1", "print 3.2: 100 g, tare 12, 120c"]
}

fn with_three_owed() -> Bench {
  var bench = Bench {}
  bench.send(:paper_out)
  bench.sell(12, ham, 112)
  bench.sell(12, cheddar, 92)
  bench.sell(30, olives, 180)
  bench
}

test "three packages that are weighed with the paper out each get their label" {
  var bench = with_three_owed()
  bench.send(:paper_loaded)
  expect bench.shown().owed == [
    Owed { number: 1, old_weight: 112, items: [Item { product: ham, grams: 100 }] },
    Owed { number: 2, old_weight: 92, items: [Item { product: cheddar, grams: 80 }] },
    Owed { number: 3, old_weight: 180, items: [Item { product: olives, grams: 150 }] },
  ]

  bench.rest([92])
  expect bench.orders() == [] and bench.shown().prompt == :recall_or_product(2)
  bench.press(recall(2))
  expect bench.orders() == ["print 2.1: 80 g, tare 12, 116c"]
  bench.rest([0])
  expect bench.owed() == ["1: 100 g of 112", "3: 150 g of 180"]
  expect bench.shown().prompt == :put_package_back
  bench.rest([180])
  expect bench.shown().prompt == :recall_or_product(3)
  bench.press(recall(3))
  expect bench.orders() == ["print 3.1: 150 g, tare 30, 180c"]
  bench.rest([0, 113])
  bench.press(recall(1))
  expect bench.orders() == ["print 1.1: 100 g, tare 12, 189c"]
  bench.rest([0])
  expect bench.owed() == [] and bench.shown().prompt == :place_container
}

test "a label that's spoiled after its package left is owed, until it's withdrawn" {
  var bench = Bench { is_printer_slow: true }
  bench.sell(12, ham, 112)
  bench.fill(12, cheddar, 92)
  bench.fill(12, olives, 62)
  expect bench.orders() == ["print 1.1: 100 g, tare 12, 189c"] and bench.owed() == []
  bench.send(:paper_out)
  expect bench.orders() == ["void 1.1"] and bench.owed() == ["1: 100 g of 112"]
  bench.press(:void_package(1))
  expect bench.orders() == [] and bench.owed() == []
  expect bench.try_key(:void_package(each(1, 2))) == :no_label
}

test "owed packages are listed in the order that they last left" {
  var bench = Bench { is_printer_slow: true }
  for _ in 0..3 { bench.sell(12, ham, 112) }
  bench.rest([112])
  bench.press(recall(2))
  expect bench.owed() == ["3: 100 g of 112"]
  bench.rest([0])
  bench.send(:paper_out)
  expect bench.shown().owed.map(owed => owed.number) == [1, 3, 2]
}

test "an owed replacement lists what was approved, and not what was added since" {
  var bench = Bench {}
  bench.fill(12, ham, 112)
  bench.press(:print)
  bench.send(:paper_out)
  bench.press(:product(cheddar))
  bench.rest([162])
  bench.press(:print)
  bench.rest([170, 0])
  expect bench.owed() == ["1: 100+50 g of 170"]
  bench.press(:cancel)
  expect bench.owed() == []
}

test "an owed package that comes back lighter doesn't get its label" {
  var bench = with_three_owed()
  bench.send(:paper_loaded)
  bench.rest([100])
  bench.press(confirm(1))
  expect bench.orders() == [] and bench.shown().prompt == :press_print
  bench.rest([0])
  expect bench.shown().owed.map(owed => owed.number) == [2, 3]
}

test "all 50 kept packages outlast a printer that runs out" {
  var bench = Bench {}
  bench.send(:paper_out)
  for _ in 0..51 { bench.sell(12, ham, 112) }
  bench.send(:paper_loaded)
  expect bench.owed() == List.filled_by(50, at => "{at + 2}: 100 g of 112")
  for package in 2..=51 {
    bench.rest([0, 112])
    bench.press(recall(package))
    expect bench.orders() == ["print {package}.1: 100 g, tare 12, 189c"]
  }

  expect bench.owed() == []
}

test "owed packages of one weight are offered with no number, and cancel forgets only the last" {
  var bench = Bench {}
  bench.send(:paper_out)
  bench.sell(12, ham, 112)
  bench.sell(12, cheddar, 112)
  bench.send(:paper_loaded)
  bench.rest([112])
  expect bench.shown().prompt == :recall_or_product(none)
  bench.rest([0])
  bench.press(:cancel)
  bench.press(:cancel)
  expect bench.owed() == ["1: 100 g of 112"]
  bench.rest([112])
  expect bench.shown().prompt == :recall_or_product(1)
  expect bench.try_key(:same_package) == :no_package
  bench.press(recall(1))
  expect bench.orders() == ["print 1.1: 100 g, tare 12, 189c"]
}

test "an earlier package is asked back only with paper, and while no product is chosen" {
  var bench = with_three_owed()
  bench.press(:cancel)
  expect bench.shown().prompt == :place_container
  bench.send(:paper_loaded)
  expect bench.shown().prompt == :put_package_back
  bench.press(:product(ham))
  expect bench.shown().prompt == :place_container
}

test "a recall is offered within the wobble, unless the only match is the last to leave" {
  var bench = with_three_owed()
  bench.send(each(:tick, :paper_loaded))
  bench.rest([each(110, 114)])
  expect bench.shown().prompt == :recall_or_product(1)
  bench.rest([each(109, 115, 180)])
  expect bench.shown().prompt == :same_package_or_product
}

test "a recall isn't offered once a product or container key is in force" {
  var bench = with_three_owed()
  bench.rest([112])
  bench.press(:container)
  expect bench.shown().prompt == :adding_containers
  bench.press(:product(ham))
  expect bench.shown().prompt == :add_product
}

test "an earlier package that's owed nothing isn't asked about" {
  var bench = Bench {}
  bench.fill(12, ham, 112)
  bench.sell(12, cheddar, 92)
  expect bench.shown().prompt == :place_container
  bench.rest([112])
  expect bench.shown().prompt == :choose_product
}

test "the last package to leave is asked back once it's voided, until it's canceled" {
  var bench = after_two_sales()
  bench.press(:void_package(2))
  expect bench.shown().prompt == :put_package_back and bench.owed() == []
  bench.press(:cancel)
  expect bench.shown().prompt == :place_container
}

test "canceling the next customer's product leaves an owed package as it is" {
  var bench = Bench {}
  bench.send(:paper_out)
  bench.sell(12, ham, 112)
  bench.press(:product(each(cheddar, cheap_ham)))
  bench.press(:cancel)
  expect bench.owed() == ["1: 100 g of 112"] and bench.shown().prompt == :put_package_back
  bench.send(:paper_loaded)
  bench.rest([112])
  bench.press(recall(1))
  expect bench.orders() == ["print 1.1: 100 g, tare 12, 189c"]
}

test "on an empty scale, one cancel clears the keys and a second forgets the last package" {
  var bench = Bench {}
  bench.send(:paper_out)
  bench.sell(12, ham, 112)
  if each(false, true) { bench.press(:product(cheddar)) }
  bench.press(:container)
  if each(false, true) { bench.rest([0]) }
  bench.press(:cancel)
  expect bench.owed() == ["1: 100 g of 112"]
  bench.press(:cancel)
  expect bench.owed() == []
  bench.rest([112])
  expect bench.try_key(recall(1)) == :no_package
}

test "lifting the tub undoes a wrong recall while the paper is out" {
  var bench = after("paper out, 0, 12, ham, 112, print, 0, 12, cheddar, 112, print, 0")
  bench.play("112, recall 1")
  expect bench.refusal("recall 2") == :sale_under_way
  bench.play("0")
  expect bench.orders() == [] and bench.owed() == ["2: 100 g of 112", "1: 100 g of 112"]
  bench.play("paper loaded, 112, recall 2")
  expect bench.orders() == ["print 2.1: 100 g, tare 12, 145c"]
  expect bench.owed() == ["1: 100 g of 112"]
}
