import /src/contents { Product }
import ./bench { Bench, after, brie, confirm, ham, recall, sold, with_ham, with_labelled_ham }

test "a tub is weighed, filled at the counter and put back" {
  var bench = Bench {}
  bench.hold([12])
  bench.press(:product(ham))
  bench.hold([0])
  expect bench.shown().prompt == :put_package_back
  bench.hold([262])
  expect bench.shown().prompt == :same_package_or_product and bench.shown().net == 0
  bench.press(:same_package)
  bench.press(:print)
  expect bench.orders() == ["print 1.1: 250 g, tare 12, 500c"]
}

test "a labelled package that comes back has its label replaced" {
  var bench = with_labelled_ham()
  bench.hold([0, 113])
  expect bench.shown().prompt == :same_package_or_product
  bench.press(:same_package)
  expect bench.orders() == [] and bench.shown().prompt == :take_package
  bench.hold([92])
  bench.press(:print)
  expect bench.orders() == ["void 1.1", "print 1.2: 80 g, tare 12, 160c"]
}

test "wobble doesn't void the label of a package that comes back" {
  var bench = with_labelled_ham()
  bench.hold([0, each(110, 111)])
  bench.press(:same_package)
  expect bench.orders() == [] and bench.shown().prompt == :take_package
}

test "a package that comes back lighter loses its label" {
  var bench = with_labelled_ham()
  bench.hold([0, 92])
  bench.press(:same_package)
  expect bench.orders() == ["void 1.1"] and bench.shown().net == 80
}

test "a labelled package that comes back lighter isn't asked about" {
  var bench = with_labelled_ham()
  bench.hold([0, 92])
  expect bench.orders() == [] and bench.shown().prompt == :choose_product
}

test "a package outlasts a silent sensor" {
  var bench = with_labelled_ham()
  bench.now_ms += 3_600_000
  bench.hold([92])
  expect bench.orders() == ["void 1.1"] and bench.weights() == (12, 80)
}

test "the same package is the last to leave, even if that's an empty tub" {
  var bench = with_ham()
  bench.send(:paper_out)
  bench.press(:print)
  bench.hold([0, 30])
  bench.press(:product(brie))
  bench.hold([0, 112])
  bench.send(:paper_loaded)
  bench.press(:same_package)
  expect bench.orders() == [] and bench.weights() == (30, 82)
}

test "a load that's still moving can't be taken back, or have its container given" {
  var bench = with_labelled_ham()
  bench.hold([0])
  bench.press(:product(brie))
  bench.shake([92])
  expect bench.try_key(each(:same_package, :container_weighs(0))) == :not_settled
  bench.hold([112])
  bench.press(:same_package)
  expect bench.orders() == [] and bench.shown().prompt == :take_package
}

test "another package of the same weight leaves the first one's label alone" {
  var bench = with_labelled_ham()
  bench.hold([0, 112])
  bench.press(:product(brie))
  bench.press(:container_weighs(12))
  bench.press(:print)
  expect bench.orders() == ["print 2.1: 100 g, tare 12, 300c"]
  expect bench.try_key(:same_package) == :sale_under_way
}

test "a quick swap for the next tub is a new sale" {
  var bench = with_labelled_ham()
  bench.shake([60, 0, 0])
  bench.hold([30])
  expect bench.orders() == [] and bench.shown().tare == 30
  expect bench.shown().prompt == :choose_product
}

test "a bump that rebounds through zero isn't a new sale" {
  var bench = with_ham()
  bench.shake([900, -200, 300])
  bench.hold([112, 132])
  expect bench.shown().net == 120
}

test "a light container that wobbles into the empty range hasn't been swapped" {
  var bench = Bench {}
  bench.hold([5])
  bench.press(:product(ham))
  bench.hold([25])
  bench.press(:print)
  bench.shake([4, 6, 4, 6, 4, 6, 4])
  expect bench.orders() == ["print 1.1: 20 g, tare 5, 40c", "void 1.1"]
}

test "a light container can come back reading within the empty range" {
  var bench = Bench {}
  bench.hold([5])
  bench.press(:product(ham))
  bench.hold([0, 4])
  bench.press(:same_package)
  expect bench.shown().tare == 5 and bench.shown().prompt == :add_product
}

test "a print key doesn't outlive its package's time on the scale" {
  var bench = with_ham()
  bench.shake([90])
  bench.press(:print)
  bench.hold([0, 150])
  bench.press(:same_package)
  expect bench.orders() == []
}

test "a lean on the empty scale doesn't forget the last package" {
  var bench = with_ham()
  bench.hold([0, 800, 0, 112])
  bench.press(:same_package)
  expect bench.shown().net == 100
}

test "canceling on an empty scale forgets an unlabelled package, and voids nothing" {
  is_labelled = each(false, true)
  var bench = if is_labelled { with_labelled_ham() } else { with_ham() }
  bench.hold([0])
  bench.press(:cancel)
  expect bench.orders() == [] and bench.shown().prompt == :place_container
  bench.hold([112])
  expect bench.try_key(:same_package) == if is_labelled { none } else { :no_package }
}

test "a package takes a price that was keyed while it was away" {
  var bench = with_labelled_ham()
  bench.hold([0, 112])
  bench.press(:product(Product { ..ham, cents_per_kg: 1500 }))
  bench.press(:same_package)
  expect bench.orders() == ["void 1.1"]
  bench.hold([92])
  bench.press(:print)
  expect bench.orders() == ["print 1.2: 80 g, tare 12, 120c"]
}

test "a price that's corrected off the scale counts, though another product is chosen afterward" {
  var bench = Bench {}
  bench.rest([0, 12])
  bench.press(:product(Product { code: 1, cents_per_kg: 1890 }))
  bench.rest([112])
  bench.press(:print)
  bench.rest([0])
  bench.press(:product(Product { code: 1, cents_per_kg: 990 }))
  bench.press(:product(Product { code: 2, cents_per_kg: 1450 }))
  bench.rest([162])
  expect bench.orders() == ["print 1.1: 100 g, tare 12, 189c"]
  bench.press(:same_package)
  expect bench.orders() == ["void 1.1"]
  bench.press(:print)
  expect bench.orders() == ["print 1.2: 100+50 g, tare 12, 172c"]
}

test "only the last price that was keyed while the package was away counts" {
  var bench = with_labelled_ham()
  bench.hold([0])
  bench.press(:product(Product { ..ham, cents_per_kg: 1500 }))
  bench.press(:product(ham))
  bench.press(:product(brie))
  bench.hold([112])
  bench.press(:same_package)
  bench.press(:print)
  expect bench.orders() == [] and bench.shown().prompt == :take_package
}

test "a price that's changed off the scale withdraws a waiting label" {
  var bench = with_ham()
  bench.send(:paper_out)
  bench.press(:print)
  bench.hold([0])
  bench.press(:product(Product { ..ham, cents_per_kg: 1500 }))
  bench.send(:paper_loaded)
  bench.hold([112])
  bench.press(:same_package)
  expect bench.orders() == [] and bench.shown().prompt == :press_print
  bench.press(:print)
  expect bench.orders() == ["print 1.1: 100 g, tare 12, 150c"]
}

test "canceling clears a price that was meant for the next customer" {
  var bench = with_labelled_ham()
  bench.hold([0])
  bench.press(:product(Product { ..ham, cents_per_kg: 1500 }))
  bench.press(:cancel)
  bench.hold([112])
  bench.press(:same_package)
  expect bench.orders() == [] and bench.shown().prompt == :take_package
}

test "a product that's keyed and added while the package is off the scale is sold as itself" {
  is_keyed_on_return = each(false, true)
  var bench = with_ham()
  bench.hold([0])
  if is_keyed_on_return { bench.hold([192]) }
  bench.press(:product(brie))
  bench.hold([192])
  bench.press(:same_package)
  bench.press(:print)
  expect bench.orders() == ["print 1.1: 100+80 g, tare 12, 440c"]
}

test "a lid that's keyed and added while the package is off the scale isn't charged for" {
  var bench = with_ham()
  bench.hold([0])
  bench.press(:container)
  bench.hold([117])
  bench.press(:same_package)
  bench.press(:print)
  expect bench.orders() == ["print 1.1: 100 g, tare 17, 200c"]
}

test "a target that's keyed while the package is off the scale is followed" {
  var bench = with_ham()
  bench.hold([0])
  bench.press(:product(ham))
  bench.press(:target(150))
  bench.hold([132])
  bench.press(:same_package)
  expect bench.shown().prompt == :add_grams(30)
}

test "canceling clears a key that was meant for the next customer" {
  var bench = with_labelled_ham()
  bench.hold([0])
  bench.press(:product(brie))
  bench.hold([132])
  bench.press(:cancel)
  bench.press(:same_package)
  bench.press(:print)
  expect bench.orders() == ["void 1.1", "print 1.2: 120 g, tare 12, 240c"]
}

test "the next customer's full tub isn't given the weight of the package that left" {
  var bench = with_labelled_ham()
  bench.hold([0, 110])
  bench.press(:product(ham))
  bench.press(:container_weighs(12))
  bench.press(:print)
  expect bench.orders() == ["print 2.1: 98 g, tare 12, 196c"]
}

test "a tub that's swapped in quickly isn't given the weight of the last one" {
  var bench = with_labelled_ham()
  bench.shake([0])
  bench.hold([14])
  bench.press(:product(ham))
  bench.hold([114])
  bench.press(:print)
  expect bench.orders() == ["print 2.1: 100 g, tare 14, 200c"]
}

test "every reply gives the number of the package on the scale" {
  var bench = with_labelled_ham()
  expect bench.shown().number == 1
  bench.hold([0, 112])
  expect bench.shown().number == 2
  bench.press(:same_package)
  expect bench.shown().number == 1
  bench.hold([0])
  expect bench.shown().number == 3
}

test "a product that all came out while the package was away isn't on its label" {
  (gross, label) = each(
    (111, "100 g, tare 12, 189c"),
    (113, "100 g, tare 12, 189c"),
    (115, "100+3 g, tare 12, 193c"),
  )
  var bench = after("0, 12, ham, 112, cheddar, 132, 0, {gross}, same package, print")
  expect bench.orders() == ["print 1.1: {label}"]
}

test "a package that comes back within the wobble of its approved weight keeps its label" {
  var bench = sold()
  bench.play("300, 0, 111")
  expect bench.try_key(recall(1)) == :not_old_weight(300)
  bench.press(confirm(1))
  expect bench.orders() == [] and bench.shown().net == 100 and bench.shown().prompt == :take_package
}

test "a package's old weight comes first when it's back, and the container key allows no other" {
  var bench = after("0, 12, ham, 112, cheddar, 115, 0, 113, same package")
  expect bench.weights() == (12, 103)

  bench = after("0, 40, ham, 140, cheddar, 160, 0, container, 141, same package")
  expect bench.weights() == (21, 120)
}

test "a label outlasts loads that are out of range" {
  var bench = Bench { is_printer_slow: true }
  bench.play("0, 12, ham, 112, print, printed")
  expect bench.orders() == ["print 1.1: 100 g, tare 12, 189c"]
  for grams in [16_000, -20] {
    bench.play("{grams}, 112")
    expect bench.shown().number == 1 and bench.shown().prompt == :take_package
  }

  bench.play("600, bump -20, 112")
  expect bench.shown().number == 2 and bench.weights() == (112, 0)
  bench.play("same package")
  expect bench.shown().number == 1 and bench.shown().net == 100
  expect bench.orders() == [] and bench.shown().prompt == :take_package
}
