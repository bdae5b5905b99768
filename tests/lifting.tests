import ./bench { Bench, after, with_ham, with_labelled_ham }

test "a tub is weighed, filled at the counter and put back" {
  var bench = after("12, ham, 0")
  expect bench.shown().prompt == :put_package_back
  bench.play("262")
  expect bench.shown().prompt == :same_package_or_product and bench.shown().net == 0
  bench.play("same package, print")
  expect bench.orders() == ["print 1.1: 250 g, tare 12, 473c"]
}

test "a labelled package that comes back has its label replaced" {
  var bench = with_labelled_ham()
  bench.play("0, 113")
  expect bench.shown().prompt == :same_package_or_product
  bench.play("same package")
  expect bench.orders() == [] and bench.shown().prompt == :take_package
  bench.play("92, print")
  expect bench.orders() == ["void 1.1", "print 1.2: 80 g, tare 12, 151c"]
}

test "wobble doesn't void the label of a package that comes back" {
  var bench = with_labelled_ham()
  bench.play("0, {each(110, 111)}, same package")
  expect bench.orders() == [] and bench.shown().prompt == :take_package
}

test "a package that comes back lighter loses its label" {
  var bench = with_labelled_ham()
  bench.play("0, 92, same package")
  expect bench.orders() == ["void 1.1"] and bench.shown().net == 80
}

test "a labelled package that comes back lighter isn't asked about" {
  var bench = with_labelled_ham()
  bench.play("0, 92")
  expect bench.orders() == [] and bench.shown().prompt == :choose_product
}

test "a package outlasts a silent sensor" {
  var bench = with_labelled_ham()
  bench.now_ms += 3_600_000
  bench.play("92")
  expect bench.orders() == ["void 1.1"] and bench.weights() == (12, 80)
}

test "the same package is the last to leave, even if that's an empty tub" {
  var bench = with_ham()
  bench.play("paper out, print, 0, 30, cheddar, 0, 112, paper loaded, same package")
  expect bench.orders() == [] and bench.weights() == (30, 82)
}

test "a load that's still moving can't be taken back, or have its container given" {
  var bench = with_labelled_ham()
  bench.play("0, cheddar, bump 92")
  expect bench.refusal(each("same package", "container weighs 0")) == :not_settled
  bench.play("112, same package")
  expect bench.orders() == [] and bench.shown().prompt == :take_package
}

test "another package of the same weight leaves the first one's label alone" {
  var bench = with_labelled_ham()
  bench.play("0, 112, cheddar, container weighs 12, print")
  expect bench.orders() == ["print 2.1: 100 g, tare 12, 145c"]
  expect bench.refusal("same package") == :sale_under_way
}

test "a quick swap for the next tub is a new sale" {
  var bench = with_labelled_ham()
  bench.play("bump 60 0 0, 30")
  expect bench.orders() == [] and bench.shown().tare == 30
  expect bench.shown().prompt == :choose_product
}

test "a bump that rebounds through zero isn't a new sale" {
  var bench = with_ham()
  bench.play("bump 900 -200 300, 112, 132")
  expect bench.shown().net == 120
}

test "a light container that wobbles into the empty range hasn't been swapped" {
  var bench = after("5, ham, 25, print, bump 4 6 4 6 4 6 4")
  expect bench.orders() == ["print 1.1: 20 g, tare 5, 38c", "void 1.1"]
}

test "a light container can come back reading within the empty range" {
  var bench = after("5, ham, 0, 4, same package")
  expect bench.shown().tare == 5 and bench.shown().prompt == :add_product
}

test "a print key doesn't outlive its package's time on the scale" {
  var bench = with_ham()
  bench.play("bump 90, print, 0, 150, same package")
  expect bench.orders() == []
}

test "a lean on the empty scale doesn't forget the last package" {
  var bench = with_ham()
  bench.play("0, 800, 0, 112, same package")
  expect bench.shown().net == 100
}

test "a package takes a price that was keyed while it was away" {
  var bench = with_labelled_ham()
  bench.play("0, 112, ham at 1500, same package")
  expect bench.orders() == ["void 1.1"]
  bench.play("92, print")
  expect bench.orders() == ["print 1.2: 80 g, tare 12, 120c"]
}

test "a price that's corrected off the scale counts, though another product is chosen afterward" {
  var bench = after("0, 12, ham, 112, print, 0, ham at 990, cheddar, 162")
  expect bench.orders() == ["print 1.1: 100 g, tare 12, 189c"]
  bench.play("same package")
  expect bench.orders() == ["void 1.1"]
  bench.play("print")
  expect bench.orders() == ["print 1.2: 100+50 g, tare 12, 172c"]
}

test "only the last price that was keyed while the package was away counts" {
  var bench = with_labelled_ham()
  bench.play("0, ham at 1500, ham, cheddar, 112, same package, print")
  expect bench.orders() == [] and bench.shown().prompt == :take_package
}

test "a price that's changed off the scale withdraws a waiting label" {
  var bench = with_ham()
  bench.play("paper out, print, 0, ham at 1500, paper loaded, 112, same package")
  expect bench.orders() == [] and bench.shown().prompt == :press_print
  bench.play("print")
  expect bench.orders() == ["print 1.1: 100 g, tare 12, 150c"]
}

test "a product that's keyed and added while the package is off the scale is sold as itself" {
  is_keyed_on_return = each(false, true)
  var bench = with_ham()
  bench.play("0")
  if is_keyed_on_return { bench.play("192") }
  bench.play("cheddar, 192, same package, print")
  expect bench.orders() == ["print 1.1: 100+80 g, tare 12, 305c"]
}

test "a lid that's keyed and added while the package is off the scale isn't charged for" {
  var bench = with_ham()
  bench.play("0, container, 117, same package, print")
  expect bench.orders() == ["print 1.1: 100 g, tare 17, 189c"]
}

test "a target that's keyed while the package is off the scale is followed" {
  var bench = with_ham()
  bench.play("0, ham, target 150, 132, same package")
  expect bench.shown().prompt == :add_grams(30)
}

test "the next customer's full tub isn't given the weight of the package that left" {
  var bench = with_labelled_ham()
  bench.play("0, 110, ham, container weighs 12, print")
  expect bench.orders() == ["print 2.1: 98 g, tare 12, 185c"]
}

test "a tub that's swapped in quickly isn't given the weight of the last one" {
  var bench = with_labelled_ham()
  bench.play("bump 0, 14, ham, 114, print")
  expect bench.orders() == ["print 2.1: 100 g, tare 14, 189c"]
}

test "every reply gives the number of the package on the scale" {
  var bench = with_labelled_ham()
  expect bench.shown().number == 1
  bench.play("0, 112")
  expect bench.shown().number == 2
  bench.play("same package")
  expect bench.shown().number == 1
  bench.play("0")
  expect bench.shown().number == 3
}

test "a product that all came out while the package was away isn't on its label" {
  (gross, label) = each(
    (111, "100 g, tare 12, 189c"),
    (113, "100 g, tare 12, 189c"),
    (115, "100+3 g, tare 12, 193c"),
  )
  var bench = after("0, 12, ham, 112, cheddar, 132, 0, {gross}, same package, print")
  expect bench.orders() == ["print 1.1: {label}"]
}

test "a package that comes back within the wobble of its approved weight keeps its label" {
  var bench = with_labelled_ham()
  bench.play("300, 0, 111")
  expect bench.refusal("recall 1") == :not_old_weight(300)
  bench.play("confirm 1")
  expect bench.orders() == [] and bench.shown().net == 100 and bench.shown().prompt == :take_package
}

test "a package's old weight comes first when it's back, and the container key allows no other" {
  var bench = after("0, 12, ham, 112, cheddar, 115, 0, 113, same package")
  expect bench.weights() == (12, 103)

  bench = after("0, 40, ham, 140, cheddar, 160, 0, container, 141, same package")
  expect bench.weights() == (21, 120)
}

test "a label outlasts loads that are out of range" {
  var bench = Bench(is_printer_slow: true)
  bench.play("0, 12, ham, 112, print, printed")
  expect bench.orders() == ["print 1.1: 100 g, tare 12, 189c"]
  for grams in [16_000, -20] {
    bench.play("{grams}, 112")
    expect bench.shown().number == 1 and bench.shown().prompt == :take_package
  }

  bench.play("600, bump -20, 112")
  expect bench.shown().number == 2 and bench.weights() == (112, 0)
  bench.play("same package")
  expect bench.shown().number == 1 and bench.shown().net == 100
  expect bench.orders() == [] and bench.shown().prompt == :take_package
}
