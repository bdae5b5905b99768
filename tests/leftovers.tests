// Something stays on the pan when a package is lifted off.

import ./bench { Bench, after, with_ham, with_labelled_ham }

test "a sheet on the pan voids no label, and the next customer pays only for their own food" {
  var bench = with_labelled_ham(sheet: 6)
  bench.play("6, 36, cheddar, 116, print, 6")
  expect bench.orders() == ["print 2.1: 80 g, tare 36, 116c"]
}

test "a scrap that a package leaves counts as the next one's container" {
  var bench = with_labelled_ham()
  bench.play("5")
  expect bench.weights() == (5, 0) and bench.shown().prompt == :choose_product

  for serial in 2..=50 {
    bench.play("17, ham, 117, print, 5")
    expect bench.orders() == ["print {serial}.1: 100 g, tare 17, 189c"]
  }
}

test "a package has left when the pan is more than the wobble lighter than its tub" {
  var bench = with_labelled_ham()
  bench.play("9")
  expect bench.orders() == [] and bench.weights() == (9, 0)
}

test "a load within the wobble of the tub is the emptied tub" {
  var bench = with_labelled_ham()
  bench.play("10")
  expect bench.orders() == ["void 1.1"]
  expect bench.weights() == (12, 0) and bench.shown().prompt == :add_product
}

test "a heavy lid that comes off under the container key isn't a package leaving" {
  var bench = after("0, 12, ham, 22, container, 52, 22, print")
  expect bench.orders() == ["print 1.1: 10 g, tare 12, 19c"]
}

test "the container key explains only a loss that the containers can account for" {
  (gross, expected) = each((20, (0, 20)), (19, (19, 0)))
  var bench = after("40, ham, 60, container, {gross}")
  expect bench.orders() == [] and bench.weights() == expected
}

test "a package with no food hasn't left when it gets lighter" {
  var bench = Bench()
  bench.play("512")  // A hand rests on the tub at first.
  bench.play("ham, 12, 112, print")
  expect bench.orders() == ["print 1.1: 100 g, tare 12, 189c"]
}

test "a dip to the leftover that doesn't settle isn't a handover" {
  var bench = with_labelled_ham(sheet: 6)
  bench.play("bump 6 6 6 6 6 6, 98")
  expect bench.orders() == ["void 1.1"] and bench.weights() == (18, 80)
}

test "a handover takes back none of the slices that were learned" {
  var bench = after("6, 18, ham, 38, 58, 78, 6, 18, ham, target 20")
  expect bench.shown().prompt == :one_more_slice
}

test "a leftover isn't taken for the package, which can still come back" {
  var bench = with_labelled_ham(sheet: 6)
  bench.play("{each(6, 15)}")
  expect bench.refusal("same package") == :no_package
  bench.play("118, same package")
  expect bench.orders() == [] and bench.shown().prompt == :take_package
}

test "a load that's too light is refused however the package left, and during another sale" {
  var bench = with_labelled_ham()
  bench.play("0, 5")
  expect bench.refusal("same package") == :no_package
  bench.play("cheddar, 9")
  expect bench.refusal("same package") == :no_package and bench.orders() == []
}

test "a package can come back emptied" {
  var bench = with_labelled_ham(sheet: 6)
  bench.play("6, {each(16, 18)}, same package")
  expect bench.orders() == ["void 1.1"]
}

test "a package with no food can come back lighter" {
  var bench = after("30, ham, 0, 12, same package")
  expect bench.weights() == (12, 0) and bench.shown().prompt == :add_product
}

test "a package that left a sheet and has no label is asked after" {
  var bench = with_ham(sheet: 6)
  bench.play("6")
  expect bench.shown().prompt == :same_package_or_product
  bench.play("118, same package, print")
  expect bench.orders() == ["print 1.1: 100 g, tare 18, 189c"]
}

test "a package that left a sheet before its label failed gets another when it comes back" {
  var bench = with_ham(sheet: 6)
  bench.is_printer_slow = true
  bench.play("print, 6")
  expect bench.orders() == ["print 1.1: 100 g, tare 18, 189c"]
  bench.play("paper out")
  expect bench.orders() == ["void 1.1"]
  bench.play("paper loaded, 118")
  expect bench.orders() == []
  bench.play("same package")
  expect bench.orders() == ["print 1.2: 100 g, tare 18, 189c"]
}

test "a package comes back onto its sheet at its old weight, and then has its label replaced" {
  var bench = with_labelled_ham(sheet: 6)
  bench.play("6")
  expect bench.refusal("same package") == :no_package
  bench.play("{each(116, 117, 119, 120)}")
  expect bench.shown().prompt == :same_package_or_product
  bench.play("same package")
  expect bench.weights() == (18, 100) and bench.shown().prompt == :take_package
  bench.play("117")
  expect bench.orders() == [] and bench.weights() == (18, 100)
  bench.play("98")
  expect bench.orders() == ["void 1.1"]
  bench.play("print")
  expect bench.orders() == ["print 1.2: 80 g, tare 18, 151c"]
}

test "a package comes back at its old weight after the next sale was begun by mistake" {
  var bench = with_labelled_ham(sheet: 6)
  bench.play("6, 36, cheddar, 117, cancel, same package")
  expect bench.orders() == [] and bench.weights() == (18, 100)
}

test "a package that comes back onto its sheet lighter than the wobble allows loses its label" {
  var bench = with_labelled_ham(sheet: 6)
  bench.play("6, 115, same package")
  expect bench.orders() == ["void 1.1"] and bench.weights() == (18, 97)
}

test "the next customer's weights aren't pulled toward the lifted package's" {
  var bench = with_labelled_ham(sheet: 6)
  tare = each(36, 120)
  bench.play("6, {tare}, cheddar, {tare + 80}, print")
  expect bench.orders() == ["print 2.1: 80 g, tare {tare}, 116c"]
}

// Weight can't tell this from a hand that lets go, and then food.
test "an empty tub that's lifted off a sheet comes back as food, until its weight is given" {
  var bench = after("6, 18, ham, 6, 118")
  expect bench.weights() == (6, 112) and bench.refusal("same package") == :sale_under_way
  bench.play("container weighs 18, print")
  expect bench.orders() == ["print 1.1: 100 g, tare 18, 189c"]
}

test "the weight that's given for the containers includes a leftover" {
  (containers, label) = each((18, "100 g, tare 18, 189c"), (12, "106 g, tare 12, 200c"))
  var bench = after("6, 118, ham, container weighs {containers}, print")
  expect bench.orders() == ["print 1.1: {label}"]
}

// Returns a counter whose label was printed while a hand of 500 g rested on a lid of 5 g.
fn with_hand_on_lid() -> Bench {
  var bench = with_ham()
  bench.play("container, 617, print")
  expect bench.orders() == ["print 1.1: 100 g, tare 517, 189c"]
  bench
}

test "letting go of a lid after printing isn't a handover" {
  var bench = with_hand_on_lid()
  bench.play("117")
  expect bench.orders() == ["void 1.1"] and bench.shown().prompt == :too_much_removed(500)
  bench.play("container, print")
  expect bench.orders() == ["print 1.2: 100 g, tare 17, 189c"]
}

test "a load within the wobble of the food and its lightest containers is still the package" {
  var bench = with_hand_on_lid()
  bench.play("110")
  expect bench.orders() == ["void 1.1"] and bench.shown().prompt == :too_much_removed(507)
}

test "a load that's clearly lighter than the food and its lightest containers is a leftover" {
  var bench = with_hand_on_lid()
  bench.play("109")
  expect bench.orders() == [] and bench.weights() == (109, 0)
  expect bench.shown().prompt == :choose_product
}

test "a package can come back without the hand that was on its lid" {
  var bench = with_hand_on_lid()
  bench.play("0, 117, same package")
  expect bench.orders() == ["void 1.1"] and bench.shown().prompt == :too_much_removed(500)
}

test "a package can't come back clearly lighter than its food and its lightest containers" {
  var bench = with_hand_on_lid()
  bench.play("0, 109")
  expect bench.refusal("same package") == :no_package and bench.orders() == []
}

test "containers that were corrected downward count at their lighter weight" {
  var bench = after("40, ham, 60, container weighs 12, container, 560, print, 58")
  expect bench.orders() == ["print 1.1: 48 g, tare 512, 91c", "void 1.1"]
}

test "what the containers weighed before there was food doesn't count" {
  var bench = with_labelled_ham()
  bench.play("0, 6, 46, ham, 56, print, 20")
  expect bench.orders() == ["print 2.1: 10 g, tare 46, 19c"] and bench.weights() == (20, 0)
}

test "a hand that's lighter than the food reads as food removed when it lets go" {
  var bench = with_ham()
  bench.play("container, 167, print, 117")
  expect bench.orders() == ["print 1.1: 100 g, tare 67, 189c", "void 1.1"]
  expect bench.weights() == (67, 50)
}

test "the container key after printing doesn't join the next customer's sale to this one" {
  var bench = after("0, 40, ham, 55, print, container, 20, 50, cheddar, 130, print")
  expect bench.orders() == ["print 1.1: 15 g, tare 40, 28c", "print 2.1: 80 g, tare 50, 116c"]
}

// Returns a counter with 20 g of ham in a tub of 40 g, and the print key pressed.
fn with_light_ham_approved(has_paper: Bool) -> Bench {
  var bench = Bench()
  if not has_paper { bench.play("paper out") }
  bench.play("40, ham, 60, print")
  expect bench.orders() == if has_paper { ["print 1.1: 20 g, tare 40, 38c"] } else { [] }
  bench
}

test "the container key explains no leftover of a package whose label is valid or waiting" {
  var bench = with_light_ham_approved(each(true, false))
  gross = each(19, 20, 37)
  bench.play("container, {gross}")
  expect bench.orders() == [] and bench.weights() == (gross, 0)
}

test "the container key explains a loss again once the label is withdrawn" {
  var bench = with_light_ham_approved(each(true, false))
  bench.play("void label, container, 20")
  expect bench.weights() == (0, 20)
}

test "a print key that's waiting for the weight to settle isn't a label yet" {
  var bench = after("40, ham, 55, container, bump 30, print, 20")
  expect bench.orders() == ["print 1.1: 15 g, tare 5, 28c"]
}

test "a heavy lid can come off a labelled package under the container key" {
  var bench = with_hand_on_lid()
  bench.play("container, 112")
  expect bench.orders() == [] and bench.weights() == (12, 100)
}
