// Something stays on the pan when a package is lifted off.

import /src/contents { Product }
import ./bench { Bench }

const ham = Product { code: 1, cents_per_kg: 1890 }
const cheddar = Product { code: 2, cents_per_kg: 1450 }

// Returns a counter with 100 g of ham in a tub of 12 g, which stands on a sheet of this weight.
fn with_ham_on(sheet: i32) -> Bench {
  var bench = Bench {}
  bench.rest([sheet, sheet + 12])
  bench.press(:product(ham))
  bench.rest([sheet + 112])
  bench
}

fn with_labelled_ham_on(sheet: i32) -> Bench {
  var bench = with_ham_on(sheet)
  bench.press(:print)
  expect bench.orders() == ["print 1.1: 100 g, tare {sheet + 12}, 189c"]
  bench
}

test "a sheet on the pan voids no label, and the next customer pays only for their own food" {
  var bench = with_labelled_ham_on(6)
  bench.rest([6, 36])
  bench.press(:product(cheddar))
  bench.rest([116])
  bench.press(:print)
  bench.rest([6])
  expect bench.orders() == ["print 2.1: 80 g, tare 36, 116c"]
}

test "a scrap that a package leaves counts as the next one's container" {
  var bench = with_labelled_ham_on(0)
  bench.rest([5])
  expect bench.weights() == (5, 0) and bench.shown().prompt == :choose_product

  for package in 2..=50 {
    bench.rest([17])
    bench.press(:product(ham))
    bench.rest([117])
    bench.press(:print)
    bench.rest([5])
    expect bench.orders() == ["print {package}.1: 100 g, tare 17, 189c"]
  }
}

test "a package has left when the pan is more than the wobble lighter than its tub" {
  var bench = with_labelled_ham_on(0)
  bench.rest([9])
  expect bench.orders() == [] and bench.weights() == (9, 0)
}

test "a load within the wobble of the tub is the emptied tub" {
  var bench = with_labelled_ham_on(0)
  bench.rest([10])
  expect bench.orders() == ["void 1.1"]
  expect bench.weights() == (12, 0) and bench.shown().prompt == :add_product
}

test "a heavy lid that comes off under the container key isn't a package leaving" {
  var bench = Bench {}
  bench.rest([0, 12])
  bench.press(:product(ham))
  bench.rest([22])
  bench.press(:container)
  bench.rest([52, 22])
  bench.press(:print)
  expect bench.orders() == ["print 1.1: 10 g, tare 12, 19c"]
}

test "the container key explains only a loss that the containers can account for" {
  (gross, expected) = each((20, (0, 20)), (19, (19, 0)))
  var bench = Bench {}
  bench.rest([40])
  bench.press(:product(ham))
  bench.rest([60])
  bench.press(:container)
  bench.rest([i32(gross)])
  expect bench.orders() == [] and bench.weights() == expected
}

test "a package with no food hasn't left when it gets lighter" {
  var bench = Bench {}
  bench.rest([512])  // A hand rests on the tub at first.
  bench.press(:product(ham))
  bench.rest([12, 112])
  bench.press(:print)
  expect bench.orders() == ["print 1.1: 100 g, tare 12, 189c"]
}

test "a dip to the leftover that doesn't settle isn't a handover" {
  var bench = with_labelled_ham_on(6)
  bench.shake([6; 6])
  bench.rest([98])
  expect bench.orders() == ["void 1.1"] and bench.weights() == (18, 80)
}

test "a handover takes back none of the slices that were learned" {
  var bench = Bench {}
  bench.rest([6, 18])
  bench.press(:product(ham))
  bench.rest([38, 58, 78, 6, 18])
  bench.press(:product(ham))
  bench.press(:target(20))
  expect bench.shown().prompt == :one_more_slice
}

test "a leftover isn't taken for the package, which can still come back" {
  var bench = with_labelled_ham_on(6)
  bench.rest([each(6, 15)])
  expect bench.try_key(:same_package) == :no_package
  bench.rest([118])
  bench.press(:same_package)
  expect bench.orders() == [] and bench.shown().prompt == :take_package
}

test "a load that's too light is refused however the package left, and during another sale" {
  var bench = with_labelled_ham_on(0)
  bench.rest([0, 5])
  expect bench.try_key(:same_package) == :no_package
  bench.press(:product(cheddar))
  bench.rest([9])
  expect bench.try_key(:same_package) == :no_package and bench.orders() == []
}

test "a package can come back emptied" {
  var bench = with_labelled_ham_on(6)
  bench.rest([6, each(16, 18)])
  bench.press(:same_package)
  expect bench.orders() == ["void 1.1"]
}

test "a package with no food can come back lighter" {
  var bench = Bench {}
  bench.rest([30])
  bench.press(:product(ham))
  bench.rest([0, 12])
  bench.press(:same_package)
  expect bench.weights() == (12, 0) and bench.shown().prompt == :add_product
}

test "a package that left a sheet and has no label is asked after" {
  var bench = with_ham_on(6)
  bench.rest([6])
  expect bench.shown().prompt == :same_package_or_product
  bench.rest([118])
  bench.press(:same_package)
  bench.press(:print)
  expect bench.orders() == ["print 1.1: 100 g, tare 18, 189c"]
}

test "a package that left a sheet before its label failed gets another when it comes back" {
  var bench = with_ham_on(6)
  bench.is_printer_slow = true
  bench.press(:print)
  bench.rest([6])
  expect bench.orders() == ["print 1.1: 100 g, tare 18, 189c"]
  bench.send(:paper_out)
  expect bench.orders() == ["void 1.1"]
  bench.send(:paper_loaded)
  bench.rest([118])
  expect bench.orders() == []
  bench.press(:same_package)
  expect bench.orders() == ["print 1.2: 100 g, tare 18, 189c"]
}

test "a package comes back onto its sheet at its old weight, and then has its label replaced" {
  var bench = with_labelled_ham_on(6)
  bench.rest([6])
  expect bench.try_key(:same_package) == :no_package
  bench.rest([each(116, 117, 119, 120)])
  expect bench.shown().prompt == :same_package_or_product
  bench.press(:same_package)
  expect bench.weights() == (18, 100) and bench.shown().prompt == :take_package
  bench.rest([117])
  expect bench.orders() == [] and bench.weights() == (18, 100)
  bench.rest([98])
  expect bench.orders() == ["void 1.1"]
  bench.press(:print)
  expect bench.orders() == ["print 1.2: 80 g, tare 18, 151c"]
}

test "a package comes back at its old weight after the next sale was begun by mistake" {
  var bench = with_labelled_ham_on(6)
  bench.rest([6, 36])
  bench.press(:product(cheddar))
  bench.rest([117])
  bench.press(:cancel)
  bench.press(:same_package)
  expect bench.orders() == [] and bench.weights() == (18, 100)
}

test "a package that comes back onto its sheet lighter than the wobble allows loses its label" {
  var bench = with_labelled_ham_on(6)
  bench.rest([6, 115])
  bench.press(:same_package)
  expect bench.orders() == ["void 1.1"] and bench.weights() == (18, 97)
}

test "the next customer's weights aren't pulled toward the lifted package's" {
  var bench = with_labelled_ham_on(6)
  tare: i32 = each(36, 120)
  bench.rest([6, tare])
  bench.press(:product(cheddar))
  bench.rest([tare + 80])
  bench.press(:print)
  expect bench.orders() == ["print 2.1: 80 g, tare {tare}, 116c"]
}

// Weight can't tell this from a hand that lets go, and then food.
test "an empty tub that's lifted off a sheet comes back as food, until its weight is given" {
  var bench = Bench {}
  bench.rest([6, 18])
  bench.press(:product(ham))
  bench.rest([6, 118])
  expect bench.weights() == (6, 112) and bench.try_key(:same_package) == :sale_under_way
  bench.press(:container_weighs(18))
  bench.press(:print)
  expect bench.orders() == ["print 1.1: 100 g, tare 18, 189c"]
}

test "the weight that's given for the containers includes a leftover" {
  (containers, label) = each((18, "100 g, tare 18, 189c"), (12, "106 g, tare 12, 200c"))
  var bench = Bench {}
  bench.rest([6, 118])
  bench.press(:product(ham))
  bench.press(:container_weighs(containers))
  bench.press(:print)
  expect bench.orders() == ["print 1.1: {label}"]
}

// Returns a counter whose label was printed while a hand of 500 g rested on a lid of 5 g.
fn with_hand_on_lid() -> Bench {
  var bench = with_ham_on(0)
  bench.press(:container)
  bench.rest([617])
  bench.press(:print)
  expect bench.orders() == ["print 1.1: 100 g, tare 517, 189c"]
  bench
}

test "letting go of a lid after printing isn't a handover" {
  var bench = with_hand_on_lid()
  bench.rest([117])
  expect bench.orders() == ["void 1.1"] and bench.shown().prompt == :too_much_removed(500)
  bench.press(:container)
  bench.press(:print)
  expect bench.orders() == ["print 1.2: 100 g, tare 17, 189c"]
}

test "a load within the wobble of the food and its lightest containers is still the package" {
  var bench = with_hand_on_lid()
  bench.rest([110])
  expect bench.orders() == ["void 1.1"] and bench.shown().prompt == :too_much_removed(507)
}

test "a load that's clearly lighter than the food and its lightest containers is a leftover" {
  var bench = with_hand_on_lid()
  bench.rest([109])
  expect bench.orders() == [] and bench.weights() == (109, 0)
  expect bench.shown().prompt == :choose_product
}

test "a package can come back without the hand that was on its lid" {
  var bench = with_hand_on_lid()
  bench.rest([0, 117])
  bench.press(:same_package)
  expect bench.orders() == ["void 1.1"] and bench.shown().prompt == :too_much_removed(500)
}

test "a package can't come back clearly lighter than its food and its lightest containers" {
  var bench = with_hand_on_lid()
  bench.rest([0, 109])
  expect bench.try_key(:same_package) == :no_package and bench.orders() == []
}

test "containers that were corrected downward count at their lighter weight" {
  var bench = Bench {}
  bench.rest([40])
  bench.press(:product(ham))
  bench.rest([60])
  bench.press(:container_weighs(12))
  bench.press(:container)
  bench.rest([560])
  bench.press(:print)
  bench.rest([58])
  expect bench.orders() == ["print 1.1: 48 g, tare 512, 91c", "void 1.1"]
}

test "what the containers weighed before there was food doesn't count" {
  var bench = with_labelled_ham_on(0)
  bench.rest([0, 6, 46])
  bench.press(:product(ham))
  bench.rest([56])
  bench.press(:print)
  bench.rest([20])
  expect bench.orders() == ["print 2.1: 10 g, tare 46, 19c"] and bench.weights() == (20, 0)
}

test "a hand that's lighter than the food reads as food removed when it lets go" {
  var bench = with_ham_on(0)
  bench.press(:container)
  bench.rest([167])
  bench.press(:print)
  bench.rest([117])
  expect bench.orders() == ["print 1.1: 100 g, tare 67, 189c", "void 1.1"]
  expect bench.weights() == (67, 50)
}

test "the container key after printing doesn't join the next customer's sale to this one" {
  var bench = Bench {}
  bench.rest([0, 40])
  bench.press(:product(ham))
  bench.rest([55])
  bench.press(:print)
  bench.press(:container)
  bench.rest([20, 50])
  bench.press(:product(cheddar))
  bench.rest([130])
  bench.press(:print)
  expect bench.orders() == ["print 1.1: 15 g, tare 40, 28c", "print 2.1: 80 g, tare 50, 116c"]
}

// Returns a counter with 20 g of ham in a tub of 40 g, and the print key pressed.
fn with_light_ham_approved(has_paper: Bool) -> Bench {
  var bench = Bench {}
  if not has_paper { bench.send(:paper_out) }
  bench.rest([40])
  bench.press(:product(ham))
  bench.rest([60])
  bench.press(:print)
  expect bench.orders() == if has_paper { ["print 1.1: 20 g, tare 40, 38c"] } else { [] }
  bench
}

test "the container key explains no leftover of a package whose label is valid or waiting" {
  var bench = with_light_ham_approved(each(true, false))
  gross: i32 = each(19, 20, 37)
  bench.press(:container)
  bench.rest([gross])
  expect bench.orders() == [] and bench.weights() == (Int(gross), 0)
}

test "the container key explains a loss again once the label is withdrawn" {
  var bench = with_light_ham_approved(each(true, false))
  bench.press(:void_label)
  bench.press(:container)
  bench.rest([20])
  expect bench.weights() == (0, 20)
}

test "a print key that's waiting for the weight to settle isn't a label yet" {
  var bench = Bench {}
  bench.rest([40])
  bench.press(:product(ham))
  bench.rest([55])
  bench.press(:container)
  bench.shake([30])
  bench.press(:print)
  bench.rest([20])
  expect bench.orders() == ["print 1.1: 15 g, tare 5, 28c"]
}

test "a heavy lid can come off a labelled package under the container key" {
  var bench = with_hand_on_lid()
  bench.press(:container)
  bench.rest([112])
  expect bench.orders() == [] and bench.weights() == (12, 100)
}
