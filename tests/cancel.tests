// The cancel key starts a package again, clears the keys or gives up on the last package to leave.

import ./bench {
  Bench, after, after_two_sales, with_ham, with_labelled_ham, with_replacement_left_waiting,
}

fn Bench.cancel_too_soon(edit self) {
  expect @refusal("cancel") == :not_settled and @owed() == ["1: 100 g of 112"]
}

test "canceling a load that hasn't settled costs no earlier customer their owed label" {
  var bench = after("paper out, 0, 12, ham, 112, print, 0, 12, cheddar, 92, bump 140")
  for _ in 0..2 { bench.cancel_too_soon() }
  bench.play("92")
  expect bench.weights() == (12, 80)

  for script in ["0, bump 300", "16000", "-20"] {
    bench.play(script)
    bench.cancel_too_soon()
  }

  bench.play("0")
  bench.now_ms += 1000
  bench.cancel_too_soon()

  bench.play("paper loaded, 112, recall 1")
  expect bench.orders() == ["print 1.1: 100 g, tare 12, 189c"]
}

test "a package that's canceled as it's lifted keeps its label and its number" {
  var bench = with_labelled_ham()
  bench.play("bump 60")
  expect bench.refusal("cancel") == :not_settled
  bench.play("0, 12, cheddar, 92, print")
  expect bench.orders() == ["print 2.1: 80 g, tare 12, 116c"] and bench.label_numbers == [1, 2]
}

test "a package that's canceled at rest loses its label, and doesn't pass its number on" {
  var bench = with_labelled_ham()
  bench.play("cancel, 0, 12, cheddar, 92, print")
  expect bench.orders() == ["void 1.1", "print 2.1: 80 g, tare 12, 116c"]
  expect bench.label_numbers == [1, 2]
}

test "canceling ends a loss" {
  var bench = after("0, 12, ham, 112, cheddar, 92, 142, cancel")
  expect bench.weights() == (142, 0) and bench.shown().prompt == :choose_product
}

test "canceling clears a price that was meant for the next customer" {
  var bench = with_labelled_ham()
  bench.play("0, ham at 1500, cancel, 112, same package")
  expect bench.orders() == [] and bench.shown().prompt == :take_package
}

test "canceling clears a key that was meant for the next customer" {
  var bench = with_labelled_ham()
  bench.play("0, cheddar, 132, cancel, same package, print")
  expect bench.orders() == ["void 1.1", "print 1.2: 120 g, tare 12, 227c"]
}

test "canceling the next customer's product leaves an owed package as it is" {
  var bench = after("paper out, 0, 12, ham, 112, print, 0")
  bench.play(each("cheddar", "ham at 990"))
  bench.play("cancel")
  expect bench.owed() == ["1: 100 g of 112"] and bench.shown().prompt == :put_package_back
  bench.play("paper loaded, 112, recall 1")
  expect bench.orders() == ["print 1.1: 100 g, tare 12, 189c"]
}

test "canceling a key on an empty scale leaves a replacement waiting" {
  var bench = with_replacement_left_waiting()
  owed = bench.owed()
  bench.play(each("container", "ham"))
  bench.play("cancel")
  expect owed.size == 1 and bench.owed() == owed and bench.shown().prompt == :put_package_back
}

test "canceling on an empty scale forgets an unlabelled package, and voids nothing" {
  is_labelled = each(false, true)
  var bench = if is_labelled { with_labelled_ham() } else { with_ham() }
  bench.play("0, cancel")
  expect bench.orders() == [] and bench.shown().prompt == :place_container
  bench.play("112")
  expect bench.refusal("same package") == if is_labelled { none } else { :no_package }
}

test "on an empty scale, one cancel clears the keys and a second forgets the last package" {
  var bench = after("paper out, 0, 12, ham, 112, print, 0")
  if each(false, true) { bench.play("cheddar") }
  bench.play("container")
  if each(false, true) { bench.play("0") }
  bench.play("cancel")
  expect bench.owed() == ["1: 100 g of 112"]
  bench.play("cancel")
  expect bench.owed() == []
  bench.play("112")
  expect bench.refusal("recall 1") == :no_package
}

test "canceling stops asking for a replacement, and the package can still come back" {
  var bench = with_replacement_left_waiting()
  bench.play("cancel")
  expect bench.shown().prompt == :place_container
  bench.play("paper loaded, 312, same package")
  expect bench.orders() == [] and bench.shown().prompt == :press_print
}

test "owed packages of one weight are offered with no number, and cancel forgets only the last" {
  var bench = after("paper out, 0, 12, ham, 112, print, 0, 12, cheddar, 112, print, 0")
  bench.play("paper loaded, 112")
  expect bench.shown().prompt == :recall_or_product(none)
  bench.play("0, cancel, cancel")
  expect bench.owed() == ["1: 100 g of 112"]
  bench.play("112")
  expect bench.shown().prompt == :recall_or_product(1)
  expect bench.refusal("same package") == :no_package
  bench.play("recall 1")
  expect bench.orders() == ["print 1.1: 100 g, tare 12, 189c"]
}

test "the last package to leave is asked back once it's voided, until it's canceled" {
  var bench = after_two_sales()
  bench.play("void 2")
  expect bench.shown().prompt == :put_package_back and bench.owed() == []
  bench.play("cancel")
  expect bench.shown().prompt == :place_container
}
