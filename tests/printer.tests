import /src/label { LabelId }
import ./bench { Bench, with_ham, with_labelled_ham, with_replacement_left_waiting }

fn with_label_in_printer() -> Bench {
  var bench = with_ham()
  bench.is_printer_slow = true
  bench.play("print")
  expect bench.orders() == ["print 1.1: 100 g, tare 12, 189c"] and bench.shown().prompt == :printing
  bench
}

test "a half-printed label is voided once, and replaced when there's paper" {
  var bench = with_label_in_printer()
  bench.play("paper out, paper out, printed")
  expect bench.orders() == ["void 1.1"] and bench.shown().prompt == :load_paper
  bench.play("paper loaded")
  expect bench.orders() == ["print 1.2: 100 g, tare 12, 189c"]
}

test "running out after a whole label voids nothing" {
  var bench = with_labelled_ham()
  bench.play("paper out")
  expect bench.shown().is_out_of_paper and bench.shown().prompt == :take_package
  bench.play("paper loaded")
  expect bench.orders() == [] and not bench.shown().is_out_of_paper
}

test "leaning on the scale to change the roll isn't charged for" {
  var bench = with_ham()
  bench.play("paper out, print, 2000, paper loaded")
  expect bench.orders() == []
  bench.play("113")
  expect bench.orders() == ["print 1.1: 100 g, tare 12, 189c"]
}

test "a label that waited doesn't end a container key that was pressed after the print key" {
  var bench = with_ham()
  bench.play("paper out, print, container, paper loaded, 117, print")
  expect bench.orders() == ["print 1.1: 100 g, tare 12, 189c"] and bench.shown().tare == 17
}

test "voiding needs no paper" {
  var bench = with_labelled_ham()
  bench.play("paper out, 92")
  expect bench.orders() == ["void 1.1"]
}

test "the void key withdraws a label that's waiting for paper" {
  var bench = with_ham()
  bench.play("paper out, print, void label, paper loaded")
  expect bench.orders() == [] and bench.shown().prompt == :press_print
}

test "a package that left before its label failed is asked back" {
  var bench = with_label_in_printer()
  bench.play("0, paper out, paper loaded")
  expect bench.orders() == ["void 1.1"] and bench.shown().prompt == :put_package_back
  bench.play("112, same package")
  expect bench.orders() == ["print 1.2: 100 g, tare 12, 189c"]
}

test "a label that's stuck for several sales is still voided" {
  var bench = with_label_in_printer()
  for _ in 0..3 { bench.play("0, 12, ham") }

  bench.play("paper out")
  expect bench.orders() == ["void 1.1"]
}

test "a replacement waits for the label that's in the printer" {
  var bench = with_label_in_printer()
  bench.play("92, print")
  bench.send(each(:paper_loaded, :printed(LabelId { package: 1, revision: 2 })))
  expect bench.orders() == ["void 1.1"] and bench.shown().prompt == :printing
  bench.play("printed")
  expect bench.orders() == ["print 1.2: 80 g, tare 12, 151c"]
}

test "a waiting label is printed for a weight that's within the wobble of the approved one" {
  var bench = with_ham()
  bench.play("paper out, print, 800, 111, paper loaded")
  expect bench.orders() == ["print 1.1: 100 g, tare 12, 189c"]
}

test "a hand that weighs as much as a removed slice doesn't bring the label that was waiting" {
  var bench = with_ham()
  bench.play("paper out, print, 92, paper loaded, {each(110, 112)}")
  expect bench.orders() == [] and bench.shown().prompt == :press_print
}

test "a lid that weighs as much as a removed slice doesn't bring the replacement that was waiting" {
  var bench = with_labelled_ham()
  bench.play("paper out, 122, print, 112, paper loaded")
  expect bench.shown().prompt == :take_package
  bench.play("122")
  expect bench.orders() == []
}

test "a loss that isn't accounted for withdraws the label that was waiting" {
  var bench = with_ham()
  bench.play("paper out, print, cheddar, 92, paper loaded, 112")
  expect bench.orders() == []
}

test "a package that left while its replacement was waiting is asked back" {
  var bench = with_replacement_left_waiting()
  bench.play("paper loaded")
  expect bench.shown().prompt == :put_package_back
  bench.play("312, same package")
  expect bench.orders() == ["void 1.1", "print 1.2: 100+200 g, tare 12, 479c"]
  bench.play("0")
  expect bench.shown().prompt == :place_container
}

test "a package whose replacement is waiting is asked after at any weight" {
  var bench = with_replacement_left_waiting()
  bench.play("292")
  expect bench.shown().prompt == :same_package_or_product
}
