import /deli { Counter }
import /src/scale { Settings }
import ./bench { Bench, after, with_ham, with_labelled_ham }

test "the prompts lead through a sale, and on to the next" {
  var bench = Bench()
  for serial in 1..=2 {
    bench.play("0")
    expect bench.shown().prompt == :place_container
    bench.play("12")
    expect bench.shown().prompt == :choose_product
    bench.play("ham")
    expect bench.shown().prompt == :add_product
    bench.play("112")
    expect bench.shown().prompt == :press_print
    bench.play("print")
    expect bench.shown().prompt == :take_package
    expect bench.orders() == ["print {serial}.1: 100 g, tare 12, 189c"]
  }
}

test "two products, a second tub and a lid" {
  var bench = with_ham()
  bench.play("container, 124")
  expect bench.shown().prompt == :adding_containers
  bench.play("cheddar, 204, container, 209, print")
  bench.play("199")  // Some cheddar is removed, and isn't mistaken for the lid.
  bench.play("print")
  expect bench.orders()
    == ["print 1.1: 100+80 g, tare 29, 305c", "void 1.1", "print 1.2: 100+70 g, tare 29, 291c"]
}

test "a tub that's already full is sold only once its weight is given" {
  var bench = after("212")
  expect bench.refusal("print") == :no_product
  bench.play("ham, print")
  expect bench.refusal("container weighs 213") == :impossible_weight
  bench.play("container weighs 12")
  expect bench.orders() == []
  bench.play("print")
  expect bench.orders() == ["print 1.1: 200 g, tare 12, 378c"]
}

test "printing waits for a lean to end, and a product key doesn't" {
  var bench = with_ham()
  bench.play("bump 700 760 720")
  expect bench.refusal("cheddar") == :not_settled
  bench.play("print, bump 740 690 750 710 730 700 400")
  expect bench.shown().prompt == :wait and bench.orders() == []
  bench.play("113")
  expect bench.orders() == ["print 1.1: 100 g, tare 12, 189c"]
}

test "printing waits for a sensor that's silent or out of range" {
  var bench = with_ham()
  bench.now_ms += 251
  bench.play("print")
  expect bench.shown().prompt == :check_sensor
  bench.play("15001")
  expect bench.shown().prompt == :overloaded
  bench.play("-300")
  expect bench.shown().prompt == :below_zero and bench.orders() == []
  bench.play("112")
  expect bench.orders() == ["print 1.1: 100 g, tare 12, 189c"]
}

test "removing a slice voids the label at once" {
  var bench = with_labelled_ham()
  bench.play("92")
  expect bench.orders() == ["void 1.1"] and bench.shown().prompt == :press_print
  bench.play("112, 92, print")
  expect bench.orders() == ["print 1.2: 80 g, tare 12, 151c"]
}

test "adding a slice leaves the label until its replacement voids it" {
  var bench = with_labelled_ham()
  bench.play("132")
  expect bench.orders() == [] and bench.shown().prompt == :press_print
  bench.play("print")
  expect bench.orders() == ["void 1.1", "print 1.2: 120 g, tare 12, 227c"]
}

test "a steady lean or a second press after printing changes nothing" {
  var bench = with_labelled_ham()
  bench.play("800, 830, {each(110, 114)}, print")
  expect bench.orders() == [] and bench.shown().prompt == :take_package
}

test "wobble after a lean doesn't become a gram of the next product" {
  var bench = with_ham()
  bench.play("cheddar, 800, {each(111, 113)}, print")
  expect bench.orders() == ["print 1.1: 100 g, tare 12, 189c"]
}

test "a lean that weighs about as much as the food doesn't change the containers" {
  var bench = with_ham()
  bench.play("container, 213, 112")
  expect bench.shown().tare == 12
}

test "a removal that can't be accounted for voids the label, and stops another" {
  var bench = with_labelled_ham()
  bench.play("cheddar, 92, print")
  expect bench.orders() == ["void 1.1"] and bench.shown().prompt == :too_much_removed(20)
  bench.play("ham, print")
  expect bench.orders() == ["print 1.2: 80 g, tare 12, 151c"]
}

test "the void key, canceling, a new price and a heavier container each void the label" {
  var bench = with_labelled_ham()
  bench.play(each("void label", "cancel", "ham at 1500", "container weighs 17"))
  bench.play("112")
  expect bench.orders() == ["void 1.1"]
  expect bench.refusal("void label") == :no_label
}

test "settings that contradict each other are refused" {
  settings = each(
    Settings { capacity_grams: 1_000_001 },
    Settings { capacity_grams: 4 },
    Settings { wobble_grams: 5 },
    Settings { max_gap_ms: 0 },
    Settings { max_gap_ms: 600 },
  )

  expect Counter.new(settings, 1) is none
}

test "the void key withdraws a print key that's waiting for the weight" {
  var bench = after("0, 12, ham, bump 112, print, void label, 112")
  expect bench.shown().prompt == :press_print
  expect bench.refusal("void label") == :no_label and bench.orders() == []
  bench.play("print")
  expect bench.orders() == ["print 1.1: 100 g, tare 12, 189c"]
}

test "a label lists products in the order that they were first chosen" {
  var bench = after("0, 12, cheddar, ham, 112, cheddar, 192, print")
  expect bench.orders() == ["print 1.1: 80+100 g, tare 12, 305c"]
  expect bench.label_lines() == ["cheddar 80 g, 116c", "ham 100 g, 189c"]
}

test "a very light sheet can be put right" {
  var bench = after("0, 4, ham, 24, 104")
  expect bench.weights() == (24, 80)
  bench.play("container weighs 4, print")
  expect bench.orders() == ["print 1.1: 100 g, tare 4, 189c"]
}

test "other settings are followed" {
  var bench = Bench(Settings {
    capacity_grams: 400,
    wobble_grams: 5,
    empty_grams: 9,
    settle_ms: 400,
    max_gap_ms: 200,
  })

  bench.is_printer_slow = true
  bench.play("9")
  expect bench.shown().prompt == :place_container
  bench.play("bump 300, 10, ham, 110, print, printed")
  expect bench.orders() == ["print 1.1: 100 g, tare 10, 189c"]
  bench.play("bump 300, 105")
  expect bench.orders() == [] and bench.shown().net == 100
  bench.play("bump 300, 104")
  expect bench.orders() == ["void 1.1"] and bench.shown().net == 94
  bench.play("401")
  expect bench.orders() == [] and bench.shown().prompt == :overloaded
}

test "a weight counts after exactly the settling time, and keys are taken at once" {
  var bench = after("0, bump 12 12 12 12 12 12")
  expect bench.weights() == (0, 0) and bench.shown().prompt == :wait
  bench.play("bump 12, ham, bump 112 112 112 112 112 112")
  expect bench.weights() == (12, 0) and bench.refusal("cheddar") == :not_settled
  bench.play("bump 112, cheddar, print")
  expect bench.orders() == ["print 1.1: 100 g, tare 12, 189c"]
}
