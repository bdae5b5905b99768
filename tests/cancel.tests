// The cancel key is pressed while nobody can say what's on the scale.

import ./bench { Bench, after, with_labelled_ham }

fn Bench.cancel_too_soon(edit self) {
  expect @refusal("cancel") == :not_settled and @owed() == ["1: 100 g of 112"]
}

test "canceling a load that hasn't settled costs no earlier customer their owed label" {
  var bench = after("paper out, 0, 12, ham, 112, print, 0, 12, cheddar, 92, bump 140")
  for _ in 0..2 { bench.cancel_too_soon() }
  bench.play("92")
  expect bench.weights() == (12, 80)

  for script in ["0, bump 300", "16000", "-20"] {
    bench.play(script)
    bench.cancel_too_soon()
  }

  bench.play("0")
  bench.now_ms += 1000
  bench.cancel_too_soon()

  bench.play("paper loaded, 112, recall 1")
  expect bench.orders() == ["print 1.1: 100 g, tare 12, 189c"]
}

test "a package that's canceled as it's lifted keeps its label and its number" {
  var bench = with_labelled_ham()
  bench.play("bump 60")
  expect bench.refusal("cancel") == :not_settled
  bench.play("0, 12, cheddar, 92, print")
  expect bench.orders() == ["print 2.1: 80 g, tare 12, 116c"] and bench.label_numbers == [1, 2]
}

test "a package that's canceled at rest loses its label, and doesn't pass its number on" {
  var bench = with_labelled_ham()
  bench.play("cancel, 0, 12, cheddar, 92, print")
  expect bench.orders() == ["void 1.1", "print 2.1: 80 g, tare 12, 116c"]
  expect bench.label_numbers == [1, 2]
}
