import /src/events { Prompt }
import ./bench { Bench, after, with_ham, with_labelled_ham }

// Starts a sale in a tub of 12 g, and returns the prompt at each of these net weights.
fn Bench.serve(edit self, food: Str, target: Int, nets: [Int]) -> List<Prompt> {
  @play("0, 12, {food}, target {target}")

  var prompts = List<Prompt>()
  for net in nets {
    @play("{12 + net}")
    prompts.push(@shown().prompt)
  }

  prompts
}

test "slices are suggested once one is learned, and in later sales of that product alone" {
  var bench = Bench()
  expect bench.serve("ham", 105, [20, 40, 60, 80, 100])
    == [:add_grams(85), :add_grams(65), :add_slices(2), :one_more_slice, :press_print]
  expect bench.serve("ham", 60, [0]) == [:add_slices(3)]
  expect bench.serve("cheddar", 60, [0]) == [:add_grams(60)]
}

test "steady leans and bumps don't teach a slice" {
  var bench = Bench()
  expect bench.serve("ham", 100, [500, 0, 600, 0, 700, 0]).last() == :add_grams(100)
  for net in 1..=3 { bench.play("bump 300 40 {12 + net * 20}") }
  expect bench.serve("ham", 100, [0]) == [:add_grams(100)]
}

test "a loose product is never counted in slices" {
  var bench = Bench()
  expect bench.serve("olives", 200, [50, 100, 150, 200])
    == [:add_grams(150), :add_grams(100), :add_grams(50), :press_print]
}

test "each product in a package keeps its own target" {
  var bench = with_ham()
  bench.play("target 150, cheddar")
  expect bench.shown().prompt == :add_product
  bench.play("ham")
  expect bench.shown().prompt == :add_grams(50)
  bench.play("target 0")
  expect bench.shown().prompt == :press_print
}

test "a slice that's removed after printing isn't asked for again" {
  var bench = Bench()
  _ = bench.serve("ham", 80, [20, 40, 60, 80])
  bench.play("print, 72")
  expect bench.shown().prompt == :press_print
}

test "a new target after printing is followed" {
  var bench = with_labelled_ham()
  bench.play("target 150")
  expect bench.shown().prompt == :add_grams(50)
}

test "a target needs a product and a possible weight" {
  var bench = Bench()
  expect bench.refusal("target 100") == :no_product
  bench.play("ham")
  expect bench.refusal("target {each(-1, 1_000_001)}") == :impossible_weight
}

test "a lean that eases off in stages doesn't teach a slice" {
  var bench = Bench()
  expect bench.serve("ham", 200, [20, 40, 60, 80, 100]).last() == :add_slices(5)
  for _ in 0..3 { bench.play("612, 400, 112") }
  expect bench.shown().prompt == :add_slices(5)
}

test "a target stays with its package" {
  var bench = after("0, 12, ham, target 150, 112, 0, 12, cheddar, 92, 0, 112, recall 1")
  expect bench.shown().number == 1 and bench.shown().net == 100
  expect bench.shown().prompt == :add_grams(50)
  bench.play("162")
  expect bench.orders() == [] and bench.shown().prompt == :press_print
}
