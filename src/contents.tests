import /tests/bench { Food }

const ham = Food.ham.product
const cheddar = Food.cheddar.product
const wobble = 2

// Returns a tub of 12 g that holds 100 g of ham and 80 g of cheddar, with cheddar chosen.
fn ham_and_cheddar() -> Contents {
  var contents = Contents.new()
  contents.weigh(12, wobble)
  contents.choose(ham)
  contents.weigh(112, wobble)
  contents.choose(cheddar)
  contents.weigh(192, wobble)
  contents
}

fn Contents.weights(self) -> (Int, List<Int>) {
  (@tare, @sold_items().map(item => Int(item.grams)))
}

test "weight goes to the container, and then to the product that's chosen" {
  expect ham_and_cheddar().weights() == (12, [100, 80])
}

test "all that's placed before a product is chosen is container" {
  var contents = Contents.new()
  for gross in [12, 24] { contents.weigh(gross, wobble) }
  expect contents.weights() == (24, [])
}

test "the first load is the container even if a product was chosen first" {
  var contents = Contents.new()
  contents.choose(ham)

  // A hand rests on the tub at first.
  for gross in [512, 12, 112] { contents.weigh(gross, wobble) }
  expect contents.weights() == (12, [100])
}

test "going back to a product changes its one item, at the latest price" {
  var contents = ham_and_cheddar()
  cheaper = Product { ..ham, cents_per_kg: 1500 }
  contents.choose(cheaper)
  contents.weigh(172, wobble)
  expect contents.sold_items()
    == [Item { product: cheaper, grams: 80 }, Item { product: cheddar, grams: 80 }]
}

test "a lid is subtracted, and a lean on it is undone" {
  var contents = ham_and_cheddar()
  contents.set_adding_containers(true)
  for gross in [900, 197] { contents.weigh(gross, wobble) }
  expect contents.weights() == (17, [100, 80])
}

test "removing more than the chosen product waits to be explained" {
  var contents = ham_and_cheddar()
  contents.weigh(111, wobble)
  expect contents == Contents { ..ham_and_cheddar(), loss: Loss { lowest: 111, latest: 111 } }

  contents.choose(ham)
  contents.weigh(111, wobble)
  expect contents.weights() == (12, [19, 80])
}

test "a product that's all removed isn't sold" {
  var contents = ham_and_cheddar()
  contents.weigh(112, wobble)
  expect contents.weights() == (12, [100])
}

test "a corrected container moves grams to or from the chosen product alone" {
  var contents = ham_and_cheddar()
  expect contents.could_have_tare(0)
  contents.set_tare(0)
  expect contents.weights() == (0, [100, 92]) and contents.could_have_tare(92)
  contents.set_tare(92)
  expect contents.weights() == (92, [100])
  expect not contents.could_have_tare(each(-1, 93, Int.min_value(), Int.max_value()))
}
