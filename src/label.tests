import ./contents { Product }

const first = LabelId { package: 1, revision: 1 }

fn item(code: u64, grams: Grams, cents_per_kg: u32 = 2000) -> Item {
  Item { product: Product { code, cents_per_kg }, grams }
}

// Returns the label for these items in a container of 12 g.
fn label_for(items: [Item]) -> Label {
  var contents = Contents.new()
  contents.weigh(12, 2)
  for each_item in items {
    contents.choose(each_item.product)
    contents.weigh(contents.gross + each_item.grams, 2)
  }

  Label.new(first, contents)
}

test "each product is rounded by itself, and a half goes up" {
  label = label_for([item(1, 100, 1995), item(2, 100, 1994), item(3, 1, 500), item(4, 50, 0)])
  expect label.lines.map(line => line.cents) == [200, 199, 1, 0]
  expect label.tare == 12 and label.net == 251 and label.total_cents == 400
}

test "the heaviest package at the highest price" {
  expect label_for([item(1, 999_988, u32.max_value())]).total_cents == 4_294_915_755_392
}

test "a label is covered only while every product is all there" {
  label = label_for([item(1, 100), item(2, 80)])
  expect label.is_covered_by([item(1, 100), item(2, 80)])
  expect label.is_covered_by([item(1, 101), item(2, 80), item(3, 5)])
  expect not label.is_covered_by([item(1, 200), item(2, 79)])
  expect not label.is_covered_by([item(1, 100), item(3, 80)])
  expect not label.is_covered_by([item(1, 100), item(2, 80, 1999)])
}
