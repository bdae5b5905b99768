// What a label says, and how its prices are worked out.

must only panic explicitly

import ./contents { Contents, Item, has_distinct_codes }
import ./number { Number, number_of }
import ./scale { Grams }

// What the tills know a label by. `package` is the package's serial, which is never used again. Its
// first label is revision 1, and each replacement has the next revision.
pub data LabelId { package: Size, revision: Size }

pub data Line { item: Item, cents: Int }

pub data Label {
  // For the tills, as in a barcode.
  id: LabelId,
  // The package's number, for the assistant to read. An older package's label may show it too.
  number: Number,
  // One for each product, in the order that they were first chosen.
  lines: List<Line>,
  // The weight of the containers, which isn't charged for.
  tare: Grams,
  net: Grams,
  total_cents: Int,
}

// The lines add up to the net weight and to the total, and each is priced to the nearest cent.
pub spec fn adds_up(label: Label) -> Bool {
  label.lines.sum(line => line.item.grams) == label.net
    and label.lines.sum(line => line.cents) == label.total_cents
    and every line in label.lines {
      line.item.grams > 0
        and -500 < line.cents * 1000 - line.item.grams * line.item.product.cents_per_kg <= 500
    }
}

pub spec fn lists_each_product_once(label: Label) -> Bool {
  has_distinct_codes(label.lines.map(line => line.item))
}

// More than any u32 price for a kilogram comes to for a gram. It shows that a total can't overflow.
const max_cents_per_gram = 5_000_000

pub fn Label.new(id: LabelId, contents: Contents) -> Label {
  claim adds_up(result) and lists_each_product_once(result)
  claim result.id == id and result.tare == contents.tare and result.net == contents.net()
  claim result.number == number_of(id.package)
  claim result.lines.map(line => line.item) == contents.sold_items()

  items = contents.sold_items()
  lines = items.map(item => Line { item, cents: price(item) })

  var total_cents = 0
  for at, line in lines {
    invariant 0 <= total_cents <= items[..at].sum(item => item.grams) * max_cents_per_gram
    invariant total_cents == lines[..at].sum(done => done.cents)

    total_cents += line.cents
  }

  Label {
    id,
    number: number_of(id.package),
    lines,
    tare: contents.tare,
    net: contents.net(),
    total_cents,
  }
}

fn price(item: Item) -> Int {
  claim 0 <= result <= item.grams * max_cents_per_gram

  (item.grams * Int(item.product.cents_per_kg) + 500) / 1000
}

pub fn Label.items(self) -> List<Item> { @lines.map(line => line.item) }

// Whether the label lists exactly these items.
pub fn Label.lists(self, items: [Item]) -> Bool {
  claim result == (@items() == items)

  if @lines.size != items.size { return false }
  for at, line in @lines {
    if line.item != items[at] { return false }
  }

  true
}

// Whether these items have at least as much of each product as the label charges for, at its price.
pub fn Label.is_covered_by(self, items: [Item]) -> Bool {
  claim if result and adds_up(self) and lists_each_product_once(self) {
    @net <= items.sum(item => item.grams)
  } by {
    part_weighs_no_more(@lines.map(line => line.item), items)
  }

  @lines.all(line => line.item.is_covered_by(items))
}

spec fn covers(whole: Item, part: Item) -> Bool {
  whole.product == part.product and whole.grams >= part.grams
}

proof fn part_weighs_no_more(part: [Item], whole: [Item]) {
  require has_distinct_codes(part)
  require every item in part {
    any other in whole { covers(other, item) }
  }

  claim part.sum(item => item.grams) <= whole.sum(item => item.grams)

  if part.last() is some(last) and whole.find_where(other => covers(other, last)) is some(at) {
    part_weighs_no_more(part[..part.size - 1], whole.without(at))
  }
}
