// Brings packages back in any order, and compares the replies with a plain list of what's in them.

import /deli { Counter, default_settings }
import /src/contents { Item, Product }
import /src/events { Event, Key, Prompt, Recall, Refusal, Reply }
import /src/kept { Owed }
import /src/label { Label, LabelId }
import /src/number { Number }

type Code = Int where 0 <= it <= 1
type Price = Int where 1 <= it <= 2
type Tens = Int where 1 <= it <= 3

// How many packages have left since this one. The last two are at the edge of those that are kept.
type Age = Int where 0 <= it <= 5

data Portion { code: Code, price: Price, tens: Tens }

type Change = add(Portion) | add_while_away(Portion) | remove_slice

type Step =
  | sell(Portion, Bool)
  | bring_back(Age, Change?, Bool)
  | void(Age)
  | cancel
  // The key is a product's, or the container key for none.
  | cancel_key(Portion?)
  // Leans on the scale until the numbers have come round to about this package's.
  | come_round(Age)
  | finish_printing
  | run_out
  | reload

data Tub {
  serial: Size,
  number: Number,
  items: List<Item> = [],
  chosen: Size = 0,
  approved: List<Item>? = none,
}

const tub_grams = 12

fn Tub.gross(self) -> Int { tub_grams + @items.sum(item => item.grams) }

fn Tub.food(self) -> List<Item> { @items.filter(item => item.grams > 0) }

fn Portion.product(self) -> Product {
  Product { code: u64(@code), cents_per_kg: u32(@price * 1000) }
}

fn Tub.add(edit self, portion: Portion) {
  product = portion.product()
  @chosen = @items.find_where(item => item.product.code == product.code) else @items.size
  if @chosen == @items.size { @items.push(Item { product, grams: 0 }) }
  @items[@chosen] = Item { product, grams: @items[@chosen].grams + portion.tens * 10 }
}

fn Tub.holds(self, items: [Item]) -> Bool {
  items.all(item => @items.any(held => held.product == item.product and held.grams >= item.grams))
}

data Shelf {
  counter: Counter = Counter.new(default_settings(), 1995) else panic("the defaults are valid"),
  now_ms: u64 = 0,
  next: Tub = Tub { serial: 1995, number: 996 },
  // Every tub that has left, with the latest last. The first `forgotten` can't come back.
  tubs: List<Tub> = [],
  forgotten: Size = 0,
  last_left: Int? = none,
  on_scale: Tub? = none,
  // By their serials.
  valid: Map<Size, Label> = Map(),
  ever_printed: Set<LabelId> = Set(),
  in_printer: LabelId? = none,
  has_paper: Bool = true,
}

// `named` is the package whose label this event may void, besides the one on the scale.
fn Shelf.send(edit self, event: Event, named: Size? = none) -> Reply {
  reply = @counter.handle(@now_ms, event)
  if reply.orders.void_label is some(id) {
    expect id.package == (named else @on_scale?.serial)
    expect @valid.swap_remove(id.package)?.id == id
  }

  if reply.orders.print_label is some(label) {
    tub = @on_scale else panic("a label was printed for a package that's away")
    expect label.id.package == tub.serial and label.number == tub.number and label.tare == tub_grams
    expect label.items() == tub.food() and label.items() == tub.approved
    expect @has_paper and @in_printer is none and not @valid.has(tub.serial)
    expect @ever_printed.add(label.id)
    (@valid[tub.serial], @in_printer) = (label, label.id)
  }

  reply
}

fn Shelf.press(edit self, key: Key) { expect @send(:key(key)).refusal is none }

fn Shelf.hold(edit self, grams: Int) {
  for _ in 0..4 {
    @now_ms += 200
    _ = @send(:reading(i32(grams)))
  }
}

// Empties the scale of the load that has this number.
fn Shelf.lift(edit self, number: Int) {
  loop {
    @next.serial += 1
    @next.number = if @next.number == 999 { 1 } else { @next.number + 1 }
    if @next.number != number and @tubs[@forgotten..].all(tub => tub.number != @next.number) {
      break
    }
  }

  @hold(0)
}

fn Shelf.come_round(edit self, number: Int) {
  for _ in 1..(number - @next.number).floor_mod(999) {
    @hold(800)
    @lift(@next.number)
  }
}

fn Shelf.label_items(self, serial: Size) -> List<Item>? { @valid.get(serial)?.items() }

fn Shelf.owed(self) -> List<Owed> {
  @tubs[@forgotten..].filter_map(tub => {
    if tub.approved == @label_items(tub.serial) { return none }
    Owed { number: tub.number, old_weight: tub.gross(), items: try tub.approved }
  })
}

fn Shelf.last(self) -> Tub? {
  @tubs[@forgotten..].first_where(tub => tub.number == @last_left)
}

fn Shelf.is_last_missing(self) -> Bool {
  last = @last() else return false
  last.approved is none or last.approved != @label_items(last.serial)
}

fn Shelf.prompt_at(self, gross: Int) -> Prompt {
  matches = @owed().filter(owed => owed.old_weight == gross)
  if matches.size > 1 { return :recall_or_product(none) }
  if matches is [only] and only.number != @last_left { return :recall_or_product(only.number) }
  if @is_last_missing() or @last()?.gross() == gross {
    :same_package_or_product
  } else {
    :choose_product
  }
}

// A forgotten tub's number means the latest tub that has had it.
fn Shelf.position(self, age: Age) -> Size? {
  aged = try @tubs.get(@tubs.size - 1 - if age < 4 { age } else { age + 45 })
  @tubs.find_last_where(tub => tub.number == aged.number)
}

// Whatever leaves a label charging too much voids it, and withdraws one that's waiting.
fn Shelf.place(edit self, take tub: Tub) {
  if tub.approved is some(items) and not tub.holds(items) {
    label = @label_items(tub.serial)
    tub.approved = if label is some(listed) and tub.holds(listed) { label } else { none }
  }

  @on_scale = tub
}

fn Shelf.hand_over(edit self, is_printed: Bool) {
  var tub = @on_scale else panic("a tub is on the scale")
  if is_printed and not tub.food().is_empty() {
    tub.approved = tub.food()
    @on_scale = tub
    @press(:print)
  }

  reply = @send(:tick)
  expect (reply.number, reply.tare, reply.net) == (tub.number, tub_grams, tub.gross() - tub_grams)
  expect reply.owed == @owed() and tub.holds(@label_items(tub.serial) else [])
  if tub.approved == tub.food() and @has_paper and @in_printer is none {
    expect @label_items(tub.serial) == tub.food()
  }

  (@on_scale, @last_left) = (none, tub.number)
  @lift(tub.number)
  @tubs.push(tub)
  @forgotten = max(@forgotten, @tubs.size - 50)
}

fn Shelf.sell(edit self, portion: Portion, is_printed: Bool) {
  @hold(tub_grams)
  var tub = copy @next
  expect @send(:tick).number == tub.number
  expect @tubs.all(other => other.serial != tub.serial)
  expect @tubs[@forgotten..].all(other => other.number != tub.number)
  tub.add(portion)
  @press(:product(portion.product()))
  @hold(tub.gross())
  @place(tub)
  @hand_over(is_printed)
}

fn Shelf.bring_back(edit self, at: Size, change: Change?, is_printed: Bool) {
  var tub = copy @tubs[at]
  old_weight = tub.gross()
  if change is some(:add_while_away(portion)) { tub.add(portion) }

  @hold(tub.gross())
  expect @send(:tick).prompt == @prompt_at(tub.gross())
  if at < @forgotten {
    expect @send(:key(:recall(Recall { number: tub.number }))).refusal == :no_package
    return @lift(@next.number)
  }

  if change is some(:add_while_away(portion)) {
    @press(:product(portion.product()))
    refusal = @send(:key(:recall(Recall { number: tub.number }))).refusal
    expect refusal == :not_old_weight(old_weight)
  }

  _ = @tubs.remove(at)
  @place(tub)
  @press(:recall(Recall { number: tub.number, is_confirmed: tub.gross() != old_weight }))

  tub = @on_scale else panic("a tub is on the scale")
  if change is some(:add(portion)) {
    tub.add(portion)
    @place(tub)
    @press(:product(portion.product()))
  } else if change is some(:remove_slice) and tub.items[tub.chosen].grams > 0 {
    tub.items[tub.chosen].grams -= 10
    @place(tub)
  }

  @hold(tub.gross())
  @hand_over(is_printed)
}

fn Shelf.void(edit self, at: Size) {
  (serial, number) = (@tubs[at].serial, @tubs[at].number)
  expected: Refusal? = if at < @forgotten {
    :no_package
  } else if not @valid.has(serial) and @tubs[at].approved is none {
    :no_label
  } else {
    none
  }

  expect @send(:key(:void_package(number)), if expected is none { serial } else { none }).refusal
    == expected
  if expected is none {
    expect not @valid.has(serial)
    @tubs[at].approved = none
  }
}

fn Shelf.cancel(edit self) {
  @press(:cancel)
  last = @last() else return
  _ = @tubs.pop()
  if @label_items(last.serial) is some(items) { @tubs.push(Tub { ..last, approved: items }) }
}

fn Shelf.play(edit self, step: Step) {
  match step {
    :sell(portion, is_printed) => @sell(portion, is_printed)
    :bring_back(age, change, is_printed) => if @position(age) is some(at) {
      @bring_back(at, change, is_printed)
    }
    :void(age) => if @position(age) is some(at) { @void(at) }
    :cancel => @cancel()
    :cancel_key(portion) => {
      @press(if portion is some(keyed) { :product(keyed.product()) } else { :container })
      @press(:cancel)
    }
    :come_round(age) => if @position(age) is some(at) { @come_round(@tubs[at].number) }
    :finish_printing => if @in_printer.take() is some(id) { _ = @send(:printed(id)) }
    :run_out => {
      spoiled = @in_printer.take()
      @has_paper = false
      _ = @send(:paper_out, spoiled?.package)
      if spoiled is some(id) { expect not @valid.has(id.package) }
    }
    :reload => {
      @has_paper = true
      _ = @send(:paper_loaded)
    }
  }

  reply = @send(:tick)
  is_wanted = @is_last_missing() or (@has_paper and not @owed().is_empty())
  expect reply.owed == @owed() and reply.number == @next.number
  expect reply.prompt == if is_wanted { :put_package_back } else { :place_container }
}

test "each kept package has its own prices and label, and gets any label that it's owed" (
  steps: List<Step>,
) {
  var shelf = Shelf {}
  shelf.hold(0)
  for _ in 0..each(0, 49) {
    shelf.sell(Portion { code: 0, price: 1, tens: 1 }, true)
    shelf.play(:finish_printing)
  }

  for step in steps + [:reload] { shelf.play(step) }

  for owed in shelf.owed() {
    shelf.play(:finish_printing)
    at = shelf.tubs.find_last_where(tub => tub.number == owed.number) else panic("it's kept")
    serial = shelf.tubs[at].serial
    is_unchanged = shelf.tubs[at].food() == owed.items
    shelf.bring_back(at, none, not is_unchanged)
    expect shelf.label_items(serial) == shelf.last()?.food()
  }

  expect shelf.send(:tick).owed == []
}
