// Stands in for the counter program in the other tests.

import /deli { Counter, default_settings }
import /src/contents { Product }
import /src/events { Event, Key, Recall, Refusal, Reply }
import /src/label { Label }

pub const ham = Product { code: 1, cents_per_kg: 2000 }
pub const brie = Product { code: 2, cents_per_kg: 3000 }

pub fn recall(number: Int) -> Key { :recall(Recall { number }) }
pub fn confirm(number: Int) -> Key { :recall(Recall { number, is_confirmed: true }) }

pub data Bench {
  counter: Counter = Counter.new(default_settings(), 1) else panic("the defaults are valid"),
  now_ms: u64 = 0,
  reply: Reply? = none,
  // The orders, by their labels' ids.
  log: List<Text> = [],
  // The number that each label showed.
  label_numbers: List<Int> = [],
  // Otherwise each label is reported as printed at once.
  is_printer_slow: Bool = false,
}

pub fn Bench.send(edit self, event: Event) {
  reply = @counter.handle(@now_ms, event)
  if reply.orders.void_label is some(id) { @log.push("void {id.package}.{id.revision}") }
  if reply.orders.print_label is some(label) {
    @log.push(describe(label))
    @label_numbers.push(label.number)
  }

  @reply = reply

  if not @is_printer_slow and reply.orders.print_label is some(label) { @send(:printed(label.id)) }
}

// Such as "print 1.2: 100+80 g, tare 12, 440c".
fn describe(label: Label) -> Text {
  grams = label.lines.map(line => "{line.item.grams}").join("+")
  "print {label.id.package}.{label.id.revision}: {grams} g, tare {label.tare}, {label.total_cents}c"
}

// Sends one reading of each weight, 100 ms apart.
pub fn Bench.shake(edit self, readings: [i32]) {
  for grams in readings {
    @now_ms += 100
    @send(:reading(grams))
  }
}

// Holds each weight for long enough to settle.
pub fn Bench.hold(edit self, weights: [i32]) {
  for grams in weights { @shake([grams; 7]) }
}

// Holds each weight for a second, so that the readings go on after it has settled.
pub fn Bench.rest(edit self, weights: [i32]) {
  for grams in weights { @shake([grams; 10]) }
}

pub fn Bench.press(edit self, key: Key) { expect @try_key(key) is none }

pub fn Bench.try_key(edit self, key: Key) -> Refusal? {
  @send(:key(key))
  @shown().refusal
}

pub fn Bench.fill(edit self, tub: i32, product: Product, gross: i32) {
  @rest([0, tub])
  @press(:product(product))
  @rest([gross])
}

pub fn Bench.sell(edit self, tub: i32, product: Product, gross: i32) {
  @fill(tub, product, gross)
  @press(:print)
  @rest([0])
}

// Plays a script such as "0, 12, ham, 112, bump 140, print". A bare number is held for two seconds,
// and a bump is a single reading. Ham is 1890 cents a kilogram here, and cheddar 1450.
pub fn Bench.play(edit self, script: Str) {
  for part in script.split(',') {
    step = part.trim()
    if step.to_int() is some(grams) {
      @shake([i32(grams); 20])
    } else if step.strip_prefix("bump ")?.to_int() is some(grams) {
      @shake([i32(grams)])
    } else {
      @send(event_named(step))
      expect @shown().refusal is none
    }
  }
}

table event_named(name: Str) -> Event {
  "ham"          => :key(:product(Product { code: 1, cents_per_kg: 1890 }))
  "cheddar"      => :key(:product(Product { code: 2, cents_per_kg: 1450 }))
  "olives"       => :key(:product(Product { code: 3, cents_per_kg: 1200 }))
  "container"    => :key(:container)
  "print"        => :key(:print)
  "cancel"       => :key(:cancel)
  "same package" => :key(:same_package)
  "paper out"    => :paper_out
  "paper loaded" => :paper_loaded
  else           => panic("a script has an unknown step")
}

pub fn Bench.shown(self) -> Reply { @reply else panic("an event was sent") }

pub fn Bench.weights(self) -> (Int, Int) { (@shown().tare, @shown().net) }

// Such as ["1: 100+80 g of 192"].
pub fn Bench.owed(self) -> List<Text> {
  @shown().owed.map(owed => {
    grams = owed.items.map(item => "{item.grams}").join("+")
    "{owed.number}: {grams} g of {owed.old_weight}"
  })
}

// Returns the orders since the last call.
pub fn Bench.orders(edit self) -> List<Text> { replace(edit @log, []) }

// Returns a counter with 100 g of ham in a tub of 12 g.
pub fn with_ham() -> Bench {
  var bench = Bench {}
  bench.hold([0, 12])
  bench.press(:product(ham))
  bench.hold([112])
  bench
}

pub fn with_labelled_ham() -> Bench {
  var bench = with_ham()
  bench.press(:print)
  expect bench.orders() == ["print 1.1: 100 g, tare 12, 200c"]
  bench
}

pub fn after(script: Str) -> Bench {
  var bench = Bench {}
  bench.play(script)
  bench
}

pub fn sold() -> Bench {
  var bench = after("0, 12, ham, 112, print")
  expect bench.orders() == ["print 1.1: 100 g, tare 12, 189c"]
  bench
}
