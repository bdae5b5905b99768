// Stands in for the counter program in the example tests, which play scripts such as
// "0, 12, ham, 112, bump 140, print".
//
// Readings are 100 ms apart. A bare number is a reading that's held for two seconds, and each
// number after "bump" is a single reading. `Bench.event_for` has the other steps.

import /deli { Counter, default_settings }
import /src/contents { Product }
import /src/events { Event, Recall, Refusal, Reply }
import /src/label { Label }
import /src/scale { Settings }

pub table Food | product: Product {
  ham          | Product { code: 1, cents_per_kg: 1890 }
  cheddar      | Product { code: 2, cents_per_kg: 1450 }
  olives       | Product { code: 3, cents_per_kg: 1200, is_sliced: false }
}

pub data Bench {
  settings: Settings,
  counter: Counter,
  // Otherwise each label is reported as printed at once.
  is_printer_slow: Bool,
  now_ms: u64 = 0,
  latest_grams: Int? = none,
  latest_label: Label? = none,
  reply: Reply? = none,
  // The orders, by their labels' ids.
  log: List<Text> = [],
  // The number that each label showed.
  label_numbers: List<Int> = [],
}

pub fn Bench.new(
  settings: Settings = default_settings(),
  first_package: u32 = 1,
  is_printer_slow: Bool = false,
) -> Bench {
  counter = Counter.new(settings, first_package) else panic("the settings are valid")
  Bench { settings, counter, is_printer_slow }
}

// Returns a new counter that has played this script.
pub fn after(script: Str) -> Bench {
  var bench = Bench()
  bench.play(script)
  bench
}

// Returns a counter with 100 g of ham in a tub of 12 g, which stands on a sheet of this weight.
pub fn with_ham(sheet: Int = 0) -> Bench { after("{sheet}, {sheet + 12}, ham, {sheet + 112}") }

pub fn with_labelled_ham(sheet: Int = 0) -> Bench {
  var bench = with_ham(sheet)
  bench.play("print")
  expect bench.orders() == ["print 1.1: 100 g, tare {sheet + 12}, 189c"]
  bench
}

// Returns a counter with an empty scale. The package that left has a label for its ham, and the one
// that lists its cheddar too is waiting for paper.
pub fn with_replacement_left_waiting() -> Bench {
  var bench = with_labelled_ham()
  bench.play("paper out, cheddar, 312, print, 0")
  bench
}

// Returns a counter with an empty scale, after labelled sales of ham and then cheddar.
pub fn after_two_sales() -> Bench {
  var bench = after("0, 12, ham, 112, print, 0, 12, cheddar, 92, print, 0")
  expect bench.orders() == ["print 1.1: 100 g, tare 12, 189c", "print 2.1: 80 g, tare 12, 116c"]
  bench
}

// Plays a script, and expects no key to be refused.
pub fn Bench.play(edit self, script: Str) {
  for part in script.split(',') {
    step = part.trim()
    if step.to_int() is some(grams) {
      @hold(grams)
    } else if step.strip_prefix("bump ") is some(readings) {
      for grams in readings.words() { @read(number_in(grams)) }
    } else {
      expect @refusal(step) is none
    }
  }
}

// Sends one step of a script, and returns why it was refused, if it was.
pub fn Bench.refusal(edit self, step: Str) -> Refusal? {
  @send(@event_for(step))
  @shown().refusal
}

fn Bench.event_for(self, step: Str) -> Event {
  match step.words().list() {
    ["container"] => :key(:container)
    ["container", "weighs", grams] => :key(:container_weighs(number_in(grams)))
    ["target", grams] => :key(:target(number_in(grams)))
    ["print"] => :key(:print)
    ["void", "label"] => :key(:void_label)
    ["void", number] => :key(:void_package(number_in(number)))
    ["same", "package"] => :key(:same_package)
    ["recall", number] => :key(:recall(Recall { number: number_in(number) }))
    ["confirm", number] => :key(:recall(Recall { number: number_in(number), is_confirmed: true }))
    ["cancel"] => :key(:cancel)
    ["printed"] => :printed(@latest_label?.id else panic("a label was ordered"))
    ["paper", "out"] => :paper_out
    ["paper", "loaded"] => :paper_loaded
    ["tick"] => :tick
    [name] => :key(:product(product_named(name)))
    [name, "at", cents] =>
      :key(:product(Product { ..product_named(name), cents_per_kg: u32(number_in(cents)) }))
    else => panic("a script has an unknown step")
  }
}

fn product_named(name: Str) -> Product {
  Food.from_name(name)?.product else panic("a script has an unknown step")
}

fn number_in(word: Str) -> Int { word.to_int() else panic("a script has a bad number") }

// A load that jumps to its weight has to settle in exactly the settling time, and bring any orders
// just then. So holding it for longer than that can't hide a late answer.
fn Bench.hold(edit self, grams: Int) {
  jump = @latest_grams.map(latest => (grams - latest).abs())
  for held_ms in 0..2000 by 100 {
    ordered = @log.size
    @read(grams)
    if jump is some(size) and size <= 2 * @settings.wobble_grams { continue }

    expect (@shown().prompt is :wait) == (held_ms < @settings.settle_ms)
    expect @log.size == ordered or held_ms == @settings.settle_ms
  }
}

fn Bench.read(edit self, grams: Int) {
  (@now_ms, @latest_grams) = (@now_ms + 100, grams)
  @send(:reading(i32(grams)))
}

pub fn Bench.send(edit self, event: Event) {
  reply = @counter.handle(@now_ms, event)
  if reply.orders.void_label is some(id) { @log.push("void {id.package}.{id.revision}") }
  if reply.orders.print_label is some(label) {
    @log.push(describe(label))
    @label_numbers.push(label.number)
    @latest_label = label
  }

  @reply = reply

  if not @is_printer_slow and reply.orders.print_label is some(label) { @send(:printed(label.id)) }
}

// Such as "print 1.2: 100+80 g, tare 12, 305c".
fn describe(label: Label) -> Text {
  grams = label.lines.map(line => "{line.item.grams}").join("+")
  "print {label.id.package}.{label.id.revision}: {grams} g, tare {label.tare}, {label.total_cents}c"
}

pub fn Bench.shown(self) -> Reply { @reply else panic("an event was sent") }

pub fn Bench.weights(self) -> (Int, Int) { (@shown().tare, @shown().net) }

// Such as ["1: 100+80 g of 192"].
pub fn Bench.owed(self) -> List<Text> {
  @shown().owed.map(owed => {
    grams = owed.items.map(item => "{item.grams}").join("+")
    "{owed.number}: {grams} g of {owed.old_weight}"
  })
}

// The lines of the latest label, such as ["ham 100 g, 189c"].
pub fn Bench.label_lines(self) -> List<Text> {
  label = @latest_label else return []
  label.lines.map(line => {
    food = Food.all.first_where(food => food.product.code == line.item.product.code)
    "{food?.name else "?"} {line.item.grams} g, {line.cents}c"
  })
}

// Returns the orders since the last call.
pub fn Bench.orders(edit self) -> List<Text> { replace(edit @log, []) }
