// Works out from a deli scale's readings and an assistant's keys what the counter should do next.

must only panic explicitly

import ./src/events { Event, Key, Prompt, Refusal, Reply }
import ./src/register { Orders, Register }
import ./src/sale { Sale }
import ./src/scale { Grams, Load, Reading, Scale, Settings }

// Returns settings that suit a 15 kg scale that's read ten times a second.
export fn default_settings() -> Settings { Settings {} }

// The state of one scale and its printer.
pub type Counter { scale: Scale, register: Register, sale: Sale }
  claim @register.oldest_open <= @sale.package

// Returns none unless wobble_grams <= empty_grams < capacity_grams <= 1,000,000 and
// 0 < max_gap_ms < settle_ms. Packages are numbered upward from `first_package`, which has to be
// higher than that of any label that this counter has printed before.
export fn Counter.new(settings: Settings, first_package: u32) -> Counter? {
  if not settings.is_valid() { return none }

  Counter {
    scale: Scale.new(settings),
    register: Register.new(),
    sale: Sale { package: first_package },
  }
}

// Takes in one event, with the time on a clock that doesn't go backward. Carry out the reply's
// orders after every call, since any event can bring them.
export fn Counter.handle(edit self, now_ms: u64, event: Event) -> Reply {
  var refusal: Refusal? = none
  match event {
    :reading(grams) => @read(Reading { at_ms: now_ms, grams })
    :key(key) => refusal = @press(key, @scale.load(now_ms))
    :tick => {}
  }

  load = @scale.load(now_ms)
  orders = @review_label(load)
  Reply {
    orders,
    prompt: @prompt(load),
    refusal,
    tare: @sale.contents.tare,
    net: @sale.contents.net(),
  }
}

fn Counter.read(edit self, reading: Reading) {
  @scale.read(reading, @sale.expected_weights())
  match @scale.load(reading.at_ms) {
    :empty => @lift_package()
    :settled(gross) => @sale.contents.weigh(gross)
    :silent | :moving | :overloaded | :below_zero => {}
  }
}

fn Counter.lift_package(edit self) {
  if @sale.contents.gross == 0 { return }

  package = Size.of(@sale.package + 1) else panic("no counter weighs 2^56 packages")
  @sale = Sale { package }
  @register.close_before(package)
}

fn Counter.press(edit self, key: Key, load: Load) -> Refusal? {
  if @refusal(key, load) is some(refusal) { return refusal }

  match key {
    :product(product) => @sale.contents.choose(product)
    :container => @sale.contents.set_adding_containers(true)
    :container_weighs(tare) => if not @sale.contents.set_tare(tare) { return :impossible_weight }
    :print => @sale.is_print_asked = true
    :void_label => (@sale.approved, @sale.is_print_asked) = (none, false)
    :cancel => @sale = Sale { package: @sale.package }
  }

  // The key may explain a weight that couldn't be accounted for.
  if load is :settled(gross) { @sale.contents.weigh(gross) }
  none
}

fn Counter.refusal(self, key: Key, load: Load) -> Refusal? {
  contents = @sale.contents
  has_product = contents.chosen_item() is not none
  match key {
    // Nobody could say which side of the key a moving weight belongs to.
    :product(_) | :container if contents.gross > 0 and load is not :settled(_) => :not_settled
    :container_weighs(_) if load is not :settled(_) => :not_settled
    :container_weighs(_) | :print if not has_product => :no_product
    :void_label if @register.valid_label(@sale.package) is none => :no_label
    else => none
  }
}

// Voids the package's label if it has become wrong, and issues one if one is due.
fn Counter.review_label(edit self, load: Load) -> Orders {
  must_void = @register.valid_label(@sale.package) is some(label) and @sale.must_void(label, load)
  if must_void { @sale.approved = none }
  @sale.approve_if_asked(load)

  if @sale.is_ready_to_print(load) and not @is_label_right() {
    @register.issue(@sale.package, @sale.contents)
  } else if must_void {
    @register.void(@sale.package)
  } else {
    Orders {}
  }
}

fn Counter.is_label_right(self) -> Bool {
  @register.valid_label(@sale.package) is some(label) and label.lists(@sale.contents.sold_items())
}

fn Counter.prompt(self, load: Load) -> Prompt {
  match load {
    :silent => :check_sensor
    :moving => :wait
    :overloaded => :overloaded
    :below_zero => :below_zero
    :empty => :place_container
    :settled(gross) => @package_prompt(gross)
  }
}

fn Counter.package_prompt(self, gross: Grams) -> Prompt {
  contents = @sale.contents
  if gross < contents.gross { return :too_much_removed(contents.gross - gross) }
  if contents.is_adding_containers { return :adding_containers }
  if @is_label_right() { return :take_package }

  item = contents.chosen_item() else return :choose_product
  if item.grams == 0 { :add_product } else { :press_print }
}
