// Presses any key at any time, with a few weights that are often close or equal. No label can be
// exact then, so these check the harm that's never done, from the replies alone.

import /deli { Counter, default_settings }
import /src/contents { Product }
import /src/events { Event, Key, Recall, Reply }
import /src/label { Label, LabelId }

type Code = Int where 0 <= it <= 1
type Price = Int where 1 <= it <= 2
type Tens = Int where 0 <= it <= 6
type Number = Int where 0 <= it <= 4
type Wobble = Int where -2 <= it <= 2

type Step =
  | hold(Tens, Wobble)
  | bump(Tens)
  | silence
  | product(Code, Price)
  | container
  | container_weighs(Tens)
  | print
  | void_label
  | same_package
  | cancel
  | recall(Number, Bool)
  | void_package(Number)
  | finish_printing
  | run_out
  | reload

data Shop {
  counter: Counter = Counter.new(default_settings(), 1) else panic("the defaults are valid"),
  now_ms: u64 = 0,
  latest_grams: Int = 0,
  valid: List<Label> = [],
  ever_printed: List<LabelId> = [],
  in_printer: LabelId? = none,
}

fn Shop.send(edit self, event: Event) -> Reply {
  reply = @counter.handle(@now_ms, event)
  if reply.orders.void_label is some(id) {
    expect @valid.any(label => label.id == id)
    @valid.retain(label => label.id != id)
  }

  if reply.orders.print_label is some(label) {
    expect @in_printer is none and not @ever_printed.has(label.id)
    expect @valid.all(other => other.id.package != label.id.package)
    expect (label.tare + label.net - @latest_grams).abs() <= 2
    @valid.push(label)
    @ever_printed.push(label.id)
    @in_printer = label.id
  }

  reply
}

fn Shop.press(edit self, key: Key) { _ = @send(:key(key)) }

fn Shop.read(edit self, grams: Int, times: Int) {
  @latest_grams = grams
  for _ in 0..times {
    @now_ms += 100
    _ = @send(:reading(i32(grams)))
  }
}

fn Shop.play(edit self, step: Step) {
  match step {
    :hold(tens, wobble) => @read(tens * 10 + wobble, 7)
    :bump(tens) => @read(tens * 10, 1)
    :silence => @now_ms += 300
    :product(code, price) =>
      @press(:product(Product { code: u64(code), cents_per_kg: u32(price * 1000) }))
    :container => @press(:container)
    :container_weighs(tens) => @press(:container_weighs(tens * 10))
    :print => @press(:print)
    :void_label => @press(:void_label)
    :same_package => @press(:same_package)
    :cancel => @press(:cancel)
    :recall(number, is_confirmed) => @press(:recall(Recall { number, is_confirmed }))
    :void_package(number) => @press(:void_package(number))
    :finish_printing => if @in_printer.take() is some(id) { _ = @send(:printed(id)) }
    :run_out => {
      _ = @send(:paper_out)
      if @in_printer.take() is some(id) { expect @valid.all(label => label.id != id) }
    }
    :reload => _ = @send(:paper_loaded)
  }
}

test "whatever went before, the next customer gets the right label and costs nobody theirs" (
  steps: List<Step>,
  offset: Wobble,
) {
  var shop = Shop {}
  for step in steps { shop.play(step) }

  // The next tub may weigh nearly what the last package did, full or empty.
  last = shop.send(:tick)
  gross = last.tare + last.net
  tub = max(each(100, gross, last.tare) + offset, 5)

  // A quick swap for something within the wobble of the same weight reads just like a bump.
  is_quick = each(false, true) and (tub - gross).abs() > 2
  shop.read(0, if is_quick { 1 } else { 7 })
  earlier = shop.valid
  shop.play(:reload)
  shop.play(:finish_printing)
  shop.read(tub, 7)
  shop.play(:product(0, 2))
  shop.read(tub + 250, 7)
  shop.play(:print)

  label = shop.valid.last() else panic("the sale has no label")
  expect (label.tare, label.net, label.total_cents) == (tub, 250, 500)
  expect shop.valid == earlier + [label] and label.id.revision == 1
}
