// Plays random shifts, and compares the labels with what's really in each tub.

import /deli { Counter }
import /src/contents { Product }
import /src/events { Event, Key, Refusal }
import /src/label { Label, LabelId }
import /src/scale { Settings }

type Food = ham | brie | salami
type Slice = Int where 5 <= it <= 60
type Tub = Int where 5 <= it <= 40
type Scrap = Int where 5 <= it <= 20

type Step =
  | add(Food, Slice)
  | remove(Food)
  | add_lid(Tub)
  | change_price(Food, u32)
  | cancel
  | bump(i16)
  | lean(u8)
  | print
  | print_while_bumping
  | tear_label
  | lift_and_put_back
  | add_while_lifted(Food?, Slice, Bool)
  | remove_while_lifted(Food, Bool)
  | change_price_while_lifted(Food, u32, Food?)
  | next_customer(Tub, Bool)
  | next_is_full(Tub?, Food, Slice)
  | hand_over_leaving(Scrap, Tub, Bool)
  | finish_printing
  | run_out
  | reload
  // The rest are the assistant's mistakes.
  | press_wrong_key(Food?)
  | press_too_soon(Food?)
  | add_lid_without_key(Food, Tub, Bool)
  | print_with_hand_on_lid(u8, Bool)
  | remove_without_key(Food)
  | remove_after_lid(Food, Tub, Bool)
  | replace_without_key(Food, Food?, Slice, Bool)

data Shift {
  counter: Counter,
  // A wobbling scale can't tell weights apart that are a gram or two from each other. So that the
  // labels can still be compared exactly, everything on one weighs a multiple of 5 g.
  is_wobbling: Bool,
  now_ms: u64 = 0,
  // What's really on the scale.
  tare: Int,
  // The part of the tare that stays on the pan when the tub is lifted.
  scrap: Int = 0,
  // The least that the tare has been with food in the tub, or a hand or a lid that passed for food.
  lightest_tare: Int? = none,
  slices: [List<Int>; 3] = [[], [], []],
  prices: [u32; 3] = [1999, 3250, 875],
  // The keys that the assistant knows to be in force, and so doesn't press again.
  chosen: Food? = none,
  is_container_key_on: Bool = false,
  // The print key was pressed, and the food and its prices haven't changed since.
  is_label_owed: Bool = false,
  // A lid that the library has been led to take for some of the chosen food.
  mistaken: Int = 0,
  // The valid labels of this customer and of the earlier ones, whatever their numbers say.
  valid: List<Label> = [],
  earlier: List<LabelId> = [],
  ever_printed: List<LabelId> = [],
  in_printer: LabelId? = none,
  has_paper: Bool = true,
}

fn Shift.gross(self) -> i32 { i32(@tare + @slices.sum(slices => slices.sum())) }

fn Shift.net(self) -> Int { @gross() - @tare }

fn Shift.grams_of(self, product: Product) -> Int {
  is_chosen = @chosen is some(food) and Int(food) == product.code
  @slices[Int(product.code)].sum() + if is_chosen { @mistaken } else { 0 }
}

fn Shift.price_of(self, product: Product) -> u32 { @prices[Int(product.code)] }

fn Shift.is_exact(self, label: Label) -> Bool {
  products = label.lines.map(line => line.item.product)
  label.net == @net() + @mistaken
    and label.lines.all(line => line.item.grams == @grams_of(line.item.product))
    and products.all(product => product.cents_per_kg == @price_of(product))
    and label.total_cents
      == products.sum(product => (@grams_of(product) * @price_of(product) + 500) / 1000)
}

fn Shift.send(edit self, event: Event, refusal: Refusal? = none) {
  reply = @counter.handle(@now_ms, event)
  expect reply.refusal == refusal or event == :key(:void_label) or event == :key(:print)
  if event is :tick { expect (reply.tare, reply.net) == (@tare, @net()) }

  if reply.orders.void_label is some(id) {
    // An earlier customer's label is voided only if the printer spoiled it.
    expect @valid.any(label => label.id == id)
      or (@earlier.has(id) and event is :paper_out and @in_printer == id)
    @valid.retain(label => label.id != id)
    @earlier.retain(other => other != id)
  }

  if reply.orders.print_label is some(label) {
    expect @valid.is_empty() and not @ever_printed.has(label.id)
    expect @has_paper and @in_printer is none
    expect @is_exact(label) and label.tare == @tare - @mistaken
    @valid.push(label)
    @ever_printed.push(label.id)
    @in_printer = label.id
  }
}

fn Shift.press(edit self, key: Key) { @send(:key(key)) }

fn Shift.read(edit self, grams: i32, times: Int) {
  for i in 0..times {
    @now_ms += 100
    @send(:reading(if @is_wobbling { grams + i32(i % 2 * 2 - 1) } else { grams }))
  }
}

fn Shift.weight(self, grams: Int) -> Int {
  if @is_wobbling { grams.round_up(5) } else { grams }
}

fn Shift.settle(edit self) {
  @read(@gross(), 14)
  if @net() + @mistaken > 0 { @note_tare() }
}

fn Shift.note_tare(edit self) {
  tare = @tare - @mistaken
  @lightest_tare = min(@lightest_tare else tare, tare)
}

// Whether weight can tell this scrap from the package.
fn Shift.could_leave(self, scrap: Int) -> Bool {
  @net() > 0 and scrap < @tare and scrap < @net() + (@lightest_tare else @tare)
}

// Returns the food's key, or the container key for none.
fn Shift.key_for(self, food: Food?) -> Key {
  code = Int(food else return :container)
  :product(Product { code: u64(code), cents_per_kg: @prices[code] })
}

fn Shift.press_for(edit self, food: Food?) {
  @press(@key_for(food))
  (@chosen, @is_container_key_on) = (food else @chosen, food is none)
}

fn Shift.choose(edit self, food: Food) {
  if @chosen != food or @is_container_key_on { @press_for(food) }
}

fn Shift.print(edit self) {
  @press(:print)
  if @net() + @mistaken > 0 { (@is_label_owed, @is_container_key_on) = (true, false) }
}

fn Shift.play(edit self, step: Step) {
  match step {
    :add(food, slice) => {
      @choose(food)
      @slices[Int(food)].push(@weight(slice))
      @is_label_owed = false
    }
    :remove(food) => {
      @choose(food)
      @remove(food)
    }
    :add_lid(lid) => {
      if not @is_container_key_on { @press_for(none) }
      @tare += @weight(lid)
    }
    :change_price(food, price) => {
      (@prices[Int(food)], @is_label_owed) = (price, false)
      @press_for(food)
    }
    :cancel => {
      @press(:cancel)
      expect @valid.is_empty()
      (@tare, @lightest_tare, @slices) = (@gross(), none, [[], [], []])
      @forget_keys()
    }
    :bump(force) => @read(@gross() + force, 2)
    :lean(force) => {
      @read(@gross() + 100 + force, 10)
      if @chosen is not none and not @is_container_key_on { @note_tare() }
    }
    :print => @print()
    :print_while_bumping => {
      @read(@gross() + 500, 1)
      @print()
    }
    :tear_label => {
      @press(:void_label)
      expect @valid.is_empty()
      @is_label_owed = false
    }
    :lift_and_put_back => {
      @lift()
      @read(if @is_wobbling { @gross() - 1 } else { @gross() }, 14)
      @press(:same_package)
    }
    :add_while_lifted(food, grams, is_keyed_early) =>
      @add_while_lifted(food, @weight(grams), is_keyed_early)
    :remove_while_lifted(food, is_keyed_early) => @remove_while_lifted(food, is_keyed_early)
    :change_price_while_lifted(food, price, next) => {
      @choose(@chosen else :ham)
      @read(0, 7)
      (@prices[Int(food)], @is_label_owed) = (price, false)
      @press_for(food)
      @put_back_with_key(next, true)
    }
    :next_customer(tub, is_quick) => @begin_sale(@weight(tub), is_quick)
    :next_is_full(tub, food, grams) => @sell_full(@weight(tub else 0), food, @weight(grams))
    :hand_over_leaving(scrap, tub, is_container_keyed) => {
      if is_container_keyed { @press_for(none) }
      @hand_over(@weight(scrap), @weight(tub))
    }
    :finish_printing => if @in_printer.take() is some(id) { @send(:printed(id)) }
    :run_out => {
      @send(:paper_out)
      if @in_printer.take() is some(id) {
        expect not @earlier.has(id) and @valid.all(label => label.id != id)
      }

      @has_paper = false
    }
    :reload => {
      @has_paper = true
      @send(:paper_loaded)
    }
    :press_wrong_key(food) => @press_for(food)
    :press_too_soon(food) => {
      @read(@gross() + 500, 1)
      @send(:key(@key_for(food)), :not_settled)
    }
    :add_lid_without_key(food, lid, is_printed) => @mistake_lid_for(food, @weight(lid), is_printed)
    :print_with_hand_on_lid(force, is_lifted) =>
      @print_with_hand_on_lid(@weight(@net() + 5 + force), is_lifted)
    :remove_without_key(food) => @remove_without_key(food)
    :remove_after_lid(food, lid, is_lifted) => @remove_after_lid(food, @weight(lid), is_lifted)
    :replace_without_key(food, added, extra, is_lifted) =>
      @replace_without_key(food, added, @weight(extra), is_lifted)
  }

  @settle()
  @send(:tick)
  expect @valid.all(label => label.lines.all(line => {
    product = line.item.product
    line.item.grams <= @grams_of(product) and product.cents_per_kg == @price_of(product)
  }))

  if @is_label_owed and @has_paper and @in_printer is none {
    expect @valid is [label] and @is_exact(label)
  }
}

fn Shift.remove(edit self, food: Food) {
  _ = @slices[Int(food)].pop()
  @is_label_owed = false

  // Taking the last of some bare food is just like handing it over.
  if @gross() == 0 { @begin_sale(15, false) }
}

fn Shift.lift(edit self) {
  @choose(@chosen else :ham)

  // A scrap that the tub can't be seen to leave (README.md) goes with it.
  @read(if @could_leave(@scrap) { i32(@scrap) } else { 0 }, 7)
}

// Adds a slice of the food, or a lid for none.
fn Shift.add_while_lifted(edit self, food: Food?, grams: Int, is_keyed_early: Bool) {
  @lift()
  if food is some(added) {
    @slices[Int(added)].push(grams)
    @is_label_owed = false
  } else {
    @tare += grams
  }

  @put_back_with_key(food, is_keyed_early)
}

fn Shift.remove_while_lifted(edit self, food: Food, is_keyed_early: Bool) {
  // With the last of some bare food gone, there would be nothing to put back.
  if @slices[Int(food)].last() == Int(@gross()) { return @play(:remove(food)) }

  @lift()
  _ = @slices[Int(food)].pop()
  @is_label_owed = false
  @put_back_with_key(food, is_keyed_early)
}

// With a scrap on the pan, the tub has to go on before the product key (README.md).
fn Shift.put_back_with_key(edit self, food: Food?, is_keyed_early: Bool) {
  if not is_keyed_early or (@scrap > 0 and food is not none) { @settle() }
  @press_for(food)
  @settle()
  @press(:same_package)
}

// The lid counts as food, and may even be printed as food, until `container_weighs` corrects it.
fn Shift.mistake_lid_for(edit self, food: Food, lid: Int, is_printed: Bool) {
  @choose(food)
  (@tare, @mistaken) = (@tare + lid, lid)
  @settle()
  if is_printed {
    @print()
    @is_label_owed = false
  }

  @mistaken = 0
  @press(:container_weighs(@tare))
}

// The hand counts as container. It outweighs the food, so letting go can't read as food removed.
fn Shift.print_with_hand_on_lid(edit self, hand: Int, is_lifted: Bool) {
  if @net() == 0 { return }

  @press_for(none)
  @tare += hand
  @settle()
  @print()
  (@tare, @is_label_owed) = (@tare - hand, false)
  if is_lifted { @read(0, 7) }
  @settle()
  if is_lifted { @press(:same_package) }

  expect @valid.is_empty()
  @press_for(none)
}

// The key comes after the slice has gone. That's only put right if the chosen food can't account
// for the loss, so that's the only case that's played.
fn Shift.remove_without_key(edit self, food: Food) {
  slice = @slices[Int(food)].last() else return
  chosen = @chosen else return
  @choose(chosen)
  if slice == @gross() { return @remove(food) }

  if slice > @slices[Int(chosen)].sum() {
    @read(i32(@gross() - slice), 14)
    expect @valid.is_empty()
    @remove(food)
    @press_for(food)
  }
}

// A slice comes out with the container key still in force. It goes unseen unless it outweighs the
// lid (README.md), so only that case is played.
fn Shift.remove_after_lid(edit self, food: Food, lid: Int, is_lifted: Bool) {
  slice = @slices[Int(food)].last() else return
  if slice <= lid { return }

  @press_for(none)
  @tare += lid
  @settle()
  if is_lifted { @read(0, 7) }
  @remove(food)
  @settle()
  if is_lifted { @press(:same_package) }

  @press(:print)
  expect @valid.is_empty()
  @press_for(food)
}

// All of a food comes out, and more than its weight of another goes in, or of lids for none. Only
// the new one was keyed. As above, that's played only if it can't account for the loss.
fn Shift.replace_without_key(edit self, food: Food, added: Food?, extra: Int, is_lifted: Bool) {
  lost = @slices[Int(food)].sum()
  held = if added is some(other) { @slices[Int(other)].sum() } else { @tare }
  if lost <= held or lost == @gross() { return }

  @press_for(added)
  (@slices[Int(food)], @is_label_owed) = ([], false)
  @settle()
  if is_lifted { @read(0, 7) }
  if added is some(other) { @slices[Int(other)].push(lost + extra) } else { @tare += lost + extra }
  @settle()
  if is_lifted { @press(:same_package) }

  @press(:print)
  expect @valid.is_empty()
  @press_for(food)
}

fn Shift.sell_full(edit self, tub: Int, food: Food, grams: Int) {
  @begin_sale(tub + grams, false)
  @settle()
  @choose(food)
  (@tare, @slices[Int(food)]) = (tub, [grams])
  @press(:container_weighs(tub))
}

fn Shift.begin_sale(edit self, tub: Int, is_quick: Bool) {
  // A quick swap for something of the same weight reads just like a bump.
  looks_like_bump = tub == @gross()
  @read(0, if is_quick and not looks_like_bump { 1 } else { 7 })
  @change_customer(tub)
}

// The next tub goes on top of the scrap, unless that's one which weight can't tell from the
// package.
fn Shift.hand_over(edit self, scrap: Int, tub: Int) {
  if not @could_leave(scrap) { return @begin_sale(tub, false) }

  // Under the container key, this would read as a lid coming off a package that has no label.
  if scrap >= @net() and @valid.is_empty() and not @is_label_owed { @choose(:ham) }

  @change_customer(scrap)
  @settle()
  (@scrap, @tare) = (scrap, scrap + tub)
}

fn Shift.change_customer(edit self, tare: Int) {
  @earlier.extend(@valid.map(label => label.id))
  (@tare, @scrap, @lightest_tare, @slices, @valid) = (tare, 0, none, [[], [], []], [])
  @forget_keys()
}

fn Shift.forget_keys(edit self) {
  (@chosen, @is_container_key_on, @is_label_owed) = (none, false, false)
}

test "every label is for what's in the tub, and every sale can be finished" (steps: List<Step>) {
  is_wobbling = each(false, true)

  // A long list of slices would overload the usual scale, which then rightly refuses the keys.
  settings = Settings { capacity_grams: 1_000_000, wobble_grams: if is_wobbling { 2 } else { 0 } }
  counter = Counter.new(settings, 1) else panic("the settings are valid")
  var shift = Shift { counter, is_wobbling, tare: 15 }
  shift.settle()

  ending: List<Step> = [:add(:ham, 20), :print, :reload, :finish_printing]
  for step in steps + ending { shift.play(step) }
  expect shift.valid is [label] and shift.is_exact(label)
}
