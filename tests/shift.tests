// Plays random shifts, and compares the labels with what's really in each tub.

import /deli { Counter }
import /src/contents { Product }
import /src/events { Event, Key }
import /src/label { Label, LabelId }
import /src/scale { Settings }

type Food = ham | brie | salami
type Slice = Int where 5 <= it <= 60
type Tub = Int where 5 <= it <= 40
type Scrap = Int where 5 <= it <= 20

type Step =
  | add(Food, Slice)
  | remove(Food)
  | add_lid(Tub)
  | bump(i16)
  | lean(u8)
  | print
  | print_while_bumping
  | tear_label
  | lift_and_put_back
  | next_customer(Tub, Bool)
  | hand_over_leaving(Scrap, Tub)
  | finish_printing
  | run_out
  | reload

data Shift {
  counter: Counter,
  // A wobbling scale can't tell weights apart that are a gram or two from each other. So that the
  // labels can still be compared exactly, everything on one weighs a multiple of 5 g.
  is_wobbling: Bool,
  now_ms: u64 = 0,
  // What's really on the scale.
  tare: Int,
  // The part of the tare that stays on the pan when the tub is lifted.
  scrap: Int = 0,
  slices: [List<Int>; 3] = [[], [], []],
  // The valid labels of this customer and of the earlier ones, whatever their numbers say.
  valid: List<Label> = [],
  earlier: List<LabelId> = [],
  ever_printed: List<LabelId> = [],
  in_printer: LabelId? = none,
  has_paper: Bool = true,
}

fn Shift.gross(self) -> i32 { i32(@tare + @slices.sum(slices => slices.sum())) }

fn Shift.grams_of(self, product: Product) -> Int { @slices[Int(product.code)].sum() }

fn Shift.is_exact(self, label: Label) -> Bool {
  label.net == @gross() - @tare
    and label.lines.all(line => line.item.grams == @grams_of(line.item.product))
}

fn Shift.send(edit self, event: Event) {
  reply = @counter.handle(@now_ms, event)
  expect reply.refusal is none or event == :key(:void_label) or event == :key(:print)

  if reply.orders.void_label is some(id) {
    // An earlier customer's label is voided only if the printer spoiled it.
    expect @valid.any(label => label.id == id)
      or (@earlier.has(id) and event is :paper_out and @in_printer == id)
    @valid.retain(label => label.id != id)
    @earlier.retain(other => other != id)
  }

  if reply.orders.print_label is some(label) {
    expect @valid.is_empty() and not @ever_printed.has(label.id)
    expect @has_paper and @in_printer is none
    expect @is_exact(label) and label.tare == @tare
    @valid.push(label)
    @ever_printed.push(label.id)
    @in_printer = label.id
  }
}

fn Shift.press(edit self, key: Key) { @send(:key(key)) }

fn Shift.read(edit self, grams: i32, times: Int) {
  for i in 0..times {
    @now_ms += 100
    @send(:reading(if @is_wobbling { grams + i32(i % 2 * 2 - 1) } else { grams }))
  }
}

fn Shift.weight(self, grams: Int) -> Int {
  if @is_wobbling { grams.round_up(5) } else { grams }
}

fn Shift.settle(edit self) { @read(@gross(), 14) }

fn Shift.choose(edit self, food: Food) {
  @press(:product(Product { code: u64(Int(food)), cents_per_kg: 1999 }))
}

fn Shift.play(edit self, step: Step) {
  match step {
    :add(food, slice) => {
      @choose(food)
      @slices[Int(food)].push(@weight(slice))
    }
    :remove(food) => {
      @choose(food)
      _ = @slices[Int(food)].pop()
    }
    :add_lid(lid) => {
      @press(:container)
      @tare += @weight(lid)
    }
    :bump(force) => @read(@gross() + force, 2)
    :lean(force) => @read(@gross() + 100 + force, 10)
    :print => @press(:print)
    :print_while_bumping => {
      @read(@gross() + 500, 1)
      @press(:print)
    }
    :tear_label => @press(:void_label)
    :lift_and_put_back => {
      @choose(:ham)
      @read(if @gross() > @tare { i32(@scrap) } else { 0 }, 7)
      @read(if @is_wobbling { @gross() - 1 } else { @gross() }, 14)
      @press(:same_package)
    }
    :next_customer(tub, is_quick) => @begin_sale(@weight(tub), is_quick)
    :hand_over_leaving(scrap, tub) => @hand_over(@weight(scrap), @weight(tub))
    :finish_printing => if @in_printer.take() is some(id) { @send(:printed(id)) }
    :run_out => {
      @send(:paper_out)
      if @in_printer.take() is some(id) {
        expect not @earlier.has(id) and @valid.all(label => label.id != id)
      }

      @has_paper = false
    }
    :reload => {
      @has_paper = true
      @send(:paper_loaded)
    }
  }

  @settle()
  expect @valid.all(
    label => label.lines.all(line => line.item.grams <= @grams_of(line.item.product))
  )
}

fn Shift.begin_sale(edit self, tub: Int, is_quick: Bool) {
  // A quick swap for something of the same weight reads just like a bump.
  looks_like_bump = tub == @gross()
  @read(0, if is_quick and not looks_like_bump { 1 } else { 7 })
  @change_customer(tub)
}

// The next tub goes on top of the scrap, unless that's one which weight can't tell from the
// package.
fn Shift.hand_over(edit self, scrap: Int, tub: Int) {
  food = @gross() - @tare
  if food == 0 or scrap >= @tare { return @begin_sale(tub, false) }

  // Under the container key, this would read as a lid coming off.
  if scrap >= food { @choose(:ham) }

  @change_customer(scrap)
  @settle()
  (@scrap, @tare) = (scrap, scrap + tub)
}

fn Shift.change_customer(edit self, tare: Int) {
  @earlier.extend(@valid.map(label => label.id))
  (@tare, @scrap, @slices, @valid) = (tare, 0, [[], [], []], [])
}

test "every label is for what's in the tub, and every sale can be finished" (steps: List<Step>) {
  is_wobbling = each(false, true)

  // A long list of slices would overload the usual scale, which then rightly refuses the keys.
  settings = Settings { capacity_grams: 1_000_000, wobble_grams: if is_wobbling { 2 } else { 0 } }
  counter = Counter.new(settings, 1) else panic("the settings are valid")
  var shift = Shift { counter, is_wobbling, tare: 15 }
  shift.settle()

  ending: List<Step> = [:add(:ham, 20), :print, :reload, :finish_printing]
  for step in steps + ending { shift.play(step) }
  expect shift.valid is [label] and shift.is_exact(label)
}
