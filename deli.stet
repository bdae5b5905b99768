// Works out from a deli scale's readings and an assistant's keys what the counter should do next.

must only panic explicitly

part proofs/harm

import ./claims/terms/keeping
import ./claims/terms/printing
import ./claims/terms/resting
import ./claims/terms/sharing
import ./src/contents { Item, Product, grams_of }
import ./src/events { Event, Key, Prompt, Recall, Refusal, Reply }
import ./src/kept { Kept, Owed }
import ./src/label { adds_up }
import ./src/number { number_of }
import ./src/printer { Printer }
import ./src/register { History, Orders, Register, after_orders, has_one_price_each }
import ./src/sale { CameBack, Sale }
import ./src/scale {
  Grams, Load, Reading, Scale, Settings, allows, has_settled, is_load_of, is_since, is_steady,
  max_grams, prefers, settling_since,
}
import ./src/slices { Slices, slices_to_add }

// Returns settings that suit a 15 kg scale that's read ten times a second.
export fn default_settings() -> Settings { Settings {} }

// The state of one scale and its printer.
pub type Counter {
  scale: Scale,
  register: Register,
  printer: Printer = :ready,
  slices: Slices = Slices.new(),
  // The package on the scale, or the one that's about to be.
  sale: Sale,
  // The latest packages that left the scale with a product chosen, in case they come back.
  kept: Kept = Kept.new(),
  newest_serial: Size,
  // The lowest reading since the last settled weight.
  lowest: i32? = none,
  keyed: ProofOnly<Keyed> = proof_only(Keyed {}),
}
  claim @register.serials.first <= @register.serials.newest <= @newest_serial
  claim @register.is_open(@sale.serial) and @sale.serial <= @newest_serial
  claim every serial, _ in @kept.sales {
    @register.is_open(serial) and serial <= @newest_serial and serial != @sale.serial
  }
  claim every serial, _ in @kept.sales { number_of(serial) != number_of(@sale.serial) }
  claim every serial, sale in @kept.sales {
    @kept.waiting.has(serial) == keeping.is_owed(sale, @register)
  }
  claim if @printer is :printing(id) { @register.is_open(id.package) }
  claim if @printer is :printing(id) and @register.valid_label(id.package) is some(label) {
    label.id == id
  }
  claim every serial: Size {
    if serial > @newest_serial { @register.valid_label(serial) is none }
  }
  claim is_priced_as_keyed(@sale, @keyed.on_scale)
  claim every serial, sale in @kept.sales { is_priced_as_keyed(sale, @keyed.when_left(serial)) }
  claim @sale.came_back is not none or has_every_key(@sale, @keyed.on_scale)
  claim @sale.came_back is not some(:as_same_package) or @kept.last() is none

// What the latest accepted product key said for each code, for the package on the scale and for
// each one that has left.
spec data Keyed {
  on_scale: SpecMap<u64, Product> = SpecMap(),
  left: SpecMap<Int, SpecMap<u64, Product>> = SpecMap(),
}

spec fn Keyed.when_left(self, serial: Int) -> SpecMap<u64, Product> {
  @left.get(serial) else SpecMap()
}

spec fn Keyed.after_leaving(self, serial: Int) -> Keyed {
  Keyed { left: @left.with_entry(serial, @on_scale) }
}

// The keys since a load last left come after those that the package left with.
spec fn Keyed.after_return(self, serial: Int) -> Keyed {
  Keyed { ..self, on_scale: @when_left(serial).union(@on_scale) }
}

spec fn is_priced_as_keyed(sale: Sale, keyed: SpecMap<u64, Product>) -> Bool {
  every item in sale.contents.items { keyed.get(item.product.code) == item.product }
}

spec fn has_every_key(sale: Sale, keyed: SpecMap<u64, Product>) -> Bool {
  every code: u64 {
    not keyed.has(code) or any item in sale.contents.items { item.product.code == code }
  }
}

// Returns none unless wobble_grams <= empty_grams < capacity_grams <= 1,000,000 and
// 0 < max_gap_ms < settle_ms. Serials count upward from `first_package`, which has to be higher
// than the `id.package` of any label that this counter has printed before. The first number is
// that, with 999 added or taken away until it's from 1 to 999.
export fn Counter.new(settings: Settings, first_package: u32) -> Counter? {
  claim (result is not none) == settings.is_valid()
  claim if result is some(counter) { counter.scale.settings == settings }
  claim if result is some(counter) {
    counter.register.till.size == 0
      and counter.register.history == History {}
      and counter.register.serials.first == first_package
      and counter.sale.serial == first_package
      and counter.newest_serial == first_package
      and counter.kept.sales.is_empty()
      and counter.are_labels_approved()
  }

  if not settings.is_valid() { return none }

  Counter {
    scale: Scale.new(settings),
    register: Register.new(first_package),
    sale: Sale { serial: first_package },
    newest_serial: first_package,
  }
}

// Takes in one event, with the time on a clock that doesn't go backward. Carry out the reply's
// orders after every call, since any event can bring them.
export fn Counter.handle(edit self, now_ms: u64, event: Event) -> Reply {
  // A label is for a weight that the latest readings had settled at, with the containers taken off.
  // Its items add up to its net grams, and its prices to its total.
  claim if result.orders.print_label is some(label) {
    has_settled(@scale.recent, label.tare + label.net, now_ms, @scale.settings)
      and label.id.package == @sale.serial
      and label.number == result.number
      and label.tare == @sale.contents.tare
      and label.lines.map(line => line.item) == @sale.contents.items.filter(item => item.grams > 0)
      and label.net > 0
      and adds_up(label)
  }

  claim result.number == number_of(@sale.serial)
  claim result.tare == @sale.contents.tare and result.net == @sale.contents.gross - result.tare
  claim @scale.settings == old @scale.settings
  claim if event is :reading(grams) {
    @scale.recent == old @scale.recent + [Reading { at_ms: now_ms, grams }]
      or @scale.recent == [Reading { at_ms: now_ms, grams }]
  } else {
    @scale.recent == old @scale.recent
  }

  // A steady load settles, and the load that the other claims speak of is what the readings show.
  claim if event is :reading(grams) and is_steady(old @scale, Reading { at_ms: now_ms, grams }) {
    @scale.recent.size > old @scale.recent.size
  }

  claim is_load_of(@scale.load(now_ms), @scale.recent, now_ms, @scale.settings)

  // The end of a bump doesn't move a package off one of its own weights.
  claim if event is :reading(grams) and (old @scale).load(now_ms) is :moving {
    resting.counts_as_own_weight(old @sale, (old self).has_dipped(grams), @scale, now_ms)
  }

  // A bumped package that rests within the wobble of its weight stays, and loses nothing that was
  // approved. So a label for that food stands, unless it's replaced, and one that's waiting waits
  // on.
  claim if event is :reading(_) and resting.is_only_bumped(old @sale, old @scale, @scale, now_ms) {
    not @has_left(old self)
      and resting.holds_all_approved(old @sale, @sale, @scale.load(now_ms))
      and if resting.is_within_approved((old @register).valid_label(@sale.serial), old @sale) {
        (result.orders.void_label is none or result.orders.print_label is not none)
          and (old @sale.is_print_asked or @sale.approved == old @sale.approved)
      }
  }

  // The first load on an empty scale is all container.
  claim if event is :reading(_) and old @sale.contents.gross == 0 { result.net == 0 }

  spec wobble = (old @scale).settings.wobble_grams
  spec pressed = accepted_key(event, result)
  spec voided = voided_serial(old @kept, event, result)

  // These two events may void any package's label, so they leave the one on the scale for the next.
  spec only_voids = event is :paper_out or voided is not none

  // The package that this event went on with, as it was beforehand.
  spec prior = (old self).goes_on_with(pressed)

  // The product that this key takes all of out of the package, with nothing added since.
  spec emptied = sharing.emptied_by(prior.contents, pressed, (old @scale).load(now_ms), wobble)

  // The load then counts as the package's weight without it, if the readings allow that.
  claim if emptied is some(code) {
    without = prior.contents.gross - grams_of(prior.contents.items, code)
    prefers(old @scale, without, now_ms, @scale)
  } else {
    event is :reading(_) | :key(:same_package | :recall(_)) or identical(@scale, old @scale)
  }

  // A package that's taken to have left keeps its label, so a mere removal must never pass for
  // that.
  claim if event is :reading(grams) {
    @leaves_only_if_lifted(old self, grams, @scale.load(now_ms))
  } else {
    not @has_left(old self) and @lowest == old @lowest
  }

  // Numbers count upward, and pass over just those that are in use.
  claim @counts_upward(old self)

  // A package that's away stays just as it left, and so does its label, unless it's voided by its
  // number or the printer spoils it.
  claim if voided is some(serial) {
    keeping.is_withdrawn(old @kept, serial, @kept)
  } else {
    @keeps_packages(old self, pressed, @scale.load(now_ms))
  }

  claim @keeps_labels(old self, if only_voids { result.orders.void_label?.package } else { none })

  // Only a load at rest can be canceled, since nobody could say whose any other is.
  claim if event is :key(:cancel) {
    result.refusal == if @scale.load(now_ms) is :settled(_) | :empty { none } else { :not_settled }
  }

  // Every reply lists just the kept packages that a label is waiting for.
  claim keeping.lists_owed(result.owed, @kept, @register)

  // Voiding by number works whatever the scale and the printer are doing, and touches neither.
  claim if event is :key(:void_package(number)) {
    result.refusal == keeping.void_refusal(old @kept, number)
  }

  claim if voided is some(serial) and @kept.sales.get(serial) is some(sale) {
    result.orders.void_label == (old @register).valid_label(sale.serial)?.id
      and @register.valid_label(sale.serial) is none
      and @register.valid_label(@sale.serial) == (old @register).valid_label(@sale.serial)
  }

  // A new or canceled package has nothing in it but containers. In any other, the product and
  // container keys stay in force until another key ends them.
  claim @has_left(old self) or @sale.serial == prior.serial
  claim if @is_new(old self, pressed) {
    is_blank(@sale)
  } else {
    is_approved = not only_voids and printing.approves(prior, pressed, @scale.load(now_ms), @sale)
    keys = @keys_after(old self, pressed, now_ms)
    sharing.follows_keys(keys, is_approved, @sale.contents)
      and sharing.follows_first_rise(prior.contents, keys, @sale.contents, wobble)
  }

  // Every change of weight goes to the containers or to one product, as those keys say. Above a
  // loss, a key names what it came from, and the rise since then goes to what was in force before.
  claim if pressed is some(:container_weighs(tare)) {
    sharing.changes_only_chosen(prior.contents, @sale.contents)
      and (result.tare == tare or not prior.is_weighed(@scale.load(now_ms)))
  } else if emptied is some(code) {
    sharing.is_emptied(prior.contents, code, @scale.load(now_ms), @sale.contents)
  } else if sharing.explains_loss(prior.contents, pressed, @scale.load(now_ms)) {
    @sale.is_weighed(@scale.load(now_ms))
      and sharing.is_loss_explained(
        prior.contents,
        sharing.named_by(pressed),
        @sale.contents,
        wobble,
      )
  } else {
    @is_new(old self, pressed)
      or sharing.is_shared_out(
        prior.contents,
        @keys_after(old self, pressed, now_ms),
        @sale.contents,
      )
  }

  // A package's weight changes only to a settled one, and does whenever the keys account for it.
  claim @sale.contents.gross == (if @is_new(old self, pressed) { 0 } else { prior.contents.gross })
    or @sale.is_weighed(@scale.load(now_ms))
    or emptied is not none
  claim if (event is :reading(_) or pressed is not none)
      and @scale.load(now_ms) is :settled(gross) {
    keys = @keys_after(old self, pressed, now_ms)
    @sale.contents.gross == gross
      or pressed is some(:container_weighs(_))
      or not (@is_new(old self, pressed)
        or sharing.can_account_for(prior.contents, keys, gross, wobble))
  }

  // A product key for a loss that's within the wobble of all of that product is accepted, and
  // leaves none of it, unless more of it has been added since.
  claim if event is :key(:product(product))
      and (old @scale).load(now_ms) is :settled(gross)
      and sharing.is_all_lost(prior.contents, product.code, gross, wobble) {
    result.refusal is none
      and (grams_of(@sale.contents.items, product.code) == 0
        or (gross > prior.contents.gross
          and sharing.keys_in(prior.contents).product == product.code))
  }

  // Going above the old weight never makes up a loss, unless a key explains it.
  claim @is_new(old self, pressed) or sharing.hides_no_loss(prior.contents, pressed, @sale.contents)

  // A settled weight that isn't followed is a loss. That's remembered, and the prompt gives its
  // size.
  claim if event is :reading(_) or pressed is not none {
    emptied is not none or @notes_loss(prior, @is_new(old self, pressed), @scale.load(now_ms))
  } else {
    @sale.contents.loss == prior.contents.loss
  }

  claim if @scale.load(now_ms) is :settled(gross) and gross < @sale.contents.gross {
    result.prompt is :too_much_removed(grams) and grams == @sale.contents.gross - gross
  } else if @scale.load(now_ms) is :settled(_) and @sale.contents.loss is some(loss) {
    result.prompt is :too_much_removed(grams) and grams == @sale.contents.gross - loss.lowest
  } else {
    result.prompt is not :too_much_removed(_)
  }

  // The keys that say where weight goes are accepted on a settled load, if they're possible. Above
  // a loss, any other is refused as an impossible weight.
  claim if event is :key(key) and @scale.load(now_ms) is :settled(gross) {
    not sharing.is_possible(old @sale.contents, key, gross, wobble) or result.refusal is none
  }

  claim if event is :key(key)
      and key is :product(_) | :container | :container_weighs(_)
      and @scale.load(now_ms) is :settled(gross)
      and sharing.is_above_loss(old @sale.contents, :settled(gross)) {
    sharing.is_possible(old @sale.contents, key, gross, wobble)
      or result.refusal == :impossible_weight
  }

  // The test for a leftover uses the least that the containers have weighed with food in them.
  claim @is_new(old self, pressed)
    or sharing.notes_lightest_tare(prior.contents, pressed, @sale.contents)

  // Handing a package over voids nothing, and the next one starts with no food in it.
  claim if event is :reading(_)
      and is_handed_over(old @sale, @scale.load(now_ms), @scale.settings) {
    result.orders.void_label is none
      and @sale.serial > old @sale.serial
      and @sale.contents.chosen_item() is none
      and result.net == 0
      and (@scale.load(now_ms) is :empty or @scale.load(now_ms) == :settled(result.tare))
  }

  // Whatever keys are in force, a package whose label is valid or waiting is never kept on the
  // scale by a leftover, so the next customer's food can't join it.
  claim if event is :reading(_)
      and @scale.load(now_ms) is :settled(gross)
      and sharing.is_too_light(old @sale.contents, gross, @scale.settings.wobble_grams) {
    has_label = (old @register).valid_label(old @sale.serial) is not none
    if old @sale.approved is not none or (has_label and (old self).are_labels_approved()) {
      @has_left(old self) and result.orders.void_label is none
    }
  }

  // Once a package has left, only the printer or its number can cost it its label, until it's taken
  // back. No load that would be a leftover is taken for it, and no other is refused as too light.
  claim if not only_voids and result.orders.void_label is some(id) { id.package == @sale.serial }

  claim if event is :key(:same_package)
      and (old @kept).last() is some(lifted)
      and (old @scale).load(now_ms) is :settled(gross) {
    if sharing.is_too_light(lifted.contents, gross, @scale.settings.wobble_grams) {
      result.refusal == :no_package
        and @sale.serial == old @sale.serial
        and identical(@kept, old @kept)
    } else {
      (result.refusal is none)
        == old (@sale.contents.net() == 0 and @sale.came_back is not some(:by_recall))
    }
  }

  claim if event is :key(:recall(recall)) {
    result.refusal == keeping.recall_refusal(old @kept, old @sale, old @scale, recall, now_ms)
  }

  // A package that comes back is remembered as such until it leaves or is canceled.
  claim @sale.came_back
    == if @is_new(old self, pressed) { none } else { keeping.came_back_after(old @sale, pressed) }
  claim @is_back_unchanged(old self, pressed, now_ms)
  claim @is_back_at_own_weight(old self, pressed, now_ms)
  claim if pressed is some(:recall(recall)) { result.number == recall.number }

  // A till that follows the orders never has two prices for one package.
  claim @register.till == after_orders(old @register.till, result.orders)
  claim has_one_price_each(@register.till)

  // No id is printed twice, or is below `first_package`, where an earlier run may have used it.
  // A void is always for a label that the till accepts, and is that label's only one.
  claim @register.history == (old @register.history).after(result.orders)
  claim @register.serials.first == old @register.serials.first
  claim if result.orders.print_label is some(label) {
    not (old @register.history).printed.has(label.id)
      and label.id.package >= @register.serials.first
  }

  claim if result.orders.void_label is some(id) {
    (old @register.till).has(id) and not (old @register.history).voided.has(id)
  }

  // The package's valid label never charges for more of a product than the package holds.
  claim if only_voids {
    identical(@sale, old @sale) and result.orders.print_label is none
  } else if @register.valid_label(@sale.serial) is some(label) {
    every line in label.lines {
      any item in @sale.contents.sold_items() {
        item.product == line.item.product and item.grams >= line.item.grams
      }
    } and (@scale.load(now_ms) is not :settled(_) or @sale.is_weighed(@scale.load(now_ms)))
  }

  // It's the one that the package already had, unless it has just been ordered.
  claim if @register.valid_label(@sale.serial) is some(label) {
    (result.orders.print_label == label or (old @register).valid_label(@sale.serial) == label)
      and adds_up(label)
      and (only_voids or label.net <= result.net)
  }

  // Whatever the library counts, that label's food and the containers weigh no more than the load.
  claim if not only_voids and @register.valid_label(@sale.serial) is some(label) {
    if @scale.load(now_ms) is :settled(_) {
      every at, reading in @scale.recent {
        label.net + result.tare <= reading.grams + wobble
          or not is_since(@scale.recent, at, settling_since(@scale.recent, @scale.settings))
      }
    }
  }

  // A new label, and any that stays valid for the package on the scale, has the price that was
  // last keyed for each product, on the scale or off it.
  claim @follows_product_keys(old self, pressed)
  claim if result.orders.print_label is some(label) { @register.valid_label(@sale.serial) == label }

  claim if not only_voids and @register.valid_label(@sale.serial) is some(label) {
    every line in label.lines {
      @keyed.on_scale.get(line.item.product.code) == line.item.product
    }
  }

  // A label that the printer didn't finish isn't valid.
  claim if event is :paper_out and old @printer is :printing(id) {
    not @register.till.has(id) and @register.valid_label(id.package) is none
  }

  // The printer gets one label at a time, and running out voids no other.
  claim if result.orders.print_label is some(label) {
    printing.printer_after(old @printer, event) is :ready and @printer == :printing(label.id)
  } else {
    @printer == printing.printer_after(old @printer, event)
  }

  claim if event is :paper_out and result.orders.void_label is some(id) {
    old @printer == :printing(id)
  }

  // The print key approves what the package holds at the next settled weight, whatever the printer
  // is doing. Nothing else approves anything, and an approval lasts until it's withdrawn, the
  // package's label has to be voided, or some of the food may have gone.
  claim if not only_voids and not @is_new(old self, pressed) {
    printing.follows_print_key(prior, pressed, @scale.load(now_ms), result.orders, @sale, @register)
  }

  // No label waits for food that has gone, since a hand or a lid could make up its weight.
  claim if not only_voids and @sale.approved is some(items) {
    not printing.may_lack(@sale, items, @scale.load(now_ms))
  }

  claim if event is :key(:print) and old @sale.contents.net() > 0 { result.refusal is none }

  // Only what was approved is printed, and it has its label as soon as the printer can take one.
  claim result.orders.print_label is none or printing.holds_approved(@sale, @scale.load(now_ms))
  claim if voided is none
      and @printer is :ready
      and printing.holds_approved(@sale, @scale.load(now_ms)) {
    @is_label_right()
  }

  // Unless the printer spoils it, a label is voided only by a key that withdraws it, because it may
  // overcharge, or by a replacement that says something else.
  claim if (old self).are_labels_approved() { @are_labels_approved() }
  claim if (old self).are_labels_approved()
      and not only_voids
      and result.orders.void_label is not none {
    pressed is some(:void_label | :cancel)
      or ((old @register).valid_label(@sale.serial) is some(label)
        and printing.is_outdated(label, @sale, @scale.load(now_ms), result.orders))
  }

  // Asking for a label gets one, if there's settled food and the printer is ready.
  claim if event is :key(:print) and old @printer is :ready and old @sale.contents.net() > 0 {
    if old @sale.is_weighed(@scale.load(now_ms)) { @is_label_right() }
  }

  // The assistant is told to hand a package over only once a label for just what it holds is out of
  // the printer, and is asked for the last to leave if it lacks its label, or for any that's owed
  // one once there's paper.
  claim if result.prompt is :take_package {
    @scale.load(now_ms) is :settled(_) and @is_label_right() and @printer is not :printing(_)
  }

  claim if @scale.load(now_ms) is :empty and @sale.contents.items.is_empty() {
    (result.prompt is :put_package_back)
      == (keeping.last_to_leave_needs_label(@kept, @register)
        or (result.owed.size > 0 and not result.is_out_of_paper))
  }

  claim result.is_out_of_paper == (@printer is :out_of_paper)

  var refusal: Refusal? = none
  match event {
    :reading(grams) => @read(Reading { at_ms: now_ms, grams })
    :key(key) => refusal = @press(key, now_ms)
    :printed(id) => @printer.finish(id)
    :paper_loaded => @printer.reload()
    :paper_out | :tick => {}
  }

  load = @scale.load(now_ms)
  orders = match event {
    :paper_out => @run_out_of_paper()
    :key(:void_package(number)) if @kept.serial_of(number) is some(serial) and refusal is none =>
      @void_kept(serial)
    else => @review_label(load)
  }

  Reply {
    orders,
    prompt: @prompt(load),
    refusal,
    is_out_of_paper: @printer is :out_of_paper,
    number: number_of(@sale.serial),
    tare: @sale.contents.tare,
    net: @sale.contents.net(),
    owed: @owed(),
  }
}

// This holds between events. It can't be a claim on the type, since a key withdraws an approval
// before the label is voided.
spec fn Counter.are_labels_approved(self) -> Bool {
  (@register.valid_label(@sale.serial) is none or @sale.approved is not none)
    and @are_kept_labels_approved()
}

spec fn Counter.are_kept_labels_approved(self) -> Bool {
  every _, sale in @kept.sales {
    @register.valid_label(sale.serial) is none or sale.approved is not none
  }
}

// Voiding by number doesn't count here, since it's no key for the package on the scale.
spec fn accepted_key(event: Event, reply: Reply) -> Key? {
  if event is :key(key) and key is not :void_package(_) and reply.refusal is none {
    key
  } else {
    none
  }
}

// The serial of the package that this event voided by its number.
spec fn voided_serial(kept: Kept, event: Event, reply: Reply) -> Int? {
  :key(:void_package(number)) = event else return none
  if reply.refusal is none { kept.serial_of(number) } else { none }
}

// The kept package that this key asks for.
spec fn Counter.called_back(self, key: Key?) -> Sale? {
  match key {
    some(:same_package) => @kept.sales.get(try @kept.last_left)
    some(:recall(recall)) => @kept.with_number(recall.number)
    else => none
  }
}

spec fn Counter.goes_on_with(self, key: Key?) -> Sale { @called_back(key) else @sale }

// A package that comes back at its old weight, with no product keyed, holds just what it left with.
spec fn Counter.is_back_unchanged(self, was: Counter, pressed: Key?, now_ms: u64) -> Bool {
  back = was.called_back(pressed) else return true
  if was.sale.contents.items.is_empty() and back.is_weighed(was.scale.load(now_ms)) {
    @scale.load(now_ms) == :settled(back.contents.gross)
      and @sale.contents.gross == back.contents.gross
      and @sale.contents.items == back.contents.items
  }
}

spec fn Counter.is_back_at_own_weight(self, was: Counter, pressed: Key?, now_ms: u64) -> Bool {
  back = was.called_back(pressed) else return true
  keys = @keys_after(was, pressed, now_ms)
  resting.comes_back_at_own_weight(back, keys, was.scale, @scale, now_ms)
}

spec fn Counter.keys_after(self, was: Counter, pressed: Key?, now_ms: u64) -> sharing.KeysInForce {
  prior = was.goes_on_with(pressed)
  sharing.keys_after(prior.contents, was.sale.contents, pressed, @scale.load(now_ms))
}

// A product key counts for the package on the scale, and for one that comes back before another
// load leaves, until `cancel` clears it. It counts for no other.
spec fn Counter.follows_product_keys(self, was: Counter, pressed: Key?) -> Bool {
  keyed = was.keyed
  if @has_left(was) {
    return identical(@keyed, keyed.after_leaving(was.sale.serial))
  }

  if was.called_back(pressed) is some(back) {
    return identical(@keyed, keyed.after_return(back.serial))
  }

  identical(@keyed, match pressed {
    some(:product(product)) => Keyed {
      ..keyed,
      on_scale: keyed.on_scale.with_entry(product.code, product),
    }
    some(:cancel) => Keyed { left: keyed.left }
    else => keyed
  })
}

// Whether the package that was on the scale has left, and another has been started.
spec fn Counter.has_left(self, was: Counter) -> Bool { @sale.serial > was.newest_serial }

spec fn Counter.counts_upward(self, was: Counter) -> Bool {
  if not @has_left(was) { return @newest_serial == was.newest_serial }
  @newest_serial == @sale.serial
    and keeping.is_next(@sale.serial, was.newest_serial, was.sale, was.kept)
}

spec fn Counter.is_new(self, was: Counter, pressed: Key?) -> Bool {
  @has_left(was) or pressed is some(:cancel)
}

// A package leaves only by a handover, on an empty scale, or for another weight after a reading
// that dipped to empty since the last settled one.
spec fn Counter.leaves_only_if_lifted(self, was: Counter, grams: i32, load: Load) -> Bool {
  lowest = min(was.lowest else grams, grams)
  is_swapped = load is :settled(gross)
    and gross != was.sale.contents.gross
    and lowest <= @scale.settings.empty_grams
  (if load is :settled(_) { @lowest is none } else { @lowest == lowest })
    and if @has_left(was) {
      load is :empty or is_swapped or is_handed_over(was.sale, load, @scale.settings)
    }
}

// Whether this reading, or one since the last settled weight, is as low as an empty scale.
spec fn Counter.has_dipped(self, grams: i32) -> Bool {
  min(@lowest else grams, grams) <= @scale.settings.empty_grams
}

spec fn is_blank(sale: Sale) -> Bool {
  sale.contents.items.is_empty()
    and not sale.contents.is_adding_containers
    and sale.approved is none
    and not sale.is_print_asked
    and sale.came_back is none
}

// A package is kept as it left, until it's taken back or canceled, or is the earliest of 51.
spec fn Counter.keeps_packages(self, was: Counter, pressed: Key?, load: Load) -> Bool {
  if @has_left(was) and was.sale.contents.chosen_item() is not none {
    keeping.is_added(was.kept, Sale { ..was.sale, is_print_asked: false }, @kept)
  } else if was.called_back(pressed) is some(back) {
    keeping.is_removed(was.kept, back.serial, @kept)
  } else if pressed is some(:cancel) and keeping.is_idle(was.sale, load) {
    keeping.is_last_canceled(was.kept, was.register, @kept)
  } else {
    pressed is not some(:same_package | :recall(_)) and keeping.is_unchanged(was.kept, @kept)
  }
}

spec fn Counter.keeps_labels(self, was: Counter, except: Size?) -> Bool {
  every _, sale in @kept.sales {
    sale.serial == except
      or @register.valid_label(sale.serial) == was.register.valid_label(sale.serial)
  }
}

spec fn Counter.notes_loss(self, prior: Sale, is_new: Bool, load: Load) -> Bool {
  if is_new { return @sale.contents.loss is none }
  if load is :settled(gross) {
    sharing.notes_loss(prior.contents, gross, @sale.contents)
  } else {
    @sale.contents.loss == prior.contents.loss
  }
}

// Whether the package on the scale is a blank new one, or differs in nothing but its weight.
spec fn Counter.is_only_weighed(self, was: Counter, load: Load) -> Bool {
  (keys, wobble) = (sharing.keys_in(was.sale.contents), was.scale.settings.wobble_grams)
  @keeps_packages(was, none, load)
    and @keeps_labels(was, none)
    and @follows_product_keys(was, none)
    and @counts_upward(was)
    and if @has_left(was) {
      is_blank(@sale)
    } else {
      identical(@sale, Sale { ..was.sale, contents: @sale.contents })
        and @sale.contents.chosen_item()?.product == was.sale.contents.chosen_item()?.product
        and @sale.contents.is_adding_containers == was.sale.contents.is_adding_containers
        and sharing.is_shared_out(was.sale.contents, keys, @sale.contents)
        and sharing.follows_first_rise(was.sale.contents, keys, @sale.contents, wobble)
        and sharing.hides_no_loss(was.sale.contents, none, @sale.contents)
        and sharing.notes_lightest_tare(was.sale.contents, none, @sale.contents)
    }
}

// The package holds food, and the pan has settled empty or too light to be the package.
// Until it has a label, valid or waiting, a load that's enough for the food may be the package
// without a lid that came off under the container key.
spec fn is_handed_over(sale: Sale, load: Load, settings: Settings) -> Bool {
  contents = sale.contents
  contents.net() > 0 and match load {
    :empty => true
    :settled(gross) => sharing.is_too_light(contents, gross, settings.wobble_grams)
      and not (sale.approved is none and contents.is_adding_containers and gross >= contents.net())
    else => false
  }
}

fn Counter.read(edit self, reading: Reading) {
  spec keys = sharing.keys_in(old @sale.contents)

  claim @leaves_only_if_lifted(old self, reading.grams, @scale.load(reading.at_ms))
  claim @is_only_weighed(old self, @scale.load(reading.at_ms))
  claim @register.serials.first == old @register.serials.first
  claim if is_handed_over(old @sale, @scale.load(reading.at_ms), @scale.settings) {
    @has_left(old self)
  }

  claim if (old @scale).load(reading.at_ms) is :moving {
    resting.counts_as_own_weight(
      old @sale,
      (old self).has_dipped(reading.grams),
      @scale,
      reading.at_ms,
    )
  }

  claim if resting.is_only_bumped(old @sale, old @scale, @scale, reading.at_ms) {
    not @has_left(old self)
      and resting.holds_all_approved(old @sale, @sale, @scale.load(reading.at_ms))
  }

  claim @notes_loss(old @sale, @has_left(old self), @scale.load(reading.at_ms))
  claim @register.valid_label(@sale.serial) == (old @register).valid_label(@sale.serial)
  claim if (old self).are_labels_approved() { @are_labels_approved() }
  claim if @scale.load(reading.at_ms) is :settled(gross) and @sale.contents.gross != gross {
    not @has_left(old self)
      and not sharing.can_account_for(old @sale.contents, keys, gross, @scale.settings.wobble_grams)
  }

  @lowest = min(@lowest else reading.grams, reading.grams)
  @read_scale(reading)
  match @scale.load(reading.at_ms) {
    :empty => @lift_package()
    :settled(gross) => @follow_weight(gross)
    :silent | :moving | :overloaded | :below_zero => {}
  }
}

fn Counter.read_scale(edit self, reading: Reading) {
  spec now_ms = reading.at_ms

  claim @scale.settings == old @scale.settings
  claim @scale.recent == old @scale.recent + [reading] or @scale.recent == [reading]
  claim if is_steady(old @scale, reading) { @scale.recent == old @scale.recent + [reading] }
  claim if (old @scale).load(now_ms) is :moving {
    has_dipped = @lowest is some(lowest) and lowest <= @scale.settings.empty_grams
    resting.counts_as_own_weight(@sale, has_dipped, @scale, now_ms)
  }

  claim if resting.is_only_bumped(@sale, old @scale, @scale, now_ms)
      and @scale.load(now_ms) is :settled(gross) {
    @is_harmless(gross)
  }

  // Only a moving load is given a weight. After a swap it's the next customer's, and mustn't be
  // pulled toward this one's weights.
  var expected = if @scale.load(reading.at_ms) is :moving { @sale.expected_weights() } else { [] }
  expected.retain(gross => not @was_swapped(gross))
  spec was_moving = @scale.load(reading.at_ms) is :moving
  prove every weight in expected {
    resting.own_weights(@sale).has(weight) and not @was_swapped(weight)
  }

  prove if was_moving {
    every weight in resting.own_weights(@sale) {
      if 0 <= weight <= max_grams and not @was_swapped(weight) {
        any kept in expected { kept == weight }
      }
    }
  }

  prove if was_moving {
    any at, last in expected {
      last == @sale.contents.gross and every earlier in 0..at {
        @sale.spares_approved(expected[earlier]) and not @sale.contents.is_adding_containers
      }
    }
  }

  @scale.read(reading, expected)

  // A very light tub can read as an empty scale when it comes back, and then couldn't be taken
  // back.
  if @scale.load(reading.at_ms) is :empty
      and @sale.contents.gross == 0
      and @kept.last() is some(lifted) {
    _ = @scale.prefer(lifted.contents.gross)
  }
}

// Whether following the scale to this weight would take nothing but food that isn't approved.
spec fn Counter.is_harmless(self, gross: Grams) -> Bool {
  gross == @sale.contents.gross
    or (@sale.spares_approved(gross)
      and not @sale.contents.is_adding_containers
      and not @was_swapped(gross))
}

fn Counter.follow_weight(edit self, gross: Grams) {
  claim @is_only_weighed(old self, :settled(gross))
  claim @register.serials.first == old @register.serials.first
  claim @notes_loss(old @sale, @has_left(old self), :settled(gross))
  claim if (old self).is_harmless(gross) and resting.has_all_approved(old @sale) {
    not @has_left(old self) and resting.holds_all_approved(old @sale, @sale, :settled(gross))
  }

  claim if (old self).are_labels_approved() { @are_labels_approved() }

  if @was_swapped(gross) or @is_leftover(gross) { @lift_package() }
  @lowest = none

  before = @sale.contents.chosen_item()
  @sale.contents.weigh(gross, @scale.settings.wobble_grams)
  if before is some(from) and @sale.contents.chosen_item() is some(to) and to.product.is_sliced {
    @slices.learn(to.product.code, from.grams, to.grams, @scale.settings.wobble_grams)
  }
}

// A package can be swapped for the next tub too quickly for the empty scale to settle. Taking that
// for a removal would void the label of a customer who has left. But a bump that comes back to the
// same weight isn't a swap, and nor is a light container that wobbles into the empty range.
fn Counter.was_swapped(self, gross: Grams) -> Bool {
  lowest = Int(@lowest else return false)
  gross != @sale.contents.gross
    and lowest <= @scale.settings.empty_grams
    and lowest < min(gross, @sale.contents.gross) - @scale.settings.wobble_grams
}

// Whether the load is something that the package left on the pan, such as a sheet or a scrap. The
// container key can explain it only until the package has a label, valid or waiting.
fn Counter.is_leftover(self, gross: Grams) -> Bool {
  @sale.contents.is_too_light(gross, @scale.settings.wobble_grams)
    and not (@sale.approved is none and @sale.contents.is_container_loss(gross))
}

fn Counter.lift_package(edit self) {
  if @sale.contents.gross == 0 { return }

  @newest_serial = @next_serial()
  @keyed = proof_only(@keyed.after_leaving(@sale.serial))
  left = replace(edit @sale, Sale { serial: @newest_serial })
  prove is_priced_as_keyed(left, @keyed.when_left(left.serial))
  prove every serial, sale in @kept.sales { is_priced_as_keyed(sale, @keyed.when_left(serial)) }
  if left.contents.chosen_item() is none { return }

  @kept.add(Sale { ..left, is_print_asked: false }, @register.valid_label(left.serial))

  prove every serial, sale in @kept.sales { is_priced_as_keyed(sale, @keyed.when_left(serial)) }

  // A label that's still in the printer may yet have to be voided.
  var spared = @kept.sales.keys()
  if @printer is :printing(id) { spared.push(id.package) }
  @register.close_before(@newest_serial, spared)
}

// A package can stay kept until its number comes round again, so the numbers in use are passed
// over. At most 51 of the 999 are.
fn Counter.next_serial(self) -> Size {
  claim keeping.is_next(result, @newest_serial, @sale, @kept)
  claim result <= @newest_serial + 52

  var serial = @newest_serial
  loop {
    invariant @newest_serial <= serial <= @newest_serial + 51
    invariant every passed in @newest_serial + 1..=serial {
      keeping.is_in_use(number_of(passed), @sale, @kept)
    }

    serial = Size.of(serial + 1) else panic("no counter weighs 2^56 packages")
    number = number_of(serial)
    if number != number_of(@sale.serial) and @kept.serial_of(number) is none { return serial }
    proof keeping.passes_few(@newest_serial, serial, @sale, @kept)
  }
}

fn Counter.press(edit self, key: Key, now_ms: u64) -> Refusal? {
  spec prior = (old self).goes_on_with(key)
  spec wobble = (old @scale).settings.wobble_grams
  spec emptied = sharing.emptied_by(prior.contents, key, (old @scale).load(now_ms), wobble)

  claim if result is none {
    @keeps_packages(old self, key, @scale.load(now_ms))
      and @sale.serial == prior.serial
      and if key is :cancel {
        is_blank(@sale)
      } else {
        keys = @keys_after(old self, key, now_ms)
        sharing.follows_keys(keys, false, @sale.contents)
          and (key is :void_package(_)
            or sharing.follows_first_rise(prior.contents, keys, @sale.contents, wobble))
          and @sale.approved == (if key is :void_label { none } else { prior.approved })
          and @sale.is_print_asked
            == (key is :print or (prior.is_print_asked and key is not :void_label))
      }
  }

  claim if result is none { @follows_product_keys(old self, key) }
  claim if result is none and key is not :cancel {
    @sale.came_back == keeping.came_back_after(old @sale, key)
  }

  claim if (old self).are_labels_approved() { @are_kept_labels_approved() }
  claim if key is :recall(recall) {
    result == keeping.recall_refusal(old @kept, old @sale, old @scale, recall, now_ms)
  }

  claim if key is :void_package(number) { result == keeping.void_refusal(old @kept, number) }
  claim if @scale.load(now_ms) is :settled(gross)
      and sharing.is_possible(old @sale.contents, key, gross, wobble) {
    result is none
  }

  claim if result is none { @is_back_unchanged(old self, key, now_ms) }
  claim if result is none { @is_back_at_own_weight(old self, key, now_ms) }
  claim if result is none and key is not :void_package(_) and emptied is none {
    @notes_loss(prior, key is :cancel, @scale.load(now_ms))
  }

  claim if result is none and key is not :cancel {
    sharing.hides_no_loss(prior.contents, key, @sale.contents)
      and sharing.notes_lightest_tare(prior.contents, key, @sale.contents)
  }

  claim if result is not none or key is :void_package(_) {
    identical(self, old self)
  } else if key is :container_weighs(tare) {
    sharing.changes_only_chosen(prior.contents, @sale.contents)
      and (@sale.contents.tare == tare or not prior.is_weighed(@scale.load(now_ms)))
  } else if emptied is some(code) {
    without = prior.contents.gross - grams_of(prior.contents.items, code)
    prefers(old @scale, without, now_ms, @scale)
      and sharing.is_emptied(prior.contents, code, @scale.load(now_ms), @sale.contents)
  } else if sharing.explains_loss(prior.contents, key, @scale.load(now_ms)) {
    @sale.is_weighed(@scale.load(now_ms))
      and sharing.is_loss_explained(prior.contents, sharing.named_by(key), @sale.contents, wobble)
  } else if key is not :cancel {
    keys = @keys_after(old self, key, now_ms)
    sharing.is_shared_out(prior.contents, keys, @sale.contents)
      and if @scale.load(now_ms) is :settled(gross) and @sale.contents.gross != gross {
        not sharing.can_account_for(prior.contents, keys, gross, wobble)
      }
  }

  load = @scale.load(now_ms)
  if not @explain_hidden_loss(key, load) { return :impossible_weight }
  if @refusal(key, load) is some(refusal) { return refusal }

  match key {
    :product(product) => {
      @explain_whole_loss(product.code, now_ms)
      @choose(product)
    }
    :target(grams) => if not @sale.set_target(grams) { return :impossible_weight }
    :container => @sale.contents.set_adding_containers(true)
    :container_weighs(tare) => if not @sale.contents.set_tare(tare) { return :impossible_weight }
    :print => @sale.is_print_asked = true
    :void_label => (@sale.approved, @sale.is_print_asked) = (none, false)
    :same_package => if not @bring_back(@kept.last_left, :as_same_package, now_ms) {
      return :no_package
    }
    :recall(recall) => if not @bring_back(@kept.serial_of(recall.number), :by_recall, now_ms) {
      return :no_package
    }
    :cancel => @cancel(load)
    :void_package(_) => return none  // It's for another package, which `void_kept` deals with.
  }

  // The key may explain a weight that couldn't be accounted for.
  if @scale.load(now_ms) is :settled(gross) {
    @sale.contents.weigh(gross, @scale.settings.wobble_grams)
  }

  none
}

// Above the package's old weight, a key that says where weight goes has to explain any loss first.
// Returns false if it can't.
fn Counter.explain_hidden_loss(edit self, key: Key, load: Load) -> Bool {
  :settled(gross) = load else return true
  if not @sale.contents.would_hide_loss(gross) { return true }

  wobble = @scale.settings.wobble_grams
  match key {
    :product(product) => @sale.contents.explain_loss(product.code, gross, wobble)
    :container => @sale.contents.explain_loss(none, gross, wobble)
    :container_weighs(_) => false
    :target(_) | :print | :void_label | :same_package | :cancel => true
    :recall(_) | :void_package(_) => true
  }
}

// Below the old weight, a loss that's within the wobble of all of this product is just that.
fn Counter.explain_whole_loss(edit self, code: u64, now_ms: u64) {
  spec before = old @sale.contents
  spec without = before.gross - grams_of(before.items, code)

  claim if (old @scale).load(now_ms) is :settled(gross)
      and gross <= before.gross
      and sharing.is_all_lost(before, code, gross, @scale.settings.wobble_grams) {
    prefers(old @scale, without, now_ms, @scale)
      and @scale.load(now_ms) is :settled(counted)
      and @sale.contents.gross == max(without, counted)
      and @sale.contents.tare == before.tare + @sale.contents.gross - without
      and @sale.contents.loss is none
      and @sale.contents.lightest_tare == before.lightest_tare
      and every other: u64 {
        grams_of(@sale.contents.items, other)
          == if other == code { 0 } else { grams_of(before.items, other) }
      }
  } else {
    identical(self, old self)
  }

  claim @scale.recent == old @scale.recent and @scale.settings == old @scale.settings

  :settled(gross) = @scale.load(now_ms) else return
  rest = @sale.contents.gross_without_lost(code, gross, @scale.settings.wobble_grams) else return
  _ = @scale.prefer(rest)
  if @scale.load(now_ms) is :settled(counted) { @sale.contents.take_out_all(code, counted) }
}

fn Counter.choose(edit self, product: Product) {
  @sale.contents.choose(product)
  @keyed =
    proof_only(Keyed { ..@keyed, on_scale: @keyed.on_scale.with_entry(product.code, product) })
}

// Makes a kept package the one on the scale. Returns false if none has this serial.
fn Counter.bring_back(edit self, wanted: Int?, how: CameBack, now_ms: u64) -> Bool {
  // The sale on the scale has to hold nothing but keys.
  proved require if wanted is some(serial) and @kept.sales.has(serial) { @sale.came_back is none }
  proved require how is :by_recall or wanted == @kept.last_left
  proved require @scale.load(now_ms) is :settled(_)
  claim result == (wanted is some(serial) and (old @kept).sales.has(serial))
  claim if wanted is some(serial) and (old @kept).sales.get(serial) is some(back) {
    keys = sharing.keys_after(back.contents, old @sale.contents, :same_package, @scale.load(now_ms))
    keeping.is_removed(old @kept, serial, @kept)
      and identical(@keyed, (old @keyed).after_return(serial))
      and @sale.serial == serial
      and @sale.came_back == how
      and @sale.approved == back.approved
      and @sale.is_print_asked == back.is_print_asked
      and sharing.keys_in(@sale.contents) == keys
      and sharing.weighs_the_same(back.contents, @sale.contents)
      and (@sale.contents.items == back.contents.items or not old @sale.contents.items.is_empty())
      and (back.is_weighed(@scale.load(now_ms)) or not back.is_weighed((old @scale).load(now_ms)))
  } else {
    identical(self, old self)
  }

  claim if wanted is some(serial) and (old @kept).sales.get(serial) is some(back) {
    resting.comes_back_at_own_weight(
      back,
      sharing.keys_in(@sale.contents),
      old @scale,
      @scale,
      now_ms,
    )
  }

  serial = wanted else return false
  sale = @kept.sales.get(serial) else return false
  meanwhile = replace(edit @sale, Sale { ..sale, came_back: how })
  @kept.forget(serial)
  prove every other, away in @kept.sales { is_priced_as_keyed(away, @keyed.when_left(other)) }
  @keyed = proof_only(@keyed.after_return(serial))
  prove every other, away in @kept.sales { is_priced_as_keyed(away, @keyed.when_left(other)) }

  // Until this key the load could have been the next customer's, so it was weighed as it read.
  is_at_old_weight = @scale.prefer(@sale.contents.gross)
  prove is_priced_as_keyed(@sale, (old @keyed).when_left(serial))
  prove has_every_key(meanwhile, old @keyed.on_scale)
  prove is_priced_as_keyed(meanwhile, old @keyed.on_scale)
  prove every code: u64 {
    @keyed.on_scale.get(code)
      == if (old @keyed.on_scale).has(code) {
        (old @keyed.on_scale).get(code)
      } else {
        (old @keyed).when_left(serial).get(code)
      }
  }

  @sale.repeat_keys(meanwhile, @scale.load(now_ms))
  prove if @sale.contents.chosen_item() is some(item) {
    item.grams == grams_of(@sale.contents.items, item.product.code)
  }

  if not is_at_old_weight { @prefer_lighter_weight(proof_only(now_ms)) }
  true
}

// A package that has come back lighter is allowed its wobble, just as it would be on the scale.
// That depends on the keys that were pressed while it was away.
fn Counter.prefer_lighter_weight(edit self, now_ms: ProofOnly<u64>) {
  proved require @scale.load(now_ms) is :settled(_)
  spec own = resting.own_weights(old @sale)

  claim @scale.recent == old @scale.recent and @scale.settings == old @scale.settings
  claim resting.prefers_lighter(own, @sale.contents.gross, old @scale, @scale, now_ms)
  claim if (old @scale).load(now_ms) is :settled(gross) and gross > @sale.contents.gross {
    @scale.load(now_ms) == :settled(gross) or allows(old @scale, @sale.contents.gross, now_ms)
  }

  weights = @sale.expected_weights()
  for at, weight in weights {
    invariant identical(self, old self)
    invariant every earlier in weights[..at] {
      earlier >= @sale.contents.gross or not allows(@scale, earlier, now_ms)
    }

    if weight < @sale.contents.gross and @scale.prefer(weight) { return }
  }
}

fn Counter.cancel(edit self, load: Load) {
  has_keys = @sale.contents.chosen_item() is not none or @sale.contents.is_adding_containers
  if load is :empty and not has_keys and @kept.last()?.serial is some(last) {
    // A package with a valid label is kept, so that it can come back without getting a second one.
    if @register.valid_label(last) is some(label) {
      @kept.stop_waiting(last, label)
    } else {
      @kept.forget(last)
    }
  }

  @sale = Sale { serial: @sale.serial }
  @keyed = proof_only(Keyed { left: @keyed.left })
}

fn Counter.owed(self) -> List<Owed> {
  claim keeping.lists_owed(result, @kept, @register)
  claim result.is_empty() == @kept.waiting.is_empty()

  proof filter_same(
    @kept.sales.values(),
    sale => @kept.waiting.has(sale.serial),
    sale => keeping.is_owed(sale, @register),
  )
  @kept.owed()
}

fn Counter.is_any_kept_package_wanted(self) -> Bool {
  @last_to_leave_needs_label() or (not @kept.waiting.is_empty() and @printer is not :out_of_paper)
}

// Whether the last package to leave has no valid label, or is waiting for a replacement.
fn Counter.last_to_leave_needs_label(self) -> Bool {
  lifted = @kept.last() else return false
  label = @register.valid_label(lifted.serial) else return true
  lifted.approved != label.items()
}

fn Counter.refusal(self, key: Key, load: Load) -> Refusal? {
  contents = @sale.contents
  has_product = contents.chosen_item() is not none
  match key {
    // Nobody could say which side of the key a moving weight belongs to.
    :product(_) | :container if contents.gross > 0 and load is not :settled(_) => :not_settled
    :container_weighs(_) | :same_package if load is not :settled(_) => :not_settled
    :cancel if load is not :settled(_) | :empty => :not_settled
    :same_package if @is_too_light_for_lifted(load) => :no_package
    :same_package if contents.net() > 0 or @sale.came_back is some(:by_recall) => :sale_under_way
    :recall(recall) => @recall_refusal(recall, load)
    :void_package(number) => match @kept.with_number(number) {
      some(sale) => if sale.approved is none { :no_label } else { none }
      none => :no_package
    }
    :target(_) | :container_weighs(_) | :print if not has_product => :no_product
    :void_label if @sale.approved is none and not @sale.is_print_asked => :no_label
    else => none
  }
}

fn Counter.recall_refusal(self, recall: Recall, load: Load) -> Refusal? {
  :settled(gross) = load else return :not_settled
  sale = @kept.with_number(recall.number) else return :no_package
  if sale.contents.is_too_light(gross, @scale.settings.wobble_grams) { return :no_package }

  // Even emptied, a package that came back would be lost, and its prices taken for keys.
  if @sale.contents.net() > 0 or @sale.came_back is not none { return :sale_under_way }
  if recall.is_confirmed or @scale.could_weigh(sale.contents.gross) { return none }
  :not_old_weight(sale.contents.gross)
}

// Taking a leftover for the lifted package would void the label of a customer who has gone.
fn Counter.is_too_light_for_lifted(self, load: Load) -> Bool {
  load is :settled(gross)
    and @kept.last() is some(lifted)
    and lifted.contents.is_too_light(gross, @scale.settings.wobble_grams)
}

// Voids the package's label if it has become wrong, and issues one if one is due.
fn Counter.review_label(edit self, load: Load) -> Orders {
  claim @sale.serial == old @sale.serial
  claim @sale.contents.chosen_item() == old @sale.contents.chosen_item()
  claim @sale.contents.is_adding_containers
    == (old @sale.contents.is_adding_containers
      and not printing.approves(old @sale, none, load, @sale))
  claim @sale.contents.tare_before_rise
    == if @sale.contents.is_adding_containers { old @sale.contents.tare_before_rise } else { none }
  claim @keeps_labels(old self, none)
  claim if resting.holds_all_approved(old @sale, old @sale, load)
      and resting.is_within_approved((old @register).valid_label(@sale.serial), old @sale) {
    (result.void_label is none or result.print_label is not none)
      and (old @sale.is_print_asked or @sale.approved == old @sale.approved)
  }

  claim if result.print_label is some(label) {
    @register.valid_label(@sale.serial) == label
      and label.id.package == @sale.serial
      and label.number == number_of(@sale.serial)
      and label.tare == @sale.contents.tare
      and label.net == @sale.contents.net()
      and label.lines.map(line => line.item) == printing.food_in(@sale)
      and adds_up(label)
  }

  claim if result.print_label is some(label) {
    old @printer is :ready and @printer == :printing(label.id)
  } else {
    @printer == old @printer
  }

  claim if result.void_label is some(id) { id.package == @sale.serial }
  claim result.void_label is none or (old @register).valid_label(@sale.serial) is not none
  claim @sale.contents.items == old @sale.contents.items
  claim @sale.contents.loss == old @sale.contents.loss
  claim @sale.contents.tare == old @sale.contents.tare
    and @sale.contents.gross == old @sale.contents.gross
  claim if @register.valid_label(@sale.serial) is some(label) {
    label.is_covered_by(@sale.contents.sold_items())
      and label.net <= @sale.contents.net()
      and (load is not :settled(_) or @sale.is_weighed(load))
  }

  claim if @register.valid_label(@sale.serial) is some(label) {
    result.print_label == label or (old @register).valid_label(@sale.serial) == label
  }

  claim @register.follows(old @register, result)
  claim printing.follows_print_key(old @sale, none, load, result, @sale, @register)
  claim if @sale.approved is some(items) { not printing.may_lack(@sale, items, load) }
  claim result.print_label is none or printing.holds_approved(@sale, load)

  claim @register.valid_label(@sale.serial) is none or @sale.approved is not none
  claim if old @sale.approved is not none and result.void_label is not none {
    (old @register).valid_label(@sale.serial) is some(label)
      and printing.is_outdated(label, @sale, load, result)
  }

  claim if @printer is :ready and printing.holds_approved(@sale, load) { @is_label_right() }
  claim if old (@sale.is_print_asked and @printer is :ready and @sale.contents.net() > 0) {
    if old @sale.is_weighed(load) { @is_label_right() }
  }

  must_void = @register.valid_label(@sale.serial) is some(label) and @sale.must_void(label, load)
  if must_void {
    @sale.approved = none
  } else if @sale.may_lack_approved(load) {
    @sale.stop_waiting(@register.valid_label(@sale.serial))
  }

  @sale.approve_if_asked(load)

  is_due = @sale.is_ready_to_print(load) and (must_void or not @is_label_right())
  if is_due and @printer is :ready {
    orders = @register.issue(@sale.serial, @sale.contents)
    if orders.print_label is some(label) { @printer = :printing(label.id) }
    orders
  } else if must_void {
    @register.void(@sale.serial)
  } else {
    Orders {}
  }
}

// Half a label may still scan, so it's voided. Its sale stays approved, and so gets another once
// there's paper.
fn Counter.run_out_of_paper(edit self) -> Orders {
  claim @register.follows(old @register, result)
  claim result.print_label is none and @printer is :out_of_paper
  claim if old @printer is :printing(id) {
    not @register.till.has(id) and @register.valid_label(id.package) is none
  }

  claim if result.void_label is some(id) { old @printer == :printing(id) }
  claim if @register.valid_label(@sale.serial) is some(label) {
    (old @register).valid_label(@sale.serial) == label
  }

  claim keeping.is_unchanged(old @kept, @kept)
  claim @keeps_labels(old self, result.void_label?.package)
  claim if (old self).are_labels_approved() { @are_labels_approved() }

  spoiled = @printer.run_out() else return Orders {}
  @kept.note_spoiled(spoiled.package)
  @register.void(spoiled.package)
}

// Voids a kept package's label, and withdraws any that's waiting.
fn Counter.void_kept(edit self, serial: Int) -> Orders {
  proved require @kept.sales.has(serial)
  claim @register.follows(old @register, result)
  claim result.print_label is none and keeping.is_withdrawn(old @kept, serial, @kept)
  claim @keeps_labels(old self, result.void_label?.package)
  claim @register.valid_label(@sale.serial) == (old @register).valid_label(@sale.serial)
  claim if (old self).are_labels_approved() { @are_labels_approved() }
  claim if @kept.sales.get(serial) is some(sale) {
    result.void_label == (old @register).valid_label(sale.serial)?.id
      and @register.valid_label(sale.serial) is none
  }

  kept_serial = @kept.sales.get(serial)?.serial else return Orders {}
  @kept.stop_waiting(kept_serial, none)
  @register.void(kept_serial)
}

fn Counter.is_label_right(self) -> Bool {
  // The claims about an owed label call this too, so they'd be empty if it said yes too easily.
  claim if result {
    @register.valid_label(@sale.serial) is some(label)
      and @register.till.has(label.id)
      and label.lines.map(line => line.item) == printing.food_in(@sale)
  }

  @register.valid_label(@sale.serial) is some(label) and label.lists(@sale.contents.sold_items())
}

fn Counter.prompt(self, load: Load) -> Prompt {
  claim if result is :take_package {
    load is :settled(_) and @is_label_right() and @printer is not :printing(_)
  }

  claim if load is :empty and @sale.contents.items.is_empty() {
    (result is :put_package_back)
      == (keeping.last_to_leave_needs_label(@kept, @register)
        or (not @kept.waiting.is_empty() and @printer is not :out_of_paper))
  }

  match load {
    :silent => :check_sensor
    :moving => :wait
    :overloaded => :overloaded
    :below_zero => :below_zero
    :empty if @is_any_kept_package_wanted() and @sale.contents.chosen_item() is none =>
      :put_package_back
    :empty => :place_container
    :settled(gross) => @package_prompt(gross)
  }
}

fn Counter.package_prompt(self, gross: Grams) -> Prompt {
  contents = @sale.contents
  if gross < contents.gross { return :too_much_removed(contents.gross - gross) }
  if contents.loss is some(loss) { return :too_much_removed(contents.gross - loss.lowest) }
  if contents.is_adding_containers { return :adding_containers }

  item = contents.chosen_item() else return @new_load_prompt()
  if @target_prompt(item) is some(prompt) { return prompt }
  if @label_prompt(gross) is some(prompt) { return prompt }
  if item.grams == 0 { :add_product } else { :press_print }
}

fn Counter.new_load_prompt(self) -> Prompt {
  claim result is :recall_or_product(_) | :same_package_or_product | :choose_product

  match @kept.owed().filter(owed => @scale.could_weigh(owed.old_weight)) {
    [owed] if @kept.serial_of(owed.number) != @kept.last_left => :recall_or_product(owed.number)
    [_, _, ..] => :recall_or_product(none)
    else => if @may_be_lifted_package() { :same_package_or_product } else { :choose_product }
  }
}

// Returns none if no label has been asked for the package as it is now.
fn Counter.label_prompt(self, gross: Grams) -> Prompt? {
  if @is_label_right() {
    return if @printer is :printing(_) { :printing } else { :take_package }
  }

  if not @sale.is_ready_to_print(:settled(gross)) { return none }
  if @printer is :out_of_paper { :load_paper } else { :printing }
}

// Returns none if the product has no target, or is as near to it as slices can come.
fn Counter.target_prompt(self, item: Item) -> Prompt? {
  target = try @sale.targets.get(item.product.code)
  if item.grams >= target { return none }

  short = target - item.grams
  if not item.product.is_sliced { return :add_grams(short) }

  slice = @slices.slice_grams(item.product.code) else return :add_grams(short)
  match slices_to_add(short, slice) {
    0 => none
    1 => :one_more_slice
    count => :add_slices(count)
  }
}

// Two packages can weigh the same, so this is only grounds for asking.
fn Counter.may_be_lifted_package(self) -> Bool {
  @last_to_leave_needs_label()
    or (@kept.last() is some(lifted) and @scale.could_weigh(lifted.contents.gross))
}
