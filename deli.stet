// Works out from a deli scale's readings and an assistant's keys what the counter should do next.

must only panic explicitly

part src/counter/readings, src/counter/own_weights, src/counter/keys, src/counter/refusals
part src/counter/labels, src/counter/prompts
part claims/call, claims/weighing, claims/containers, claims/prices, claims/numbers
part claims/valid_labels, claims/handing_over, claims/kept_packages
part proofs/harm

import ./claims/terms/keeping
import ./claims/terms/printing
import ./claims/terms/resting
import ./claims/terms/sharing
import ./src/contents { Item, Product, grams_of }
import ./src/events { Event, Key, Prompt, Recall, Refusal, Reply }
import ./src/kept { Kept, Owed }
import ./src/label { adds_up }
import ./src/number { number_of }
import ./src/printer { Printer }
import ./src/register { History, Orders, Register, after_orders, has_one_price_each }
import ./src/sale { CameBack, Sale }
import ./src/scale {
  Grams, Load, Reading, Scale, Settings, allows, has_settled, is_load_of, is_since, is_steady,
  max_grams, prefers, settling_since,
}
import ./src/slices { Slices, slices_to_add }

// Returns settings that suit a 15 kg scale that's read ten times a second.
export fn default_settings() -> Settings { Settings {} }

// The state of one scale and its printer.
pub type Counter {
  scale: Scale,
  register: Register,
  printer: Printer = :ready,
  slices: Slices = Slices.new(),
  // The package on the scale, or the one that's about to be.
  sale: Sale,
  // The latest packages that left the scale with a product chosen, in case they come back.
  kept: Kept = Kept.new(),
  newest_serial: Size,
  // The lowest reading since the last settled weight.
  lowest: i32? = none,
  keyed: ProofOnly<Keyed> = proof_only(Keyed {}),
}
  claim @register.serials.first <= @register.serials.newest <= @newest_serial
  claim @register.is_open(@sale.serial) and @sale.serial <= @newest_serial
  claim every serial, _ in @kept.sales {
    @register.is_open(serial) and serial <= @newest_serial and serial != @sale.serial
  }
  claim every serial, _ in @kept.sales { number_of(serial) != number_of(@sale.serial) }
  claim every serial, sale in @kept.sales {
    @kept.waiting.has(serial) == keeping.is_owed(sale, @register)
  }
  claim if @printer is :printing(id) { @register.is_open(id.package) }
  claim if @printer is :printing(id) and @register.valid_label(id.package) is some(label) {
    label.id == id
  }
  claim every serial: Size {
    if serial > @newest_serial { @register.valid_label(serial) is none }
  }
  claim is_priced_as_keyed(@sale, @keyed.on_scale)
  claim every serial, sale in @kept.sales { is_priced_as_keyed(sale, @keyed.when_left(serial)) }
  claim @sale.came_back is not none or has_every_key(@sale, @keyed.on_scale)
  claim @sale.came_back is not some(:as_same_package) or @kept.last() is none

// Returns none unless wobble_grams <= empty_grams < capacity_grams <= 1,000,000 and
// 0 < max_gap_ms < settle_ms. Serials count upward from `first_package`, which has to be higher
// than the `id.package` of any label that this counter has printed before. The first number is
// that, with 999 added or taken away until it's from 1 to 999.
export fn Counter.new(settings: Settings, first_package: u32) -> Counter? {
  claim (result is not none) == settings.is_valid()
  claim if result is some(counter) { counter.scale.settings == settings }
  claim if result is some(counter) {
    counter.register.till.size == 0
      and counter.register.history == History {}
      and counter.register.serials.first == first_package
      and counter.sale.serial == first_package
      and counter.newest_serial == first_package
      and counter.kept.sales.is_empty()
      and counter.are_labels_approved()
  }

  if not settings.is_valid() { return none }

  Counter {
    scale: Scale.new(settings),
    register: Register.new(first_package),
    sale: Sale { serial: first_package },
    newest_serial: first_package,
  }
}

// Takes in one event, with the time on a clock that doesn't go backward. Carry out the reply's
// orders after every call, since any event can bring them.
export fn Counter.handle(edit self, now_ms: u64, event: Event) -> Reply {
  // A label is for a weight that the latest readings had settled at, with the containers taken off.
  // Its items add up to its net grams, and its prices to its total.
  claim if result.orders.print_label is some(label) {
    has_settled(@scale.recent, label.tare + label.net, now_ms, @scale.settings)
      and label.id.package == @sale.serial
      and label.number == result.number
      and label.tare == @sale.contents.tare
      and label.lines.map(line => line.item) == @sale.contents.items.filter(item => item.grams > 0)
      and label.net > 0
      and adds_up(label)
  }

  claim result.number == number_of(@sale.serial)
  claim result.tare == @sale.contents.tare and result.net == @sale.contents.gross - result.tare
  claim @scale.settings == old @scale.settings
  claim if event is :reading(grams) {
    @scale.recent == old @scale.recent + [Reading { at_ms: now_ms, grams }]
      or @scale.recent == [Reading { at_ms: now_ms, grams }]
  } else {
    @scale.recent == old @scale.recent
  }

  // A steady load settles, and the load that the other claims speak of is what the readings show.
  claim if event is :reading(grams) and is_steady(old @scale, Reading { at_ms: now_ms, grams }) {
    @scale.recent.size > old @scale.recent.size
  }

  claim is_load_of(@scale.load(now_ms), @scale.recent, now_ms, @scale.settings)

  // The end of a bump doesn't move a package off one of its own weights.
  claim if event is :reading(grams) and (old @scale).load(now_ms) is :moving {
    resting.counts_as_own_weight(old @sale, (old self).has_dipped(grams), @scale, now_ms)
  }

  // A bumped package that rests within the wobble of its weight stays, and loses nothing that was
  // approved. So a label for that food stands, unless it's replaced, and one that's waiting waits
  // on.
  claim if event is :reading(_) and resting.is_only_bumped(old @sale, old @scale, @scale, now_ms) {
    not @has_left(old self)
      and resting.holds_all_approved(old @sale, @sale, @scale.load(now_ms))
      and if resting.is_within_approved((old @register).valid_label(@sale.serial), old @sale) {
        (result.orders.void_label is none or result.orders.print_label is not none)
          and (old @sale.is_print_asked or @sale.approved == old @sale.approved)
      }
  }

  // The first load on an empty scale is all container.
  claim if event is :reading(_) and old @sale.contents.gross == 0 { result.net == 0 }

  spec wobble = (old @scale).settings.wobble_grams
  spec pressed = accepted_key(event, result)
  spec voided = voided_serial(old @kept, event, result)

  // These two events may void any package's label, so they leave the one on the scale for the next.
  spec only_voids = event is :paper_out or voided is not none

  // The package that this event went on with, as it was beforehand.
  spec prior = (old self).goes_on_with(pressed)

  // The product that this key takes all of out of the package, with nothing added since.
  spec emptied = sharing.emptied_by(prior.contents, pressed, (old @scale).load(now_ms), wobble)

  // The load then counts as the package's weight without it, if the readings allow that.
  claim if emptied is some(code) {
    without = prior.contents.gross - grams_of(prior.contents.items, code)
    prefers(old @scale, without, now_ms, @scale)
  } else {
    event is :reading(_) | :key(:same_package | :recall(_)) or identical(@scale, old @scale)
  }

  // A package that's taken to have left keeps its label, so a mere removal must never pass for
  // that.
  claim if event is :reading(grams) {
    @leaves_only_if_lifted(old self, grams, @scale.load(now_ms))
  } else {
    not @has_left(old self) and @lowest == old @lowest
  }

  // Numbers count upward, and pass over just those that are in use.
  claim @counts_upward(old self)

  // A package that's away stays just as it left, and so does its label, unless it's voided by its
  // number or the printer spoils it.
  claim if voided is some(serial) {
    keeping.is_withdrawn(old @kept, serial, @kept)
  } else {
    @keeps_packages(old self, pressed, @scale.load(now_ms))
  }

  claim @keeps_labels(old self, if only_voids { result.orders.void_label?.package } else { none })

  // Only a load at rest can be canceled, since nobody could say whose any other is.
  claim if event is :key(:cancel) {
    result.refusal == if @scale.load(now_ms) is :settled(_) | :empty { none } else { :not_settled }
  }

  // Every reply lists just the kept packages that a label is waiting for.
  claim keeping.lists_owed(result.owed, @kept, @register)

  // Voiding by number works whatever the scale and the printer are doing, and touches neither.
  claim if event is :key(:void_package(number)) {
    result.refusal == keeping.void_refusal(old @kept, number)
  }

  claim if voided is some(serial) and @kept.sales.get(serial) is some(sale) {
    result.orders.void_label == (old @register).valid_label(sale.serial)?.id
      and @register.valid_label(sale.serial) is none
      and @register.valid_label(@sale.serial) == (old @register).valid_label(@sale.serial)
  }

  // A new or canceled package has nothing in it but containers. In any other, the product and
  // container keys stay in force until another key ends them.
  claim @has_left(old self) or @sale.serial == prior.serial
  claim if @is_new(old self, pressed) {
    is_blank(@sale)
  } else {
    is_approved = not only_voids and printing.approves(prior, pressed, @scale.load(now_ms), @sale)
    keys = @keys_after(old self, pressed, now_ms)
    sharing.follows_keys(keys, is_approved, @sale.contents)
      and sharing.follows_first_rise(prior.contents, keys, @sale.contents, wobble)
  }

  // Every change of weight goes to the containers or to one product, as those keys say. Above a
  // loss, a key names what it came from, and the rise since then goes to what was in force before.
  claim if pressed is some(:container_weighs(tare)) {
    sharing.changes_only_chosen(prior.contents, @sale.contents)
      and (result.tare == tare or not prior.is_weighed(@scale.load(now_ms)))
  } else if emptied is some(code) {
    sharing.is_emptied(prior.contents, code, @scale.load(now_ms), @sale.contents)
  } else if sharing.explains_loss(prior.contents, pressed, @scale.load(now_ms)) {
    @sale.is_weighed(@scale.load(now_ms))
      and sharing.is_loss_explained(
        prior.contents,
        sharing.named_by(pressed),
        @sale.contents,
        wobble,
      )
  } else {
    @is_new(old self, pressed)
      or sharing.is_shared_out(
        prior.contents,
        @keys_after(old self, pressed, now_ms),
        @sale.contents,
      )
  }

  // A package's weight changes only to a settled one, and does whenever the keys account for it.
  claim @sale.contents.gross == (if @is_new(old self, pressed) { 0 } else { prior.contents.gross })
    or @sale.is_weighed(@scale.load(now_ms))
    or emptied is not none
  claim if (event is :reading(_) or pressed is not none)
      and @scale.load(now_ms) is :settled(gross) {
    keys = @keys_after(old self, pressed, now_ms)
    @sale.contents.gross == gross
      or pressed is some(:container_weighs(_))
      or not (@is_new(old self, pressed)
        or sharing.can_account_for(prior.contents, keys, gross, wobble))
  }

  // A product key for a loss that's within the wobble of all of that product is accepted, and
  // leaves none of it, unless more of it has been added since.
  claim if event is :key(:product(product))
      and (old @scale).load(now_ms) is :settled(gross)
      and sharing.is_all_lost(prior.contents, product.code, gross, wobble) {
    result.refusal is none
      and (grams_of(@sale.contents.items, product.code) == 0
        or (gross > prior.contents.gross
          and sharing.keys_in(prior.contents).product == product.code))
  }

  // Going above the old weight never makes up a loss, unless a key explains it.
  claim @is_new(old self, pressed) or sharing.hides_no_loss(prior.contents, pressed, @sale.contents)

  // A settled weight that isn't followed is a loss. That's remembered, and the prompt gives its
  // size.
  claim if event is :reading(_) or pressed is not none {
    emptied is not none or @notes_loss(prior, @is_new(old self, pressed), @scale.load(now_ms))
  } else {
    @sale.contents.loss == prior.contents.loss
  }

  claim if @scale.load(now_ms) is :settled(gross) and gross < @sale.contents.gross {
    result.prompt is :too_much_removed(grams) and grams == @sale.contents.gross - gross
  } else if @scale.load(now_ms) is :settled(_) and @sale.contents.loss is some(loss) {
    result.prompt is :too_much_removed(grams) and grams == @sale.contents.gross - loss.lowest
  } else {
    result.prompt is not :too_much_removed(_)
  }

  // The keys that say where weight goes are accepted on a settled load, if they're possible. Above
  // a loss, any other is refused as an impossible weight.
  claim if event is :key(key) and @scale.load(now_ms) is :settled(gross) {
    not sharing.is_possible(old @sale.contents, key, gross, wobble) or result.refusal is none
  }

  claim if event is :key(key)
      and key is :product(_) | :container | :container_weighs(_)
      and @scale.load(now_ms) is :settled(gross)
      and sharing.is_above_loss(old @sale.contents, :settled(gross)) {
    sharing.is_possible(old @sale.contents, key, gross, wobble)
      or result.refusal == :impossible_weight
  }

  // The test for a leftover uses the least that the containers have weighed with food in them.
  claim @is_new(old self, pressed)
    or sharing.notes_lightest_tare(prior.contents, pressed, @sale.contents)

  // Handing a package over voids nothing, and the next one starts with no food in it.
  claim if event is :reading(_)
      and is_handed_over(old @sale, @scale.load(now_ms), @scale.settings) {
    result.orders.void_label is none
      and @sale.serial > old @sale.serial
      and @sale.contents.chosen_item() is none
      and result.net == 0
      and (@scale.load(now_ms) is :empty or @scale.load(now_ms) == :settled(result.tare))
  }

  // Whatever keys are in force, a package whose label is valid or waiting is never kept on the
  // scale by a leftover, so the next customer's food can't join it.
  claim if event is :reading(_)
      and @scale.load(now_ms) is :settled(gross)
      and sharing.is_too_light(old @sale.contents, gross, @scale.settings.wobble_grams) {
    has_label = (old @register).valid_label(old @sale.serial) is not none
    if old @sale.approved is not none or (has_label and (old self).are_labels_approved()) {
      @has_left(old self) and result.orders.void_label is none
    }
  }

  // Once a package has left, only the printer or its number can cost it its label, until it's taken
  // back. No load that would be a leftover is taken for it, and no other is refused as too light.
  claim if not only_voids and result.orders.void_label is some(id) { id.package == @sale.serial }

  claim if event is :key(:same_package)
      and (old @kept).last() is some(lifted)
      and (old @scale).load(now_ms) is :settled(gross) {
    if sharing.is_too_light(lifted.contents, gross, @scale.settings.wobble_grams) {
      result.refusal == :no_package
        and @sale.serial == old @sale.serial
        and identical(@kept, old @kept)
    } else {
      (result.refusal is none)
        == old (@sale.contents.net() == 0 and @sale.came_back is not some(:by_recall))
    }
  }

  claim if event is :key(:recall(recall)) {
    result.refusal == keeping.recall_refusal(old @kept, old @sale, old @scale, recall, now_ms)
  }

  // A package that comes back is remembered as such until it leaves or is canceled.
  claim @sale.came_back
    == if @is_new(old self, pressed) { none } else { keeping.came_back_after(old @sale, pressed) }
  claim @is_back_unchanged(old self, pressed, now_ms)
  claim @is_back_at_own_weight(old self, pressed, now_ms)
  claim if pressed is some(:recall(recall)) { result.number == recall.number }

  // A till that follows the orders never has two prices for one package.
  claim @register.till == after_orders(old @register.till, result.orders)
  claim has_one_price_each(@register.till)

  // No id is printed twice, or is below `first_package`, where an earlier run may have used it.
  // A void is always for a label that the till accepts, and is that label's only one.
  claim @register.history == (old @register.history).after(result.orders)
  claim @register.serials.first == old @register.serials.first
  claim if result.orders.print_label is some(label) {
    not (old @register.history).printed.has(label.id)
      and label.id.package >= @register.serials.first
  }

  claim if result.orders.void_label is some(id) {
    (old @register.till).has(id) and not (old @register.history).voided.has(id)
  }

  // The package's valid label never charges for more of a product than the package holds.
  claim if only_voids {
    identical(@sale, old @sale) and result.orders.print_label is none
  } else if @register.valid_label(@sale.serial) is some(label) {
    every line in label.lines {
      any item in @sale.contents.sold_items() {
        item.product == line.item.product and item.grams >= line.item.grams
      }
    } and (@scale.load(now_ms) is not :settled(_) or @sale.is_weighed(@scale.load(now_ms)))
  }

  // It's the one that the package already had, unless it has just been ordered.
  claim if @register.valid_label(@sale.serial) is some(label) {
    (result.orders.print_label == label or (old @register).valid_label(@sale.serial) == label)
      and adds_up(label)
      and (only_voids or label.net <= result.net)
  }

  // Whatever the library counts, that label's food and the containers weigh no more than the load.
  claim if not only_voids and @register.valid_label(@sale.serial) is some(label) {
    if @scale.load(now_ms) is :settled(_) {
      every at, reading in @scale.recent {
        label.net + result.tare <= reading.grams + wobble
          or not is_since(@scale.recent, at, settling_since(@scale.recent, @scale.settings))
      }
    }
  }

  // A new label, and any that stays valid for the package on the scale, has the price that was
  // last keyed for each product, on the scale or off it.
  claim @follows_product_keys(old self, pressed)
  claim if result.orders.print_label is some(label) { @register.valid_label(@sale.serial) == label }

  claim if not only_voids and @register.valid_label(@sale.serial) is some(label) {
    every line in label.lines {
      @keyed.on_scale.get(line.item.product.code) == line.item.product
    }
  }

  // A label that the printer didn't finish isn't valid.
  claim if event is :paper_out and old @printer is :printing(id) {
    not @register.till.has(id) and @register.valid_label(id.package) is none
  }

  // The printer gets one label at a time, and running out voids no other.
  claim if result.orders.print_label is some(label) {
    printing.printer_after(old @printer, event) is :ready and @printer == :printing(label.id)
  } else {
    @printer == printing.printer_after(old @printer, event)
  }

  claim if event is :paper_out and result.orders.void_label is some(id) {
    old @printer == :printing(id)
  }

  // The print key approves what the package holds at the next settled weight, whatever the printer
  // is doing. Nothing else approves anything, and an approval lasts until it's withdrawn, the
  // package's label has to be voided, or some of the food may have gone.
  claim if not only_voids and not @is_new(old self, pressed) {
    printing.follows_print_key(prior, pressed, @scale.load(now_ms), result.orders, @sale, @register)
  }

  // No label waits for food that has gone, since a hand or a lid could make up its weight.
  claim if not only_voids and @sale.approved is some(items) {
    not printing.may_lack(@sale, items, @scale.load(now_ms))
  }

  claim if event is :key(:print) and old @sale.contents.net() > 0 { result.refusal is none }

  // Only what was approved is printed, and it has its label as soon as the printer can take one.
  claim result.orders.print_label is none or printing.holds_approved(@sale, @scale.load(now_ms))
  claim if voided is none
      and @printer is :ready
      and printing.holds_approved(@sale, @scale.load(now_ms)) {
    @is_label_right()
  }

  // Unless the printer spoils it, a label is voided only by a key that withdraws it, because it may
  // overcharge, or by a replacement that says something else.
  claim if (old self).are_labels_approved() { @are_labels_approved() }
  claim if (old self).are_labels_approved()
      and not only_voids
      and result.orders.void_label is not none {
    pressed is some(:void_label | :cancel)
      or ((old @register).valid_label(@sale.serial) is some(label)
        and printing.is_outdated(label, @sale, @scale.load(now_ms), result.orders))
  }

  // Asking for a label gets one, if there's settled food and the printer is ready.
  claim if event is :key(:print) and old @printer is :ready and old @sale.contents.net() > 0 {
    if old @sale.is_weighed(@scale.load(now_ms)) { @is_label_right() }
  }

  // The assistant is told to hand a package over only once a label for just what it holds is out of
  // the printer, and is asked for the last to leave if it lacks its label, or for any that's owed
  // one once there's paper.
  claim if result.prompt is :take_package {
    @scale.load(now_ms) is :settled(_) and @is_label_right() and @printer is not :printing(_)
  }

  claim if @scale.load(now_ms) is :empty and @sale.contents.items.is_empty() {
    (result.prompt is :put_package_back)
      == (keeping.last_to_leave_needs_label(@kept, @register)
        or (result.owed.size > 0 and not result.is_out_of_paper))
  }

  claim result.is_out_of_paper == (@printer is :out_of_paper)

  var refusal: Refusal? = none
  match event {
    :reading(grams) => @read(Reading { at_ms: now_ms, grams })
    :key(key) => refusal = @press(key, now_ms)
    :printed(id) => @printer.finish(id)
    :paper_loaded => @printer.reload()
    :paper_out | :tick => {}
  }

  load = @scale.load(now_ms)
  orders = match event {
    :paper_out => @run_out_of_paper()
    :key(:void_package(number)) if @kept.serial_of(number) is some(serial) and refusal is none =>
      @void_kept(serial)
    else => @review_label(load)
  }

  Reply {
    orders,
    prompt: @prompt(load),
    refusal,
    is_out_of_paper: @printer is :out_of_paper,
    number: number_of(@sale.serial),
    tare: @sale.contents.tare,
    net: @sale.contents.net(),
    owed: @owed(),
  }
}
