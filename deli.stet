// Works out from a deli scale's readings and an assistant's keys what the counter should do next.

must only panic explicitly

part src/counter/readings, src/counter/own_weights, src/counter/keys, src/counter/refusals
part src/counter/labels, src/counter/prompts
part claims/call, claims/weighing, claims/containers, claims/losses, claims/prices
part claims/numbers, claims/valid_labels, claims/handing_over, claims/kept_packages
part claims/printer, claims/replies
part proofs/harm

import ./claims/terms/keeping
import ./claims/terms/printing
import ./claims/terms/resting
import ./claims/terms/sharing
import ./src/contents { Item, Product, grams_of }
import ./src/events { Event, Key, Prompt, Recall, Refusal, Reply }
import ./src/kept { Kept, Owed }
import ./src/label { Label, adds_up }
import ./src/number { number_of }
import ./src/printer { Printer }
import ./src/register { History, Orders, Register, after_orders, has_one_price_each }
import ./src/sale { CameBack, Sale }
import ./src/scale {
  Grams, Load, Reading, Scale, Settings, allows, has_settled, is_load_of, is_since, is_steady,
  max_grams, prefers, settling_since,
}
import ./src/slices { Slices, slices_to_add }

// Returns settings that suit a 15 kg scale that's read ten times a second.
export fn default_settings() -> Settings { Settings {} }

// The state of one scale and its printer.
pub type Counter {
  scale: Scale,
  register: Register,
  printer: Printer = :ready,
  slices: Slices = Slices.new(),
  // The package on the scale, or the one that's about to be.
  sale: Sale,
  // The latest packages that left the scale with a product chosen, in case they come back.
  kept: Kept = Kept.new(),
  newest_serial: Size,
  // The lowest reading since the last settled weight.
  lowest: i32? = none,
  keyed: ProofOnly<Keyed> = proof_only(Keyed {}),
}
  claim @register.serials.first <= @register.serials.newest <= @newest_serial
  claim @register.is_open(@sale.serial) and @sale.serial <= @newest_serial
  claim every serial, _ in @kept.sales {
    @register.is_open(serial) and serial <= @newest_serial and serial != @sale.serial
  }
  claim every serial, _ in @kept.sales { number_of(serial) != number_of(@sale.serial) }
  claim every serial, sale in @kept.sales {
    @kept.waiting.has(serial) == keeping.is_owed(sale, @register)
  }
  claim if @printer is :printing(id) { @register.is_open(id.package) }
  claim if @printer is :printing(id) and @register.valid_label(id.package) is some(label) {
    label.id == id
  }
  claim every serial: Size {
    if serial > @newest_serial { @register.valid_label(serial) is none }
  }
  claim is_priced_as_keyed(@sale, @keyed.on_scale)
  claim every serial, sale in @kept.sales { is_priced_as_keyed(sale, @keyed.when_left(serial)) }
  claim @sale.came_back is not none or has_every_key(@sale, @keyed.on_scale)
  claim @sale.came_back is not some(:as_same_package) or @kept.last() is none

// Returns none unless wobble_grams <= empty_grams < capacity_grams <= 1,000,000 and
// 0 < max_gap_ms < settle_ms. Serials count upward from `first_package`, which has to be higher
// than the `id.package` of any label that this counter has printed before. The first number is
// that, with 999 added or taken away until it's from 1 to 999.
export fn Counter.new(settings: Settings, first_package: u32) -> Counter? {
  claim (result is not none) == settings.is_valid()
  claim if result is some(counter) { counter.scale.settings == settings }
  claim if result is some(counter) {
    counter.register.till.size == 0
      and counter.register.history == History {}
      and counter.register.serials.first == first_package
      and counter.sale.serial == first_package
      and counter.newest_serial == first_package
      and counter.kept.sales.is_empty()
      and counter.are_labels_approved()
  }

  if not settings.is_valid() { return none }

  Counter {
    scale: Scale.new(settings),
    register: Register.new(first_package),
    sale: Sale { serial: first_package },
    newest_serial: first_package,
  }
}

// Takes in one event, with the time on a clock that doesn't go backward. Carry out the reply's
// orders after every call, since any event can bring them.
export fn Counter.handle(edit self, now_ms: u64, event: Event) -> Reply {
  // The groups are README.md's, and each has a file in claims/ that says what its rules mean.
  spec call = Call { was: old self, now_ms, event, refusal: result.refusal, orders: result.orders }

  // Weighing
  claim @takes_in_every_reading(call)
  claim @labels_only_a_settled_weight(call)
  claim @settles_at_own_weight(call)
  claim @recounts_load_only_for_a_reason(call)
  claim @survives_a_bump(call)

  // Containers
  claim @takes_first_load_as_container(call)
  claim @keeps_keys_in_force(call, @approves(call))
  claim @shares_out_every_change(call)
  claim @counts_only_settled_weights(call)
  claim @counts_every_settled_weight(call)
  claim @accepts_possible_keys(call)
  claim @labels_what_was_counted(call)

  // Losses
  claim @hides_no_loss(call)
  claim @remembers_every_loss(call)
  claim @prompts_for_every_loss(call, result.prompt)
  claim @takes_out_a_lost_product(call)

  // Prices
  claim @labels_add_up(call)
  claim @follows_product_keys(call)
  claim @labels_keyed_prices(call)

  // Numbers
  claim @shows_its_number(call, result.number)
  claim @labels_its_own_package(call)
  claim @counts_upward(old self)

  // Valid labels
  claim @gives_one_price_each(call)
  claim @uses_each_id_once(call)
  claim @has_only_ordered_labels(call)
  claim @never_overcharges(call)
  claim @never_outweighs_the_load(call)
  claim @voids_only_for_a_reason(call)

  // Handing over
  claim @hands_over_cleanly(call)
  claim @lets_a_labelled_package_go(call)
  claim @leaves_only_if_lifted(call)
  claim @notes_lightest_tare(call)
  claim @voids_only_on_the_scale(call)
  claim @takes_back_no_leftover(call)

  // Kept packages
  claim @keeps_packages(call)
  claim @keeps_their_labels(call)
  claim @refuses_for_just_the_reasons(call)
  claim @voids_by_number(call)
  claim @remembers_coming_back(call)
  claim @comes_back_at_own_weight(call)
  claim @comes_back_unchanged(call)
  claim keeping.lists_owed(result.owed, @kept, @register)

  // The printer
  claim @prints_one_at_a_time(call)
  claim @voids_just_a_spoiled_label(call)
  claim @follows_print_key(call)
  claim @waits_for_no_missing_food(call)
  claim @prints_what_was_approved(call)

  // Replies
  claim @reports_its_state(result)
  claim @lets_go_only_if_labelled(@scale.load(now_ms), result.prompt)
  claim @asks_for_packages_back(@scale.load(now_ms), result.prompt, result.owed.size > 0)

  var refusal: Refusal? = none
  match event {
    :reading(grams) => @read(Reading { at_ms: now_ms, grams })
    :key(key) => refusal = @press(key, now_ms)
    :printed(id) => @printer.finish(id)
    :paper_loaded => @printer.reload()
    :paper_out | :tick => {}
  }

  load = @scale.load(now_ms)
  orders = match event {
    :paper_out => @run_out_of_paper()
    :key(:void_package(number)) if @kept.serial_of(number) is some(serial) and refusal is none =>
      @void_kept(serial)
    else => @review_label(load, proof_only(now_ms))
  }

  Reply {
    orders,
    prompt: @prompt(load),
    refusal,
    is_out_of_paper: @printer is :out_of_paper,
    number: number_of(@sale.serial),
    tare: @sale.contents.tare,
    net: @sale.contents.net(),
    owed: @owed(),
  }
}
