// What must never happen to a customer, over any number of calls. Each function plays the events
// that it's given on a counter in any state, and returns false if a reply does the harm. Nothing
// calls them, and they aren't in the C library.

part of deli

pub data TimedEvent { now_ms: u64, event: Event }

// After the container key, nothing that's put on the scale is on the next label, whenever the print
// key comes and however late the printer is. Only a key that says it's food can change that.
pub fn never_charges_for_a_lid(edit counter: Counter, now_ms: u64, later: [TimedEvent]) -> Bool {
  claim result

  if counter.sale.is_print_asked { return true }
  keyed = counter.handle(now_ms, :key(:container))
  if keyed.refusal is not none { return true }

  var has_pressed_print = false
  for next in later {
    invariant has_pressed_print or not counter.sale.is_print_asked
    invariant sells_at_most(counter.sale, keyed.net, has_pressed_print)
    invariant if counter.register.valid_label(counter.sale.serial) is some(label) {
      label.net <= keyed.net
    }

    if next.event is :key(:product(_) | :container_weighs(_) | :same_package | :recall(_)) { break }
    if next.event is :key(:print) and replace(edit has_pressed_print, true) { break }

    reply = counter.handle(next.now_ms, next.event)

    // This covers a withdrawn replacement, whose approval falls back to the valid label.
    prove if counter.register.valid_label(counter.sale.serial) is some(label) {
      label.lines.map(line => line.item).sum(item => item.grams) == label.net
    }

    prove sells_at_most(counter.sale, keyed.net, has_pressed_print)
    prove printing.food_in(counter.sale).sum(item => item.grams) == counter.sale.contents.net()
    if reply.orders.print_label is some(label) and label.net > keyed.net { return false }
  }

  true
}

spec fn sells_at_most(sale: Sale, net: Int, has_pressed_print: Bool) -> Bool {
  if sale.contents.items.is_empty() { return true }
  if sale.contents.is_adding_containers and sale.contents.net() <= net { return true }
  has_pressed_print
    and not sale.is_print_asked
    and if sale.approved is some(items) { items.sum(item => item.grams) <= net }
}

// Once a lid has gone on under the container key, no label is ordered or stays valid at a settled
// load that's too light for its food and the containers that the package had before. That holds
// until another key ends the container key, or starts it afresh.
pub fn never_takes_a_slice_for_a_lid(
  edit counter: Counter,
  now_ms: u64,
  later: [TimedEvent],
) -> Bool {
  claim result

  keyed = counter.handle(now_ms, :key(:container))
  if keyed.refusal is not none or keyed.net == 0 { return true }

  (serial, wobble) = (counter.sale.serial, counter.scale.settings.wobble_grams)
  var before_lid = counter.sale.contents.tare_before_rise
  for next in later {
    invariant wobble == counter.scale.settings.wobble_grams and counter.sale.serial == serial
    invariant if counter.sale.contents.is_adding_containers {
      counter.sale.contents.net() > 0
        and counter.sale.contents.tare_before_rise == before_lid
        and if before_lid is some(tare) { counter.sale.contents.tare >= tare - wobble }
    }

    if not counter.sale.contents.is_adding_containers { break }
    if next.event is :key(:product(_) | :container | :container_weighs(_)) { break }
    if next.event is :key(:same_package | :recall(_) | :cancel) { break }

    tare_before = counter.sale.contents.tare
    reply = counter.handle(next.now_ms, next.event)
    if counter.sale.serial != serial { break }
    if before_lid is none and reply.tare > tare_before { before_lid = tare_before }

    // These two leave the label on the scale for the next event.
    if next.event is :paper_out | :key(:void_package(_)) { continue }

    if before_lid is some(tare)
        and counter.scale.load(next.now_ms) is :settled(gross)
        and counter.register.valid_label(serial) is some(label)
        and gross + wobble < label.net + tare {
      return false
    }
  }

  true
}

// A leftover that has been counted as container is subtracted from every label, in this sale and
// the next ones, while it stays on the pan. Only a key that says what the containers are can change
// that.
pub fn never_charges_for_a_leftover(
  edit counter: Counter,
  leftover: Grams,
  first: Reading,
  later: [TimedEvent],
) -> Bool {
  claim result

  if first.grams < leftover { return true }
  least = Int(leftover) - counter.scale.settings.wobble_grams
  counted = counter.handle(first.at_ms, :reading(first.grams))
  if counted.tare < least or counter.sale.contents.is_adding_containers { return true }

  for next in later {
    invariant least == leftover - counter.scale.settings.wobble_grams
    invariant counter.scale.recent.last() is some(latest) and latest.grams >= leftover
    invariant not counter.sale.contents.is_adding_containers
    invariant counter.sale.contents.tare >= least or counter.sale.contents.gross == 0

    if next.event is :key(:container | :container_weighs(_) | :same_package | :recall(_)) { break }
    if next.event is :reading(grams) and grams < leftover { break }

    reply = counter.handle(next.now_ms, next.event)
    prove if counter.scale.load(next.now_ms) is :settled(gross) { gross >= least }
    if reply.orders.print_label is some(label) and label.tare < least { return false }
  }

  true
}

// A package that hasn't been lifted stays on the scale while the load is enough for its food and
// for the containers that it had at any moment when it held food.
pub fn never_takes_a_package_for_a_leftover(edit counter: Counter, later: [TimedEvent]) -> Bool {
  claim result

  if counter.sale.contents.net() == 0 { return true }

  (serial, containers) = (counter.sale.serial, counter.sale.contents.tare)
  for next in later {
    invariant counter.sale.serial == serial and counter.sale.contents.lightest_tare <= containers

    settings = counter.scale.settings
    if next.event is :key(:same_package | :recall(_) | :cancel) { break }
    if next.event is :reading(grams)
        and min(counter.lowest else grams, grams) <= settings.empty_grams {
      break
    }

    food = counter.sale.contents.net()
    _ = counter.handle(next.now_ms, next.event)
    if counter.sale.serial != serial {
      :settled(gross) = counter.scale.load(next.now_ms) else break
      return gross + settings.wobble_grams < food + containers
    }
  }

  true
}

// Once too much has been removed from a package, no weight above its old one brings a label or
// changes what's counted. That takes a key, or a weight that's no more than the old one.
pub fn never_hides_a_loss(edit counter: Counter, first: Reading, later: [TimedEvent]) -> Bool {
  claim result

  short = counter.handle(first.at_ms, :reading(first.grams))
  if short.prompt is not :too_much_removed(_) { return true }

  serial = counter.sale.serial
  for next in later {
    invariant counter.sale.serial == serial and counter.sale.contents.loss is not none
    invariant counter.sale.contents.tare == short.tare and counter.sale.contents.net() == short.net

    if next.event is :key(:product(_) | :container | :container_weighs(_)) { break }
    if next.event is :key(:same_package | :recall(_) | :cancel) { break }

    reply = counter.handle(next.now_ms, next.event)
    if counter.sale.serial != serial { break }

    load = counter.scale.load(next.now_ms)
    if load is :settled(gross)
        and gross <= short.tare + short.net
        and counter.sale.is_weighed(load) {
      break
    }

    if reply.orders.print_label is not none { return false }
    if reply.tare != short.tare or reply.net != short.net { return false }
  }

  true
}

// If the paper runs out on a label, loading more prints another for the same food.
pub fn replaces_a_spoiled_label(edit counter: Counter, now_ms: u64, event: Event) -> Bool {
  claim result

  spoiled = counter.handle(now_ms, event).orders.print_label else return true
  out = counter.handle(now_ms, :paper_out)

  // The package still holds what was approved.
  prove printing.holds_approved(counter.sale, counter.scale.load(now_ms))

  // It has no label, so one is owed.
  prove counter.register.valid_label(counter.sale.serial) is none

  loaded = counter.handle(now_ms, :paper_loaded)

  out.orders.void_label == spoiled.id
    and loaded.orders.print_label is some(label)
    and label.id != spoiled.id
    and label.lists(spoiled.lines.map(line => line.item))
}

// If a kept package holds just what was approved and has no label, recalling it at its old weight
// prints one, provided that the printer is ready and no product has been keyed.
pub fn prints_an_owed_label(edit counter: Counter, now_ms: u64, serial: Size) -> Bool {
  claim result

  sale = copy counter.kept.sales.get(serial) else return true
  if counter.register.valid_label(serial) is not none { return true }
  if not sale.is_ready_to_print(counter.scale.load(now_ms)) { return true }
  if counter.printer is not :ready { return true }
  if not counter.sale.contents.items.is_empty() or counter.sale.came_back is not none {
    return true
  }

  reply = counter.handle(now_ms, :key(:recall(Recall { number: number_of(serial) })))
  prove reply.refusal is none
  prove counter.sale.serial == serial
  prove counter.sale.contents.items == sale.contents.items
  prove counter.sale.is_weighed(counter.scale.load(now_ms))
  prove counter.sale.contents.net() == sale.contents.net()
  prove reply.orders.void_label is none
  prove not printing.may_lack(counter.sale, printing.food_in(sale), counter.scale.load(now_ms))
  prove printing.holds_approved(counter.sale, counter.scale.load(now_ms))
  prove reply.orders.print_label is not none
  reply.orders.print_label is some(label)
    and label.id.package == serial
    and label.items() == sale.approved
}

// The number that's written on a tub is its package's for as long as that's on the scale or kept.
// It's shown and printed for no other meanwhile, and the keys find no other by it.
pub fn never_mixes_up_two_tubs(edit counter: Counter, now_ms: u64, later: [TimedEvent]) -> Bool {
  claim result

  written = counter.handle(now_ms, :tick).number
  if not 1 <= written <= 999 { return false }

  serial = counter.sale.serial
  for next in later {
    reply = counter.handle(next.now_ms, next.event)
    is_on_scale = counter.sale.serial == serial
    if not is_on_scale and not counter.kept.sales.has(serial) { break }

    if (reply.number == written) != is_on_scale { return false }
    if reply.orders.print_label is some(label)
        and (label.number == written) != (label.id.package == serial) {
      return false
    }

    if counter.kept.serial_of(written) != if is_on_scale { none } else { serial } { return false }
  }

  true
}
