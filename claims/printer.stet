// The rules under "The printer" in README.md.

part of deli

// The printer gets one label at a time, and none while it's out of paper.
spec fn Counter.prints_one_at_a_time(self, call: Call) -> Bool {
  printer = printing.printer_after(call.was.printer, call.event)
  if call.orders.print_label is some(label) {
    printer is :ready and @printer == :printing(label.id)
  } else {
    @printer == printer
  }
}

// A label that the printer didn't finish isn't valid, and running out voids no other.
spec fn Counter.voids_just_a_spoiled_label(self, call: Call) -> Bool {
  if call.event is not :paper_out { return true }

  (if call.was.printer is :printing(id) {
    not @register.till.has(id) and @register.valid_label(id.package) is none
  }) and if call.orders.void_label is some(id) { call.was.printer == :printing(id) }
}

// Whether the print key approved a weight in this call.
spec fn Counter.approves(self, call: Call) -> Bool {
  not call.only_voids()
    and printing.approves(call.prior(), call.pressed(), @scale.load(call.now_ms), @sale)
}

// The print key approves what the package holds at the next settled weight, whatever the printer is
// doing. Nothing else approves anything, and an approval lasts until it's withdrawn, the package's
// label has to be voided, or some of the food may have gone.
spec fn Counter.follows_print_key(self, call: Call) -> Bool {
  load = @scale.load(call.now_ms)
  (if call.event is :key(:print) and call.was.sale.contents.net() > 0 { call.refusal is none })
    and if not call.only_voids() and not @is_new(call) {
      printing.follows_print_key(call.prior(), call.pressed(), load, call.orders, @sale, @register)
    }
}

// No label waits for food that has gone, since a hand or a lid could make up its weight.
spec fn Counter.waits_for_no_missing_food(self, call: Call) -> Bool {
  if not call.only_voids() and @sale.approved is some(items) {
    not printing.may_lack(@sale, items, @scale.load(call.now_ms))
  }
}

// Only what was approved is printed, and it has its label as soon as the printer can take one. So
// asking for a label gets one, if there's settled food and the printer is ready.
spec fn Counter.prints_what_was_approved(self, call: Call) -> Bool {
  if not printing.holds_approved(@sale, @scale.load(call.now_ms)) {
    return call.orders.print_label is none
  }

  if call.voided() is none and @printer is :ready { @is_label_right() }
}
