// The rules under "Valid labels" in README.md.

part of deli

// A till that follows the orders never has two prices for one package.
spec fn Counter.gives_one_price_each(self, call: Call) -> Bool {
  @register.till == after_orders(call.was.register.till, call.orders)
    and has_one_price_each(@register.till)
}

// No id is printed twice, or is below `first_package`, where an earlier run may have used it. A
// void is always for a label that the till accepts, and is that label's only one.
spec fn Counter.uses_each_id_once(self, call: Call) -> Bool {
  before = call.was.register
  @register.history == before.history.after(call.orders)
    and @register.serials.first == before.serials.first
    and (if call.orders.print_label is some(label) {
      not before.history.printed.has(label.id) and label.id.package >= @register.serials.first
    })
    and if call.orders.void_label is some(id) {
      before.till.has(id) and not before.history.voided.has(id)
    }
}

// The package's valid label is the one that was just ordered, or else the one that it already had.
spec fn Counter.has_only_ordered_labels(self, call: Call) -> Bool {
  if call.orders.print_label is some(label) { return @label() == label }
  @label() is none or @label() == call.was.register.valid_label(@sale.serial)
}

// It never charges for more of a product than the package holds.
spec fn Counter.never_overcharges(self, call: Call) -> Bool {
  if call.only_voids() {
    return identical(@sale, call.was.sale) and call.orders.print_label is none
  }

  label = @label() else return true
  load = @scale.load(call.now_ms)
  label.net <= @sale.contents.net()
    and (load is not :settled(_) or @sale.is_weighed(load))
    and every line in label.lines {
      any item in @sale.contents.sold_items() {
        item.product == line.item.product and item.grams >= line.item.grams
      }
    }
}

// Whatever the library counts, that label's food and the containers weigh no more than the load.
spec fn Counter.never_outweighs_the_load(self, call: Call) -> Bool {
  if not call.only_voids() and @label() is some(label) and @scale.load(call.now_ms) is :settled(_) {
    every at, reading in @scale.recent {
      label.net + @sale.contents.tare <= reading.grams + call.wobble()
        or not is_since(@scale.recent, at, settling_since(@scale.recent, @scale.settings))
    }
  }
}

// Unless the printer spoils it, a label is voided only by a key that withdraws it, because it may
// overcharge, or by a replacement that says something else.
spec fn Counter.voids_only_for_a_reason(self, call: Call) -> Bool {
  if not call.was.are_labels_approved() { return true }

  @are_labels_approved()
    and if not call.only_voids() and call.orders.void_label is not none {
      call.pressed() is some(:void_label | :cancel)
        or (call.was.register.valid_label(@sale.serial) is some(label)
          and printing.is_outdated(label, @sale, @scale.load(call.now_ms), call.orders))
    }
}

// This holds between events. It can't be a claim on the type, since a key withdraws an approval
// before the label is voided.
spec fn Counter.are_labels_approved(self) -> Bool {
  (@label() is none or @sale.approved is not none) and @are_kept_labels_approved()
}

spec fn Counter.are_kept_labels_approved(self) -> Bool {
  every _, sale in @kept.sales {
    @register.valid_label(sale.serial) is none or sale.approved is not none
  }
}
