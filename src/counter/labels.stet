// Decides when to order a label and when to void one.

part of deli

// Voids the package's label if it has become wrong, and issues one if one is due.
fn Counter.review_label(edit self, load: Load) -> Orders {
  claim @sale.serial == old @sale.serial
  claim @sale.contents.chosen_item() == old @sale.contents.chosen_item()
  claim @sale.contents.is_adding_containers
    == (old @sale.contents.is_adding_containers
      and not printing.approves(old @sale, none, load, @sale))
  claim @sale.contents.tare_before_rise
    == if @sale.contents.is_adding_containers { old @sale.contents.tare_before_rise } else { none }
  claim @keeps_labels(old self, none)
  claim if resting.holds_all_approved(old @sale, old @sale, load)
      and resting.is_within_approved((old @register).valid_label(@sale.serial), old @sale) {
    (result.void_label is none or result.print_label is not none)
      and (old @sale.is_print_asked or @sale.approved == old @sale.approved)
  }

  claim if result.print_label is some(label) {
    @register.valid_label(@sale.serial) == label
      and label.id.package == @sale.serial
      and label.number == number_of(@sale.serial)
      and label.tare == @sale.contents.tare
      and label.net == @sale.contents.net()
      and label.lines.map(line => line.item) == printing.food_in(@sale)
      and adds_up(label)
  }

  claim if result.print_label is some(label) {
    old @printer is :ready and @printer == :printing(label.id)
  } else {
    @printer == old @printer
  }

  claim if result.void_label is some(id) { id.package == @sale.serial }
  claim result.void_label is none or (old @register).valid_label(@sale.serial) is not none
  claim @sale.contents.items == old @sale.contents.items
  claim @sale.contents.loss == old @sale.contents.loss
  claim @sale.contents.tare == old @sale.contents.tare
    and @sale.contents.gross == old @sale.contents.gross
  claim if @register.valid_label(@sale.serial) is some(label) {
    label.is_covered_by(@sale.contents.sold_items())
      and label.net <= @sale.contents.net()
      and (load is not :settled(_) or @sale.is_weighed(load))
  }

  claim if @register.valid_label(@sale.serial) is some(label) {
    result.print_label == label or (old @register).valid_label(@sale.serial) == label
  }

  claim @register.follows(old @register, result)
  claim printing.follows_print_key(old @sale, none, load, result, @sale, @register)
  claim if @sale.approved is some(items) { not printing.may_lack(@sale, items, load) }
  claim result.print_label is none or printing.holds_approved(@sale, load)

  claim @register.valid_label(@sale.serial) is none or @sale.approved is not none
  claim if old @sale.approved is not none and result.void_label is not none {
    (old @register).valid_label(@sale.serial) is some(label)
      and printing.is_outdated(label, @sale, load, result)
  }

  claim if @printer is :ready and printing.holds_approved(@sale, load) { @is_label_right() }
  claim if old (@sale.is_print_asked and @printer is :ready and @sale.contents.net() > 0) {
    if old @sale.is_weighed(load) { @is_label_right() }
  }

  must_void = @register.valid_label(@sale.serial) is some(label) and @sale.must_void(label, load)
  if must_void {
    @sale.approved = none
  } else if @sale.may_lack_approved(load) {
    @sale.stop_waiting(@register.valid_label(@sale.serial))
  }

  @sale.approve_if_asked(load)

  is_due = @sale.is_ready_to_print(load) and (must_void or not @is_label_right())
  if is_due and @printer is :ready {
    orders = @register.issue(@sale.serial, @sale.contents)
    if orders.print_label is some(label) { @printer = :printing(label.id) }
    orders
  } else if must_void {
    @register.void(@sale.serial)
  } else {
    Orders {}
  }
}

// Half a label may still scan, so it's voided. Its sale stays approved, and so gets another once
// there's paper.
fn Counter.run_out_of_paper(edit self) -> Orders {
  claim @register.follows(old @register, result)
  claim result.print_label is none and @printer is :out_of_paper
  claim if old @printer is :printing(id) {
    not @register.till.has(id) and @register.valid_label(id.package) is none
  }

  claim if result.void_label is some(id) { old @printer == :printing(id) }
  claim if @register.valid_label(@sale.serial) is some(label) {
    (old @register).valid_label(@sale.serial) == label
  }

  claim keeping.is_unchanged(old @kept, @kept)
  claim @keeps_labels(old self, result.void_label?.package)
  claim if (old self).are_labels_approved() { @are_labels_approved() }

  spoiled = @printer.run_out() else return Orders {}
  @kept.note_spoiled(spoiled.package)
  @register.void(spoiled.package)
}

// Voids a kept package's label, and withdraws any that's waiting.
fn Counter.void_kept(edit self, serial: Int) -> Orders {
  proved require @kept.sales.has(serial)
  claim @register.follows(old @register, result)
  claim result.print_label is none and keeping.is_withdrawn(old @kept, serial, @kept)
  claim @keeps_labels(old self, result.void_label?.package)
  claim @register.valid_label(@sale.serial) == (old @register).valid_label(@sale.serial)
  claim if (old self).are_labels_approved() { @are_labels_approved() }
  claim if @kept.sales.get(serial) is some(sale) {
    result.void_label == (old @register).valid_label(sale.serial)?.id
      and @register.valid_label(sale.serial) is none
  }

  kept_serial = @kept.sales.get(serial)?.serial else return Orders {}
  @kept.stop_waiting(kept_serial, none)
  @register.void(kept_serial)
}

fn Counter.is_label_right(self) -> Bool {
  // The claims about an owed label call this too, so they'd be empty if it said yes too easily.
  claim if result {
    @register.valid_label(@sale.serial) is some(label)
      and @register.till.has(label.id)
      and label.lines.map(line => line.item) == printing.food_in(@sale)
  }

  @register.valid_label(@sale.serial) is some(label) and label.lists(@sale.contents.sold_items())
}

fn Counter.owed(self) -> List<Owed> {
  claim keeping.lists_owed(result, @kept, @register)
  claim result.is_empty() == @kept.waiting.is_empty()

  proof filter_same(
    @kept.sales.values(),
    sale => @kept.waiting.has(sale.serial),
    sale => keeping.is_owed(sale, @register),
  )
  @kept.owed()
}
