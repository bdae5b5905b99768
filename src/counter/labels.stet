// Decides when to order a label and when to void one.

part of deli

// Voids the package's label if it has become wrong, and issues one if one is due.
fn Counter.review_label(edit self, load: Load, now_ms: ProofOnly<u64>) -> Orders {
  proved require load == @scale.load(now_ms)

  // This is all that a tick does.
  spec call = Call { was: old self, now_ms, event: :tick, orders: result }

  // Of the package's contents, only the container key can change.
  claim @sale.serial == old @sale.serial
  claim @sale.contents.chosen_item() == old @sale.contents.chosen_item()
  claim @sale.contents.items == old @sale.contents.items
  claim sharing.weighs_the_same(old @sale.contents, @sale.contents)
  claim @keeps_keys_in_force(call, @approves(call))

  claim @register.follows(old @register, result)
  claim @label() is none or @sale.approved is not none
  claim result.void_label is none or (old self).label() is not none
  claim if resting.holds_all_approved(old @sale, old @sale, load) { @keeps_approved_label(call) }

  claim @labels_what_was_counted(call)
  claim @labels_its_own_package(call)
  claim @has_only_ordered_labels(call)
  claim @never_overcharges(call)
  claim @never_outweighs_the_load(call)
  claim @labels_keyed_prices(call)
  claim @voids_only_for_a_reason(call)
  claim @voids_only_on_the_scale(call)
  claim @keeps_their_labels(call)
  claim @prints_one_at_a_time(call)
  claim @follows_print_key(call)
  claim @waits_for_no_missing_food(call)
  claim @prints_what_was_approved(call)

  must_void = @register.valid_label(@sale.serial) is some(label) and @sale.must_void(label, load)
  if must_void {
    @sale.approved = none
  } else if @sale.may_lack_approved(load) {
    @sale.stop_waiting(@register.valid_label(@sale.serial))
  }

  @sale.approve_if_asked(load)

  is_due = @sale.is_ready_to_print(load) and (must_void or not @is_label_right())
  if is_due and @printer is :ready {
    orders = @register.issue(@sale.serial, @sale.contents)
    if orders.print_label is some(label) { @printer = :printing(label.id) }
    orders
  } else if must_void {
    @register.void(@sale.serial)
  } else {
    Orders {}
  }
}

// Half a label may still scan, so it's voided. Its sale stays approved, and so gets another once
// there's paper.
fn Counter.run_out_of_paper(edit self) -> Orders {
  claim @register.follows(old @register, result)
  claim result.print_label is none and @printer is :out_of_paper
  claim if old @printer is :printing(id) {
    not @register.till.has(id) and @register.valid_label(id.package) is none
  }

  claim if result.void_label is some(id) { old @printer == :printing(id) }
  claim if @register.valid_label(@sale.serial) is some(label) {
    (old @register).valid_label(@sale.serial) == label
  }

  claim keeping.is_unchanged(old @kept, @kept)
  claim @keeps_labels(old self, result.void_label?.package)
  claim if (old self).are_labels_approved() { @are_labels_approved() }

  spoiled = @printer.run_out() else return Orders {}
  @kept.note_spoiled(spoiled.package)
  @register.void(spoiled.package)
}

// Voids a kept package's label, and withdraws any that's waiting.
fn Counter.void_kept(edit self, serial: Int) -> Orders {
  proved require @kept.sales.has(serial)
  claim @register.follows(old @register, result)
  claim result.print_label is none and keeping.is_withdrawn(old @kept, serial, @kept)
  claim @keeps_labels(old self, result.void_label?.package)
  claim @register.valid_label(@sale.serial) == (old @register).valid_label(@sale.serial)
  claim if (old self).are_labels_approved() { @are_labels_approved() }
  claim if @kept.sales.get(serial) is some(sale) {
    result.void_label == (old @register).valid_label(sale.serial)?.id
      and @register.valid_label(sale.serial) is none
  }

  kept_serial = @kept.sales.get(serial)?.serial else return Orders {}
  @kept.stop_waiting(kept_serial, none)
  @register.void(kept_serial)
}

fn Counter.is_label_right(self) -> Bool {
  // The claims about an owed label call this too, so they'd be empty if it said yes too easily.
  claim if result {
    @register.valid_label(@sale.serial) is some(label)
      and @register.till.has(label.id)
      and label.lines.map(line => line.item) == printing.food_in(@sale)
  }

  @register.valid_label(@sale.serial) is some(label) and label.lists(@sale.contents.sold_items())
}

fn Counter.owed(self) -> List<Owed> {
  claim keeping.lists_owed(result, @kept, @register)
  claim result.is_empty() == @kept.waiting.is_empty()

  proof filter_same(
    @kept.sales.values(),
    sale => @kept.waiting.has(sale.serial),
    sale => keeping.is_owed(sale, @register),
  )
  @kept.owed()
}
