// The rules under "Kept packages" in README.md.

part of deli

// A package is kept as it left, until it's taken back, canceled or voided by its number, or is the
// earliest of 51.
spec fn Counter.keeps_packages(self, call: Call) -> Bool {
  (was, pressed) = (call.was, call.pressed())
  if call.voided() is some(serial) {
    keeping.is_withdrawn(was.kept, serial, @kept)
  } else if @has_left(was) {
    @keeps_leaving_package(was)
  } else if call.called_back() is some(back) {
    keeping.is_removed(was.kept, back.serial, @kept)
  } else if pressed is some(:cancel) and keeping.is_idle(was.sale, @scale.load(call.now_ms)) {
    keeping.is_last_canceled(was.kept, was.register, @kept)
  } else {
    pressed is not some(:same_package | :recall(_)) and keeping.is_unchanged(was.kept, @kept)
  }
}

// The only change is to keep a package that has left with a product chosen.
spec fn Counter.keeps_leaving_package(self, was: Counter) -> Bool {
  if @has_left(was) and was.sale.contents.chosen_item() is not none {
    keeping.is_added(was.kept, Sale { ..was.sale, is_print_asked: false }, @kept)
  } else {
    keeping.is_unchanged(was.kept, @kept)
  }
}

// Its label stays as it was too, unless it's voided by its number or the printer spoils it.
spec fn Counter.keeps_their_labels(self, call: Call) -> Bool {
  @keeps_labels(call.was, if call.only_voids() { call.orders.void_label?.package } else { none })
}

spec fn Counter.keeps_labels(self, was: Counter, except: Size?) -> Bool {
  every _, sale in @kept.sales {
    sale.serial == except
      or @register.valid_label(sale.serial) == was.register.valid_label(sale.serial)
  }
}

// These keys can reach a kept package, and are refused for just their reasons. Only a load at rest
// can be canceled, since nobody could say whose any other is.
spec fn Counter.refuses_for_just_the_reasons(self, call: Call) -> Bool {
  was = call.was
  match call.event {
    :key(:cancel) => call.refusal
      == if @scale.load(call.now_ms) is :settled(_) | :empty { none } else { :not_settled }
    :key(:recall(recall)) =>
      call.refusal == keeping.recall_refusal(was.kept, was.sale, was.scale, recall, call.now_ms)
    :key(:void_package(number)) => call.refusal == keeping.void_refusal(was.kept, number)
    else => true
  }
}

// Voiding by number voids that package's label, and leaves the one on the scale alone.
spec fn Counter.voids_by_number(self, call: Call) -> Bool {
  if call.voided() is some(serial) and @kept.sales.get(serial) is some(sale) {
    call.orders.void_label == call.was.register.valid_label(sale.serial)?.id
      and @register.valid_label(sale.serial) is none
      and @label() == call.was.register.valid_label(@sale.serial)
  }
}

// A package that comes back is remembered as such until it leaves or is canceled.
spec fn Counter.remembers_coming_back(self, call: Call) -> Bool {
  @sale.came_back
    == if @is_new(call) { none } else { keeping.came_back_after(call.was.sale, call.pressed()) }
}

// It counts as one of its own weights if the readings allow that.
spec fn Counter.comes_back_at_own_weight(self, call: Call) -> Bool {
  back = call.called_back() else return true
  resting.comes_back_at_own_weight(back, @keys_after(call), call.was.scale, @scale, call.now_ms)
}

// At its old weight, and with no product keyed, it holds just what it left with.
spec fn Counter.comes_back_unchanged(self, call: Call) -> Bool {
  back = call.called_back() else return true
  if call.was.sale.contents.items.is_empty() and back.is_weighed(call.was.scale.load(call.now_ms)) {
    @scale.load(call.now_ms) == :settled(back.contents.gross)
      and @sale.contents.gross == back.contents.gross
      and @sale.contents.items == back.contents.items
  }
}
