// The rules under "Weighing" in README.md.

part of deli

// A label is for a weight that the latest readings had settled at.
spec fn Counter.labels_only_a_settled_weight(self, call: Call) -> Bool {
  label = call.orders.print_label else return true
  has_settled(@scale.recent, label.tare + label.net, call.now_ms, @scale.settings)
}

// The readings that the other rules speak of are the latest, and the load is what they show. A
// steady one never starts the settling time again.
spec fn Counter.takes_in_every_reading(self, call: Call) -> Bool {
  before = call.was.scale
  @scale.settings == before.settings
    and is_load_of(@scale.load(call.now_ms), @scale.recent, call.now_ms, @scale.settings)
    and if call.event is :reading(grams) {
      reading = Reading { at_ms: call.now_ms, grams }
      @scale.recent == before.recent + [reading]
        or (@scale.recent == [reading] and not is_steady(before, reading))
    } else {
      @scale.recent == before.recent
    }
}

// The end of a bump doesn't move a package off one of its own weights.
spec fn Counter.settles_at_own_weight(self, call: Call) -> Bool {
  was = call.was
  if call.event is :reading(grams) and was.scale.load(call.now_ms) is :moving {
    has_dipped = min(was.lowest else grams, grams) <= was.scale.settings.empty_grams
    resting.counts_as_own_weight(was.sale, has_dipped, @scale, call.now_ms)
  }
}

// Once a key takes out all of a product, the load counts as the package's weight without it, if the
// readings allow that. Otherwise only a reading or a package that comes back changes the load.
spec fn Counter.recounts_load_only_for_a_reason(self, call: Call) -> Bool {
  if call.emptied() is some(code) {
    before = call.prior().contents
    prefers(call.was.scale, before.gross - grams_of(before.items, code), call.now_ms, @scale)
  } else {
    call.event is :reading(_) | :key(:same_package | :recall(_))
      or identical(@scale, call.was.scale)
  }
}

// A bumped package that rests within the wobble of its weight stays, and loses nothing that was
// approved.
spec fn Counter.survives_a_bump(self, call: Call) -> Bool {
  was = call.was
  if call.event is :reading(_)
      and resting.is_only_bumped(was.sale, was.scale, @scale, call.now_ms) {
    not @has_left(was)
      and resting.holds_all_approved(was.sale, @sale, @scale.load(call.now_ms))
      and @keeps_approved_label(call)
  }
}

// A label for approved food stands, unless it's replaced, and one that's waiting waits on.
spec fn Counter.keeps_approved_label(self, call: Call) -> Bool {
  before = call.was.sale
  if resting.is_within_approved(call.was.register.valid_label(@sale.serial), before) {
    (call.orders.void_label is none or call.orders.print_label is not none)
      and (before.is_print_asked or @sale.approved == before.approved)
  }
}

// Whether following the scale to this weight would take nothing but food that isn't approved.
spec fn Counter.is_harmless(self, gross: Grams) -> Bool {
  gross == @sale.contents.gross
    or (spares_approved(@sale, gross)
      and not @sale.contents.is_adding_containers
      and not @was_swapped(gross))
}
