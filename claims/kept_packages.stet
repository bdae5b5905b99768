// The claims under "Kept packages" in README.md.

part of deli

// A package is kept as it left, until it's taken back or canceled, or is the earliest of 51.
spec fn Counter.keeps_packages(self, was: Counter, pressed: Key?, load: Load) -> Bool {
  if @has_left(was) and was.sale.contents.chosen_item() is not none {
    keeping.is_added(was.kept, Sale { ..was.sale, is_print_asked: false }, @kept)
  } else if was.called_back(pressed) is some(back) {
    keeping.is_removed(was.kept, back.serial, @kept)
  } else if pressed is some(:cancel) and keeping.is_idle(was.sale, load) {
    keeping.is_last_canceled(was.kept, was.register, @kept)
  } else {
    pressed is not some(:same_package | :recall(_)) and keeping.is_unchanged(was.kept, @kept)
  }
}

spec fn Counter.keeps_labels(self, was: Counter, except: Size?) -> Bool {
  every _, sale in @kept.sales {
    sale.serial == except
      or @register.valid_label(sale.serial) == was.register.valid_label(sale.serial)
  }
}

// A package that comes back at its old weight, with no product keyed, holds just what it left with.
spec fn Counter.is_back_unchanged(self, was: Counter, pressed: Key?, now_ms: u64) -> Bool {
  back = was.called_back(pressed) else return true
  if was.sale.contents.items.is_empty() and back.is_weighed(was.scale.load(now_ms)) {
    @scale.load(now_ms) == :settled(back.contents.gross)
      and @sale.contents.gross == back.contents.gross
      and @sale.contents.items == back.contents.items
  }
}

spec fn Counter.is_back_at_own_weight(self, was: Counter, pressed: Key?, now_ms: u64) -> Bool {
  back = was.called_back(pressed) else return true
  keys = @keys_after(was, pressed, now_ms)
  resting.comes_back_at_own_weight(back, keys, was.scale, @scale, now_ms)
}
