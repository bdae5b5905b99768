// The rules under "Prices" in README.md.

part of deli

// A label's items add up to its net grams, and its prices to its total.
spec fn Counter.labels_add_up(self, call: Call) -> Bool {
  (if call.orders.print_label is some(label) { adds_up(label) })
    and if @label() is some(label) { adds_up(label) }
}

// A new label, and any that stays valid for the package on the scale, has the price that was last
// keyed for each product, on the scale or off it.
spec fn Counter.labels_keyed_prices(self, call: Call) -> Bool {
  if not call.only_voids() and @label() is some(label) {
    every line in label.lines {
      @keyed.on_scale.get(line.item.product.code) == line.item.product
    }
  }
}

// A product key counts for the package on the scale, and for one that comes back before another
// load leaves, until `cancel` clears it. It counts for no other.
spec fn Counter.follows_product_keys(self, call: Call) -> Bool {
  keyed = call.was.keyed
  if @has_left(call.was) {
    return identical(@keyed, keyed.after_leaving(call.was.sale.serial))
  }

  if call.called_back() is some(back) { return identical(@keyed, keyed.after_return(back.serial)) }

  identical(@keyed, match call.pressed() {
    some(:product(product)) => Keyed {
      ..keyed,
      on_scale: keyed.on_scale.with_entry(product.code, product),
    }
    some(:cancel) => Keyed { left: keyed.left }
    else => keyed
  })
}

// What the latest accepted product key said for each code, for the package on the scale and for
// each one that has left.
spec data Keyed {
  on_scale: SpecMap<u64, Product> = SpecMap(),
  left: SpecMap<Int, SpecMap<u64, Product>> = SpecMap(),
}

spec fn Keyed.when_left(self, serial: Int) -> SpecMap<u64, Product> {
  @left.get(serial) else SpecMap()
}

spec fn Keyed.after_leaving(self, serial: Int) -> Keyed {
  claim every other: Int {
    identical(result.when_left(other), if other == serial { @on_scale } else { @when_left(other) })
  }

  Keyed { left: @left.with_entry(serial, @on_scale) }
}

// The keys since a load last left come after those that the package left with.
spec fn Keyed.after_return(self, serial: Int) -> Keyed {
  Keyed { ..self, on_scale: @when_left(serial).union(@on_scale) }
}

spec fn is_priced_as_keyed(sale: Sale, keyed: SpecMap<u64, Product>) -> Bool {
  every item in sale.contents.items { keyed.get(item.product.code) == item.product }
}

spec fn has_every_key(sale: Sale, keyed: SpecMap<u64, Product>) -> Bool {
  every code: u64 {
    not keyed.has(code) or any item in sale.contents.items { item.product.code == code }
  }
}
