// The rules under "Containers" in README.md.

part of deli

// The first load on an empty scale is all container.
spec fn Counter.takes_first_load_as_container(self, call: Call) -> Bool {
  if call.event is :reading(_) and call.was.sale.contents.gross == 0 { @sale.contents.net() == 0 }
}

// A new or canceled package has nothing in it but containers. In any other, the product and
// container keys stay in force until another key ends them, or the print key approves a weight.
spec fn Counter.keeps_keys_in_force(self, call: Call, is_approved: Bool) -> Bool {
  keys = @keys_after(call)
  (@has_left(call.was) or @sale.serial == call.prior().serial)
    and if @is_new(call) {
      is_blank(@sale)
    } else {
      sharing.follows_keys(keys, is_approved, @sale.contents)
        and sharing.follows_first_rise(call.prior().contents, keys, @sale.contents, call.wobble())
    }
}

spec fn is_blank(sale: Sale) -> Bool {
  sale.contents.items.is_empty()
    and not sale.contents.is_adding_containers
    and sale.approved is none
    and not sale.is_print_asked
    and sale.came_back is none
}

// Every change of weight goes to the containers or to one product, as those keys say. Above a loss,
// a key names what it came from, and the rise since then goes to what was in force before.
spec fn Counter.shares_out_every_change(self, call: Call) -> Bool {
  (before, after, load) = (call.prior().contents, @sale.contents, @scale.load(call.now_ms))
  if call.pressed() is some(:container_weighs(tare)) {
    sharing.changes_only_chosen(before, after)
      and (after.tare == tare or not call.prior().is_weighed(load))
  } else if call.emptied() is some(code) {
    sharing.is_emptied(before, code, load, after)
  } else if sharing.explains_loss(before, call.pressed(), load) {
    @sale.is_weighed(load)
      and sharing.is_loss_explained(before, sharing.named_by(call.pressed()), after, call.wobble())
  } else {
    @is_new(call) or sharing.is_shared_out(before, @keys_after(call), after)
  }
}

// A package's weight changes only to a settled one.
spec fn Counter.counts_only_settled_weights(self, call: Call) -> Bool {
  @sale.contents.gross == (if @is_new(call) { 0 } else { call.prior().contents.gross })
    or @sale.is_weighed(@scale.load(call.now_ms))
    or call.emptied() is not none
}

// It changes whenever the keys account for that.
spec fn Counter.counts_every_settled_weight(self, call: Call) -> Bool {
  if (call.event is :reading(_) or call.pressed() is not none)
      and @scale.load(call.now_ms) is :settled(gross) {
    @sale.contents.gross == gross
      or call.pressed() is some(:container_weighs(_))
      or not (@is_new(call)
        or sharing.can_account_for(call.prior().contents, @keys_after(call), gross, call.wobble()))
  }
}

// The keys that say where weight goes are accepted on a settled load, if they're possible. Above a
// loss, any other is refused as an impossible weight.
spec fn Counter.accepts_possible_keys(self, call: Call) -> Bool {
  :key(key) = call.event else return true
  :settled(gross) = @scale.load(call.now_ms) else return true
  before = call.was.sale.contents
  if sharing.is_possible(before, key, gross, call.wobble()) { return call.refusal is none }

  if key is :product(_) | :container | :container_weighs(_)
      and sharing.is_above_loss(before, :settled(gross)) {
    call.refusal == :impossible_weight
  }
}

// A label has just the tare and the products that were counted.
spec fn Counter.labels_what_was_counted(self, call: Call) -> Bool {
  label = call.orders.print_label else return true
  label.tare == @sale.contents.tare
    and label.net == @sale.contents.net()
    and label.lines.map(line => line.item) == printing.food_in(@sale)
    and label.net > 0
}

// Whether the package on the scale is a blank new one, or differs in nothing but its weight.
spec fn Counter.is_only_weighed(self, was: Counter) -> Bool {
  (keys, wobble) = (sharing.keys_in(was.sale.contents), was.scale.settings.wobble_grams)
  @keeps_leaving_package(was)
    and @keeps_labels(was, none)
    and identical(
      @keyed,
      if @has_left(was) { was.keyed.after_leaving(was.sale.serial) } else { was.keyed },
    )
    and @counts_upward(was)
    and if @has_left(was) {
      is_blank(@sale)
    } else {
      identical(@sale, Sale { ..was.sale, contents: @sale.contents })
        and @sale.contents.chosen_item()?.product == was.sale.contents.chosen_item()?.product
        and @sale.contents.is_adding_containers == was.sale.contents.is_adding_containers
        and sharing.is_shared_out(was.sale.contents, keys, @sale.contents)
        and sharing.follows_first_rise(was.sale.contents, keys, @sale.contents, wobble)
        and sharing.hides_no_loss(was.sale.contents, none, @sale.contents)
        and sharing.notes_lightest_tare(was.sale.contents, none, @sale.contents)
    }
}
