// The rules under "Handing over" in README.md.

part of deli

// Handing a package over voids nothing, and the next one starts with no food in it.
spec fn Counter.hands_over_cleanly(self, call: Call) -> Bool {
  load = @scale.load(call.now_ms)
  if call.event is :reading(_) and is_handed_over(call.was.sale, load, @scale.settings) {
    call.orders.void_label is none
      and @sale.serial > call.was.sale.serial
      and @sale.contents.chosen_item() is none
      and @sale.contents.net() == 0
      and (load is :empty or load == :settled(@sale.contents.tare))
  }
}

// The package holds food, and the pan has settled empty or too light to be the package.
// Until it has a label, valid or waiting, a load that's enough for the food may be the package
// without a lid that came off under the container key.
spec fn is_handed_over(sale: Sale, load: Load, settings: Settings) -> Bool {
  contents = sale.contents
  contents.net() > 0 and match load {
    :empty => true
    :settled(gross) => sharing.is_too_light(contents, gross, settings.wobble_grams)
      and not (sale.approved is none and contents.is_adding_containers and gross >= contents.net())
    else => false
  }
}

// Whatever keys are in force, a package whose label is valid or waiting is never kept on the scale
// by a leftover, so the next customer's food can't join it.
spec fn Counter.lets_a_labelled_package_go(self, call: Call) -> Bool {
  was = call.was
  if call.event is :reading(_)
      and @scale.load(call.now_ms) is :settled(gross)
      and sharing.is_too_light(was.sale.contents, gross, @scale.settings.wobble_grams)
      and (was.sale.approved is not none
        or (was.label() is not none and was.are_labels_approved())) {
    @has_left(was) and call.orders.void_label is none
  }
}

// A package that's taken to have left keeps its label, so a mere removal must never pass for that.
// It leaves only by a handover, on an empty scale, or for another weight after a reading that
// dipped to empty since the last settled one.
spec fn Counter.leaves_only_if_lifted(self, call: Call) -> Bool {
  (was, load) = (call.was, @scale.load(call.now_ms))
  :reading(grams) = call.event else return not @has_left(was) and @lowest == was.lowest
  lowest = min(was.lowest else grams, grams)
  is_swapped = load is :settled(gross)
    and gross != was.sale.contents.gross
    and lowest <= @scale.settings.empty_grams
  (if load is :settled(_) { @lowest is none } else { @lowest == lowest })
    and if @has_left(was) {
      load is :empty or is_swapped or is_handed_over(was.sale, load, @scale.settings)
    }
}

// The test for a leftover uses the least that the containers have weighed with food in them.
spec fn Counter.notes_lightest_tare(self, call: Call) -> Bool {
  @is_new(call)
    or sharing.notes_lightest_tare(call.prior().contents, call.pressed(), @sale.contents)
}

// Once a package has left, only the printer or its number can cost it its label, until it's taken
// back.
spec fn Counter.voids_only_on_the_scale(self, call: Call) -> Bool {
  if not call.only_voids() and call.orders.void_label is some(id) { id.package == @sale.serial }
}

// No load that would be a leftover is taken for the last package to leave, and no other is refused
// as too light.
spec fn Counter.takes_back_no_leftover(self, call: Call) -> Bool {
  was = call.was
  if call.event is :key(:same_package)
      and was.kept.last() is some(lifted)
      and was.scale.load(call.now_ms) is :settled(gross) {
    if sharing.is_too_light(lifted.contents, gross, @scale.settings.wobble_grams) {
      call.refusal == :no_package and @sale.serial == was.sale.serial and identical(@kept, was.kept)
    } else {
      (call.refusal is none)
        == (was.sale.contents.net() == 0 and was.sale.came_back is not some(:by_recall))
    }
  }
}
