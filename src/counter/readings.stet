// Follows the scale's readings, and notices when a package leaves.

part of deli

fn Counter.read(edit self, reading: Reading) {
  spec call = Call { was: old self, now_ms: reading.at_ms, event: :reading(reading.grams) }

  claim @is_only_weighed(old self)
  claim @register.serials.first == old @register.serials.first
  claim @label() == (old @register).valid_label(@sale.serial)
  claim if (old self).are_labels_approved() { @are_labels_approved() }
  claim if is_handed_over(old @sale, @scale.load(reading.at_ms), @scale.settings) {
    @has_left(old self)
  }

  claim @settles_at_own_weight(call)
  claim @survives_a_bump(call)
  claim @counts_only_settled_weights(call)
  claim @counts_every_settled_weight(call)
  claim @remembers_every_loss(call)
  claim @leaves_only_if_lifted(call)

  @lowest = min(@lowest else reading.grams, reading.grams)
  @read_scale(reading)
  match @scale.load(reading.at_ms) {
    :empty => @lift_package()
    :settled(gross) => @follow_weight(gross)
    :silent | :moving | :overloaded | :below_zero => {}
  }
}

fn Counter.read_scale(edit self, reading: Reading) {
  spec now_ms = reading.at_ms

  claim @scale.settings == old @scale.settings
  claim @scale.recent == old @scale.recent + [reading] or @scale.recent == [reading]
  claim if is_steady(old @scale, reading) { @scale.recent == old @scale.recent + [reading] }
  claim if (old @scale).load(now_ms) is :moving {
    has_dipped = @lowest is some(lowest) and lowest <= @scale.settings.empty_grams
    resting.counts_as_own_weight(@sale, has_dipped, @scale, now_ms)
  }

  claim if resting.is_only_bumped(@sale, old @scale, @scale, now_ms)
      and @scale.load(now_ms) is :settled(gross) {
    @is_harmless(gross)
  }

  is_moving = @scale.load(reading.at_ms) is :moving
  @scale.read(reading, if is_moving { @weights_to_prefer(:settling) } else { [] })
  if @scale.load(reading.at_ms) is :empty { @scale.prefer(@weights_to_prefer(:reads_empty)) }
}

fn Counter.follow_weight(edit self, gross: Grams) {
  claim @is_only_weighed(old self)
  claim @register.serials.first == old @register.serials.first
  claim @notes_loss(old @sale, @has_left(old self), :settled(gross))
  claim if (old self).is_harmless(gross) and resting.has_all_approved(old @sale) {
    not @has_left(old self) and resting.holds_all_approved(old @sale, @sale, :settled(gross))
  }

  claim if (old self).are_labels_approved() { @are_labels_approved() }

  if @was_swapped(gross) or @is_leftover(gross) { @lift_package() }
  @lowest = none

  before = @sale.contents.chosen_item()
  @sale.contents.weigh(gross, @scale.settings.wobble_grams)
  if before is some(from) and @sale.contents.chosen_item() is some(to) and to.product.is_sliced {
    @slices.learn(to.product.code, from.grams, to.grams, @scale.settings.wobble_grams)
  }
}

// A package can be swapped for the next tub too quickly for the empty scale to settle. Taking that
// for a removal would void the label of a customer who has left. But a bump that comes back to the
// same weight isn't a swap, and nor is a light container that wobbles into the empty range.
fn Counter.was_swapped(self, gross: Grams) -> Bool {
  lowest = Int(@lowest else return false)
  gross != @sale.contents.gross
    and lowest <= @scale.settings.empty_grams
    and lowest < min(gross, @sale.contents.gross) - @scale.settings.wobble_grams
}

// Whether the load is something that the package left on the pan, such as a sheet or a scrap. The
// container key can explain it only until the package has a label, valid or waiting.
fn Counter.is_leftover(self, gross: Grams) -> Bool {
  @sale.contents.is_too_light(gross, @scale.settings.wobble_grams)
    and not (@sale.approved is none and @sale.contents.is_container_loss(gross))
}

// Starts the next package, and keeps the one that has left if it had a product chosen.
fn Counter.lift_package(edit self) {
  if @sale.contents.gross == 0 { return }

  @newest_serial = @next_serial()
  @keyed = proof_only(@keyed.after_leaving(@sale.serial))
  left = replace(edit @sale, Sale { serial: @newest_serial })
  if left.contents.chosen_item() is none { return }

  @kept.add(Sale { ..left, is_print_asked: false }, @register.valid_label(left.serial))

  // A label that's still in the printer may yet have to be voided.
  var spared = @kept.sales.keys()
  if @printer is :printing(id) { spared.push(id.package) }
  @register.close_before(@newest_serial, spared)
}

// A package can stay kept until its number comes round again, so the numbers in use are passed
// over. At most 51 of the 999 are.
fn Counter.next_serial(self) -> Size {
  claim keeping.is_next(result, @newest_serial, @sale, @kept)
  claim result <= @newest_serial + 52

  var serial = @newest_serial
  loop {
    invariant @newest_serial <= serial <= @newest_serial + 51
    invariant every passed in @newest_serial + 1..=serial {
      keeping.is_in_use(number_of(passed), @sale, @kept)
    }

    serial = Size.of(serial + 1) else panic("no counter weighs 2^56 packages")
    number = number_of(serial)
    if number != number_of(@sale.serial) and @kept.serial_of(number) is none { return serial }
    proof keeping.passes_few(@newest_serial, serial, @sale, @kept)
  }
}
