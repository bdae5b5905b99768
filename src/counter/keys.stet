// Carries out the assistant's keys.

part of deli

// Carries out a key, or returns why it's refused, and then changes nothing.
fn Counter.press(edit self, key: Key, now_ms: u64) -> Refusal? {
  spec call = Call { was: old self, now_ms, event: :key(key), refusal: result }

  claim if call.pressed() is none { identical(self, old self) }
  claim if call.pressed() is not none { @keeps_packages(call) }
  claim if (old self).are_labels_approved() { @are_kept_labels_approved() }

  // A key only asks for a label or withdraws one. `review_label` does the rest.
  claim if result is none and key is not :cancel | :void_package(_) {
    @sale.approved == (if key is :void_label { none } else { call.prior().approved })
      and @sale.is_print_asked
        == (key is :print or (call.prior().is_print_asked and key is not :void_label))
  }

  claim @recounts_load_only_for_a_reason(call)
  claim @keeps_keys_in_force(call, false)
  claim @shares_out_every_change(call)
  claim @counts_only_settled_weights(call)
  claim @counts_every_settled_weight(call)
  claim @accepts_possible_keys(call)
  claim @hides_no_loss(call)
  claim @remembers_every_loss(call)
  claim @takes_out_a_lost_product(call)
  claim @follows_product_keys(call)
  claim @notes_lightest_tare(call)
  claim @takes_back_no_leftover(call)
  claim @refuses_for_just_the_reasons(call)
  claim @remembers_coming_back(call)
  claim @comes_back_at_own_weight(call)
  claim @comes_back_unchanged(call)

  load = @scale.load(now_ms)
  if @refusal(key, load) is some(refusal) { return refusal }

  match key {
    :product(product) => {
      @explain_loss(product.code, now_ms)
      @choose(product)
    }
    :container => {
      @explain_loss(none, now_ms)
      @sale.contents.set_adding_containers(true)
    }
    :container_weighs(tare) => @sale.contents.set_tare(tare)
    :target(grams) => @sale.set_target(Grams(grams))
    :print => @sale.is_print_asked = true
    :void_label => (@sale.approved, @sale.is_print_asked) = (none, false)
    :same_package => @bring_back(@kept.last_left else never, :as_same_package, now_ms)
    :recall(recall) => @bring_back(@kept.serial_of(recall.number) else never, :by_recall, now_ms)
    :cancel => @cancel(load)
    :void_package(_) => return none  // It's for another package, which `void_kept` deals with.
  }

  // The keys that are now in force may account for a weight that the earlier ones couldn't.
  if @scale.load(now_ms) is :settled(gross) {
    @sale.contents.weigh(gross, @scale.settings.wobble_grams)
  }

  none
}

// Takes the package's loss, if it has one, from the product with this code, or from the containers
// for none.
fn Counter.explain_loss(edit self, named: u64?, now_ms: u64) {
  proved require @choice_refusal(named, @scale.load(now_ms)) is none

  if @sale.contents.loss is none { return }

  :settled(gross) = @scale.load(now_ms) else return
  @scale.prefer(@weights_to_prefer(:loss_explained(named, gross)))
  :settled(counted) = @scale.load(now_ms) else never
  @sale.contents.explain_loss(named, counted, @scale.settings.wobble_grams)
}

fn Counter.choose(edit self, product: Product) {
  @sale.contents.choose(product)
  @keyed =
    proof_only(Keyed { ..@keyed, on_scale: @keyed.on_scale.with_entry(product.code, product) })
}

// Makes a kept package the one on the scale.
fn Counter.bring_back(edit self, serial: Int, how: CameBack, now_ms: u64) {
  proved require @kept.sales.has(serial) and (how is :by_recall or serial == @kept.last_left)
  proved require @sale.came_back is none  // The sale on the scale has to hold nothing but keys.
  proved require @scale.load(now_ms) is :settled(_)
  claim if (old @kept).sales.get(serial) is some(back) {
    keys = sharing.keys_after(back.contents, old @sale.contents, :same_package, @scale.load(now_ms))
    keeping.is_removed(old @kept, serial, @kept)
      and identical(@keyed, (old @keyed).after_return(serial))
      and @sale.serial == serial
      and @sale.came_back == how
      and @sale.approved == back.approved
      and @sale.is_print_asked == back.is_print_asked
      and sharing.keys_in(@sale.contents) == keys
      and sharing.weighs_the_same(back.contents, @sale.contents)
      and (@sale.contents.items == back.contents.items or not old @sale.contents.items.is_empty())
      and (back.is_weighed(@scale.load(now_ms)) or not back.is_weighed((old @scale).load(now_ms)))
      and resting.comes_back_at_own_weight(back, keys, old @scale, @scale, now_ms)
  } by {
    // The code and the rule find the chosen product's weight in different ways.
    prove if @sale.contents.chosen_item() is some(item) {
      item.grams == grams_of(@sale.contents.items, item.product.code)
    }

    // The old weight is tried first, and a load above it can't be near a lighter one without being
    // near that too. So it's known beforehand whether the load will count as heavier.
    left_at = @sale.contents.gross
    prove if allows(old @scale, left_at, now_ms) { @scale.load(now_ms) == :settled(left_at) }
    prove (@scale.load(now_ms) is :settled(gross) and gross > left_at)
      == ((old @scale).load(now_ms) is :settled(reads)
        and reads > left_at
        and not allows(old @scale, left_at, now_ms))
  }

  sale = @kept.sales.get(serial) else never
  meanwhile = replace(edit @sale, Sale { ..sale, came_back: how })
  @kept.forget(serial)
  @keyed = proof_only(@keyed.after_return(serial))

  // The package's own weights depend on the keys that were pressed while it was away.
  @sale.repeat_keys(meanwhile, is_back_heavier(@scale, now_ms, @sale.contents.gross))
  @scale.prefer(@weights_to_prefer(:came_back))
}

fn Counter.cancel(edit self, load: Load) {
  has_keys = @sale.contents.chosen_item() is not none or @sale.contents.is_adding_containers
  if load is :empty and not has_keys and @kept.last()?.serial is some(last) {
    // A package with a valid label is kept, so that it can come back without getting a second one.
    if @register.valid_label(last) is some(label) {
      @kept.stop_waiting(last, label)
    } else {
      @kept.forget(last)
    }
  }

  @sale = Sale { serial: @sale.serial }
  @keyed = proof_only(Keyed { left: @keyed.left })
}
