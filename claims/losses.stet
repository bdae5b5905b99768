// The rules under "Losses" in README.md. `shares_out_every_change` says where the weight goes once
// a key explains one.

part of deli

// Going above the old weight never makes up a loss, unless a key explains it.
spec fn Counter.hides_no_loss(self, call: Call) -> Bool {
  @is_new(call) or sharing.hides_no_loss(call.prior().contents, call.pressed(), @sale.contents)
}

// A settled weight that isn't followed is a loss, which is remembered.
spec fn Counter.remembers_every_loss(self, call: Call) -> Bool {
  if call.event is :reading(_) or call.pressed() is not none {
    call.emptied() is not none or @notes_loss(call.prior(), @is_new(call), @scale.load(call.now_ms))
  } else {
    @sale.contents.loss == call.prior().contents.loss
  }
}

spec fn Counter.notes_loss(self, prior: Sale, is_new: Bool, load: Load) -> Bool {
  if is_new { return @sale.contents.loss is none }
  if load is :settled(gross) {
    sharing.notes_loss(prior.contents, gross, @sale.contents)
  } else {
    @sale.contents.loss == prior.contents.loss
  }
}

// The prompt gives its size.
spec fn Counter.prompts_for_every_loss(self, call: Call, prompt: Prompt) -> Bool {
  (contents, load) = (@sale.contents, @scale.load(call.now_ms))
  if load is :settled(gross) and gross < contents.gross {
    prompt is :too_much_removed(grams) and grams == contents.gross - gross
  } else if load is :settled(_) and contents.loss is some(loss) {
    prompt is :too_much_removed(grams) and grams == contents.gross - loss.lowest
  } else {
    prompt is not :too_much_removed(_)
  }
}

// A product key for a loss that's within the wobble of all of that product is accepted, and leaves
// none of it, unless more of it has been added since.
spec fn Counter.takes_out_a_lost_product(self, call: Call) -> Bool {
  before = call.prior().contents
  if call.event is :key(:product(product))
      and call.was.scale.load(call.now_ms) is :settled(gross)
      and sharing.is_all_lost(before, product.code, gross, call.wobble()) {
    call.refusal is none
      and (grams_of(@sale.contents.items, product.code) == 0
        or (gross > before.gross and sharing.keys_in(before).product == product.code))
  }
}
