// Says why a key can't be carried out. No key is refused anywhere else, and nothing here changes
// the counter.

part of deli

fn Counter.refusal(self, key: Key, load: Load) -> Refusal? {
  has_product = @sale.contents.chosen_item() is not none
  match key {
    :product(product) => @choice_refusal(product.code, load)
    :container => @choice_refusal(none, load)
    :container_weighs(tare) => @tare_refusal(tare, load)
    :target(_) | :print if not has_product => :no_product
    :target(grams) => if Grams.of(grams) is none { :impossible_weight } else { none }
    :print => none
    :void_label => if @sale.approved is none and not @sale.is_print_asked {
      :no_label
    } else {
      none
    }
    :same_package => @same_package_refusal(load)
    :recall(recall) => @recall_refusal(recall, load)
    :cancel => if load is :settled(_) | :empty { none } else { :not_settled }
    :void_package(number) => @void_refusal(number)
  }
}

// This is for the key of the product with this code, or the container key for none.
fn Counter.choice_refusal(self, named: u64?, load: Load) -> Refusal? {
  contents = @sale.contents

  // Nobody could say which side of the key a moving weight belongs to.
  :settled(gross) = load else return if contents.gross > 0 { :not_settled } else { none }
  if not contents.would_hide_loss(gross) { return none }
  if contents.can_explain_loss(named, gross, @scale.settings.wobble_grams) { return none }
  :impossible_weight
}

fn Counter.tare_refusal(self, tare: Int, load: Load) -> Refusal? {
  :settled(gross) = load else return :not_settled
  if @sale.contents.would_hide_loss(gross) { return :impossible_weight }
  if @sale.contents.chosen_item() is none { return :no_product }
  if @sale.contents.could_have_tare(tare) { none } else { :impossible_weight }
}

fn Counter.same_package_refusal(self, load: Load) -> Refusal? {
  :settled(gross) = load else return :not_settled

  // Taking a leftover for the lifted package would void the label of a customer who has gone.
  lifted = @kept.last()
  if lifted is some(sale) and sale.contents.is_too_light(gross, @scale.settings.wobble_grams) {
    return :no_package
  }

  if @sale.contents.net() > 0 or @sale.came_back is some(:by_recall) { return :sale_under_way }
  if lifted is none { :no_package } else { none }
}

fn Counter.recall_refusal(self, recall: Recall, load: Load) -> Refusal? {
  :settled(gross) = load else return :not_settled
  sale = @kept.with_number(recall.number) else return :no_package
  if sale.contents.is_too_light(gross, @scale.settings.wobble_grams) { return :no_package }

  // Even emptied, a package that came back would be lost, and its prices taken for keys.
  if @sale.contents.net() > 0 or @sale.came_back is not none { return :sale_under_way }
  if recall.is_confirmed or @scale.could_weigh(sale.contents.gross) { return none }
  :not_old_weight(sale.contents.gross)
}

fn Counter.void_refusal(self, number: Int) -> Refusal? {
  sale = @kept.with_number(number) else return :no_package
  if sale.approved is none { :no_label } else { none }
}
