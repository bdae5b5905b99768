// Decides which weight a load counts as.
//
// A load at rest can read a gram or two off, which would be enough to void a label, add a product
// to it or change its price. So a load that's within the wobble of one of a package's own weights
// counts as exactly that weight.

part of deli

// When a load is compared with a package's own weights.
type Occasion =
  // The load is moving, and may settle at this reading.
  | settling
  // The load has settled at a weight that counts as an empty scale.
  | reads_empty
  // A kept package has been brought back, and has the keys that were pressed while it was away.
  | came_back
  // The key of the product with this code, or of the containers for none, explains a loss at this
  // weight.
  | loss_explained(u64?, Grams)

// Returns the weights that the load may count as. The scale gives it the first that its readings
// allow, and otherwise weighs it as it reads.
inline fn Counter.weights_to_prefer(self, occasion: Occasion) -> List<Grams> {
  claim if occasion is :came_back {
    (own, old_weight) = (resting.own_weights(@sale), @sale.contents.gross)
    if @scale.can_count_as(old_weight) {
      result == [old_weight]
    } else {
      (every weight in result { weight < old_weight and own.has(weight) }) and every weight in own {
        weight >= old_weight or any listed in result { listed == weight }
      }
    }
  }

  contents = @sale.contents
  match occasion {
    // After a swap the load is the next customer's, and mustn't be pulled toward this one's
    // weights.
    :settling => own_weights(@sale).filter(weight => not @was_swapped(weight))

    // A very light tub can read as an empty scale when it comes back, and then couldn't be taken
    // back. Asking the scale here saves making a list for every reading while it's idle.
    :reads_empty
      if contents.gross == 0
        and @kept.last()?.contents.gross is some(lifted)
        and @scale.can_count_as(lifted) => [lifted]
    :reads_empty => []

    // Until the key, the load could have been the next customer's, so it was weighed as it read.
    :came_back if @scale.can_count_as(contents.gross) => [contents.gross]
    :came_back => own_weights(@sale).filter(weight => weight < contents.gross)

    // Below the old weight, the load is what the loss has left.
    :loss_explained(named, gross) if gross < contents.gross => {
      [contents.gross_after_loss(named, gross, @scale.settings.wobble_grams)]
    }
    :loss_explained(_, _) => []
  }
}

// Whether a package that has come back will count as more than its old weight.
fn is_back_heavier(scale: Scale, now_ms: u64, old_weight: Grams) -> Bool {
  scale.load(now_ms) is :settled(gross)
    and gross > old_weight
    and not scale.can_count_as(old_weight)
}

// Returns the package's approved weight, its weight without the chosen product and its old weight.
// One that would take away approved food goes after the old weight, so that a bump can't cost the
// package its label.
fn own_weights(sale: Sale) -> List<Grams> {
  claim every weight in result { resting.own_weights(sale).has(weight) }
  claim every weight in resting.own_weights(sale) {
    weight > max_grams or any own in result { own == weight }
  }

  claim any at, old_weight in result {
    old_weight == sale.contents.gross and every earlier in 0..at {
      spares_approved(sale, result[earlier]) and not sale.contents.is_adding_containers
    }
  }

  contents = sale.contents
  if contents.is_adding_containers { return [contents.gross] }  // The food isn't changing.

  approved = if sale.approved is some(items) { gross_of(items, contents.tare) } else { none }
  others = [approved, contents.gross_without_chosen()]

  var weights = List<Grams>()
  for other in others {
    if other is some(weight) and spares_approved(sale, weight) { weights.push(weight) }
  }

  weights.push(contents.gross)
  for other in others {
    if other is some(weight) and not spares_approved(sale, weight) { weights.push(weight) }
  }

  weights
}

// Whether the chosen product could give a fall to this weight, and lose none that's approved.
fn spares_approved(sale: Sale, gross: Grams) -> Bool {
  chosen = sale.contents.chosen_item() else return false
  left = chosen.grams - (sale.contents.gross - gross)
  if not 0 <= left <= chosen.grams { return false }

  approved = sale.approved else return true
  approved.all(item => item.product.code != chosen.product.code or item.grams <= left)
}

// Returns none if containers that were added since would make that too heavy for any scale.
fn gross_of(items: [Item], tare: Grams) -> Grams? {
  spec total = tare + items.sum(item => item.grams)
  claim if result is some(gross) { gross == total } else { total > max_grams }

  var gross = tare
  for item in items { gross = try Grams.of(gross + item.grams) }
  gross
}
