// Says which weight a load at rest counts as, for the claims on `Counter.handle`. Like
// sharing.stet, it's written from the rules and not from the code.

import /src/contents { grams_of }
import /src/label { Label }
import /src/sale { Sale }
import /src/scale { Load, Scale, allows, has_settled, lasted_ms, rests_near }
import ./printing
import ./sharing { KeysInForce }

// The package's old weight, its approved weight and its weight without the chosen product. The
// food isn't changing under the container key, so only the first counts there.
pub spec fn own_weights(sale: Sale) -> [Int] {
  contents = sale.contents
  old_weight = Int(contents.gross)
  if contents.is_adding_containers { return [old_weight] }

  [old_weight, approved_weight(sale), old_weight - (contents.chosen_item()?.grams else 0)]
}

// This is the old weight if nothing is approved.
spec fn approved_weight(sale: Sale) -> Int {
  items = sale.approved else return sale.contents.gross
  sale.contents.tare + items.sum(item => item.grams)
}

// A load that was moving takes longer than the settling time only while it rests near one of the
// package's own weights. If it settles near one, it counts as one, whatever readings led up to it.
// After a dip to empty, only the old weight is sure to be the same package's.
pub spec fn counts_as_own_weight(sale: Sale, has_dipped: Bool, scale: Scale, now_ms: u64) -> Bool {
  (readings, settings) = (scale.recent, scale.settings)
  match scale.load(now_ms) {
    :moving => lasted_ms(readings) < settings.settle_ms
      or any weight in own_weights(sale) { rests_near(readings, weight, settings) }
    :settled(gross) => sale.contents.gross == 0
      or own_weights(sale).has(gross)
      or every weight in own_weights(sale) {
        not rests_near(readings, weight, settings)
          or not settings.empty_grams < weight <= settings.capacity_grams
          or (has_dipped and weight != sale.contents.gross)
      }
    else => true
  }
}

// The load was moving, and has just settled within the wobble of the package's old weight. The
// package held all that was approved.
pub spec fn is_only_bumped(sale: Sale, before: Scale, after: Scale, now_ms: u64) -> Bool {
  old_weight = sale.contents.gross
  before.load(now_ms) is :moving
    and after.load(now_ms) is :settled(_)
    and after.settings.empty_grams < old_weight
    and has_settled(after.recent, old_weight, now_ms, after.settings)
    and has_all_approved(sale)
}

pub spec fn has_all_approved(sale: Sale) -> Bool {
  sale.approved is some(items)
    and (every item in items { item.grams > 0 })
    and not printing.may_lack(sale, items, :moving)
}

pub spec fn holds_all_approved(before: Sale, after: Sale, load: Load) -> Bool {
  before.approved is some(items) and not printing.may_lack(after, items, load)
}

// The label, if there is one, charges for nothing that isn't approved now.
pub spec fn is_within_approved(valid: read Label?, sale: Sale) -> Bool {
  label = valid else return true
  sale.approved is some(items) and every line in label.lines {
    any item in items {
      item.product == line.item.product and item.grams >= line.item.grams
    }
  }
}

// A package that comes back counts as its old weight if the readings allow that, and otherwise as a
// lighter one of its own if they allow one. `keys` includes those that were pressed meanwhile.
pub spec fn comes_back_at_own_weight(
  back: Sale,
  keys: KeysInForce,
  before: Scale,
  after: Scale,
  now_ms: u64,
) -> Bool {
  contents = back.contents
  if allows(before, contents.gross, now_ms) {
    return after.load(now_ms) == :settled(contents.gross)
  }

  without = contents.gross
    - if keys.product is some(code) { grams_of(contents.items, code) } else { 0 }
  lighter = if keys.is_container_on { [] } else { [approved_weight(back), without] }
  prefers_lighter(lighter, contents.gross, before, after, now_ms)
}

// The load now counts as one of these weights that's below the old one, if the readings allow any.
spec fn prefers_lighter(
  weights: [Int],
  old_weight: Int,
  before: Scale,
  after: Scale,
  now_ms: u64,
) -> Bool {
  if any weight in weights { weight < old_weight and allows(before, weight, now_ms) } {
    after.load(now_ms) is :settled(gross) and gross < old_weight and weights.has(gross)
  } else {
    after.load(now_ms) == before.load(now_ms)
  }
}
