// Says where each change of weight has to go, for the claims on `Counter.handle`. It's written from
// the rules in README.md and NOTES.md, and only reads a package's contents, so that a slip in the
// code isn't also a slip here. Below, `key` is none for a refused key and for any other event.

import /src/contents { Contents, grams_of }
import /src/events { Key }
import /src/scale { Load }

// The code of the product that was keyed last, and whether the container key has come since. If
// weight has been added since its latest press, `tare_before_rise` is the tare before the first.
pub spec data KeysInForce { product: u64?, is_container_on: Bool, tare_before_rise: Int? = none }

pub spec fn keys_in(contents: Contents) -> KeysInForce {
  KeysInForce {
    product: contents.chosen_item()?.product.code,
    is_container_on: contents.is_adding_containers,
    tare_before_rise: contents.tare_before_rise,
  }
}

// `before` is the package that the key goes on with, and `on_scale` is the one that was on the
// scale. They differ for one that comes back, where the keys in `on_scale` are the later ones.
pub spec fn keys_after(before: Contents, on_scale: Contents, key: Key?, load: Load) -> KeysInForce {
  keys = keys_in(before)
  match key {
    some(:product(product)) => KeysInForce { product: product.code, is_container_on: false }
    some(:container) => KeysInForce { product: keys.product, is_container_on: true }
    some(:container_weighs(_)) => KeysInForce { product: keys.product, is_container_on: false }
    some(:same_package | :recall(_)) =>
      keys_on_return(before, on_scale, load is :settled(gross) and gross > before.gross)
    else => keys
  }
}

// `is_heavier` says that the package has come back above its old weight.
pub spec fn keys_on_return(back: Contents, on_scale: Contents, is_heavier: Bool) -> KeysInForce {
  keys = keys_in(back)
  if is_heavier and left_above_loss(back) {
    keys
  } else if on_scale.chosen_item() is not none {
    KeysInForce { ..keys_in(on_scale), tare_before_rise: none }
  } else if on_scale.is_adding_containers {
    KeysInForce { product: keys.product, is_container_on: true }
  } else {
    keys
  }
}

// The print key ends the container key too, at the moment that it approves a weight.
pub spec fn follows_keys(keys: KeysInForce, is_approved: Bool, after: Contents) -> Bool {
  after.chosen_item()?.product.code == keys.product
    and after.is_adding_containers == (keys.is_container_on and not is_approved)
}

// Only the first rise under the container key counts, and only in a package with food. The
// containers then fall no further than the wobble below what they weighed before it.
pub spec fn follows_first_rise(
  before: Contents,
  keys: KeysInForce,
  after: Contents,
  wobble: Int,
) -> Bool {
  is_rise = before.gross > before.tare and after.gross > before.gross and before.loss is none
  noted = keys.tare_before_rise else if is_rise { Int(before.tare) } else { none }
  after.tare_before_rise == (if after.is_adding_containers { noted } else { none })
    and if keys.tare_before_rise is some(tare) and after.tare < before.tare {
      after.tare >= tare - wobble
    }
}

// A loss is unexplained, and the load has settled above the package's old weight.
pub spec fn is_above_loss(before: Contents, load: Load) -> Bool {
  before.loss is not none and load is :settled(gross) and gross > before.gross
}

spec fn left_above_loss(lifted: Contents) -> Bool {
  lifted.loss is some(loss) and loss.latest > lifted.gross
}

// Whether this key has to say where a loss came from, and what it names.
pub spec fn explains_loss(before: Contents, key: Key?, load: Load) -> Bool {
  is_above_loss(before, load) and key is some(:product(_) | :container)
}

pub spec fn named_by(key: Key?) -> u64? {
  if key is some(:product(product)) { product.code } else { none }
}

// The loss that the prompt gives at this weight.
spec fn loss_at(before: Contents, gross: Int) -> Int? {
  loss = try before.loss
  before.gross - if gross > before.gross { loss.lowest } else { gross }
}

// Whether the package holds this product, and has a loss that's within the wobble of all of it.
pub spec fn is_all_lost(before: Contents, code: u64, gross: Int, wobble: Int) -> Bool {
  held = grams_of(before.items, code)
  held > 0 and loss_at(before, gross) is some(lost) and lost > 0 and (lost - held).abs() <= wobble
}

// The weight that a loss took the package down to, once a key has named what it came from. A loss
// that's within the wobble of all of a product is all of it.
pub spec fn gross_after_loss(before: Contents, named: u64?, gross: Int, wobble: Int) -> Int {
  if named is some(code) and is_all_lost(before, code, gross, wobble) {
    before.gross - grams_of(before.items, code)
  } else {
    before.gross - (loss_at(before, gross) else before.gross - gross)
  }
}

// The fall to `fallen` came from this product alone, and anything above that is container.
pub spec fn is_taken_from(before: Contents, code: u64, fallen: Int, after: Contents) -> Bool {
  after.tare == before.tare + after.gross - fallen
    and after.loss is none
    and after.lightest_tare == before.lightest_tare
    and every other: u64 {
      grams_of(after.items, other)
        == grams_of(before.items, other) - (if other == code { before.gross - fallen } else { 0 })
    }
}

// Whether this is a key that says where weight goes, and says something that could be true.
pub spec fn is_possible(before: Contents, key: Key, gross: Int, wobble: Int) -> Bool {
  is_above = before.loss is not none and gross > before.gross
  match key {
    :product(_) | :container =>
      not is_above or can_explain_loss(before, named_by(key), gross, wobble)
    :container_weighs(tare) =>
      not is_above and before.chosen_item() is some(item) and 0 <= tare <= before.tare + item.grams
    else => false
  }
}

// The product that a change to this weight belongs to, or none if it belongs to the containers.
spec fn owner(before: Contents, keys: KeysInForce, gross: Int) -> u64? {
  is_first_load = before.gross == 0
  is_loss_without_food = gross < before.gross and before.gross == before.tare
  if keys.is_container_on or is_first_load or is_loss_without_food { return none }
  keys.product
}

// The whole change went to its owner, and nothing else changed its weight.
pub spec fn is_shared_out(before: Contents, keys: KeysInForce, after: Contents) -> Bool {
  change = after.gross - before.gross
  changed = owner(before, keys, after.gross)
  after.tare == before.tare + (if changed is none { change } else { 0 }) and every code: u64 {
    grams_of(after.items, code)
      == grams_of(before.items, code) + (if changed == code { change } else { 0 })
  }
}

// What a product weighs, or the containers for none.
spec fn weight_of(contents: Contents, part: u64?) -> Int {
  if part is some(code) { grams_of(contents.items, code) } else { contents.tare }
}

// Whether the owner of a change to this weight has enough to lose, and no loss would be hidden.
// After a rise, the containers may fall back only to what they weighed before it, less the wobble.
pub spec fn can_account_for(before: Contents, keys: KeysInForce, gross: Int, wobble: Int) -> Bool {
  fall = before.gross - gross
  fall <= weight_of(before, owner(before, keys, gross))
    and (if fall > 0 and keys.tare_before_rise is some(tare) {
      before.tare - fall >= tare - wobble
    })
    and (before.loss is none or gross <= before.gross)
}

pub spec fn hides_no_loss(before: Contents, key: Key?, after: Contents) -> Bool {
  before.loss is none or after.gross <= before.gross or key is some(:product(_) | :container)
}

// A loss lasts until a settled weight is accounted for, and reaches down to the lowest since.
pub spec fn notes_loss(before: Contents, gross: Int, after: Contents) -> Bool {
  if after.gross == gross { return after.loss is none }

  after.loss is some(loss)
    and loss.latest == gross
    and loss.lowest == if before.loss is some(was) { min(was.lowest, gross) } else { gross }
}

// The containers count toward their lightest weight only while the package holds food. It may do
// so for just a moment, between `container_weighs` and a loss that the key explains.
pub spec fn notes_lightest_tare(before: Contents, key: Key?, after: Contents) -> Bool {
  is_noted = after.lightest_tare == min(before.lightest_tare, after.tare)
  if after.gross > after.tare { return is_noted }
  after.lightest_tare == before.lightest_tare or (key is some(:container_weighs(_)) and is_noted)
}

// The package holds food, and the load is clearly lighter than its containers, and than its food
// with the lightest containers that it has had.
pub spec fn is_too_light(contents: Contents, gross: Int, wobble: Int) -> Bool {
  food = contents.gross - contents.tare
  food > 0 and gross + wobble < contents.tare and gross + wobble < food + contents.lightest_tare
}

// What a part weighs once the rise since the lowest weight has gone to what was in force, and the
// loss has been taken from `named`.
spec fn explained_weight(
  before: Contents,
  named: u64?,
  gross: Int,
  part: u64?,
  wobble: Int,
) -> Int {
  lowest = gross_after_loss(before, named, gross, wobble)
  in_force = if before.is_adding_containers { none } else { keys_in(before).product }
  weight_of(before, part)
    + (if part == in_force { gross - lowest } else { 0 })
    - (if part == named { before.gross - lowest } else { 0 })
}

pub spec fn can_explain_loss(before: Contents, named: u64?, gross: Int, wobble: Int) -> Bool {
  explained_weight(before, named, gross, named, wobble) >= 0
}

pub spec fn is_loss_explained(before: Contents, named: u64?, after: Contents, wobble: Int) -> Bool {
  after.tare == explained_weight(before, named, after.gross, none, wobble) and every code: u64 {
    grams_of(after.items, code) == explained_weight(before, named, after.gross, code, wobble)
  }
}

// The product that this key says has all gone, if nothing has been added since.
pub spec fn emptied_by(before: Contents, key: Key?, load: Load, wobble: Int) -> u64? {
  :settled(gross) = load else return none
  code = try named_by(key)
  if gross <= before.gross and is_all_lost(before, code, gross, wobble) { code } else { none }
}

// Just that product has gone. If the load doesn't count as the weight without it, the difference is
// container, except that it's still a loss if it could have come from other food.
pub spec fn is_emptied(before: Contents, code: u64, load: Load, after: Contents) -> Bool {
  :settled(gross) = load else return false
  without = before.gross - grams_of(before.items, code)
  is_short = gross < without and without > before.tare
  after.gross == (if is_short { without } else { gross })
    and after.tare == before.tare + after.gross - without
    and after.loss?.lowest == (if is_short { gross } else { none })
    and every other: u64 {
      grams_of(after.items, other) == if other == code { 0 } else { grams_of(before.items, other) }
    }
}

pub spec fn changes_only_chosen(before: Contents, after: Contents) -> Bool {
  every code: u64 {
    keys_in(before).product == code or grams_of(after.items, code) == grams_of(before.items, code)
  }
}

pub spec fn weighs_the_same(before: Contents, after: Contents) -> Bool {
  after.gross == before.gross
    and after.tare == before.tare
    and after.lightest_tare == before.lightest_tare
    and after.loss == before.loss
    and every code: u64 { grams_of(after.items, code) == grams_of(before.items, code) }
}
