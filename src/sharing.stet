// Says where each change of weight has to go, for the claims on `Counter.handle`. It's written from
// NOTES.md, and only reads a package's contents, so that a slip in the code isn't also a slip here.
// Below, `key` is none for a refused key and for any other event.

import ./contents { Contents, grams_of }
import ./events { Key }

// The code of the product that was keyed last, and whether the container key has come since.
pub spec data KeysInForce { product: u64?, is_container_on: Bool }

pub spec fn keys_in(contents: Contents) -> KeysInForce {
  KeysInForce {
    product: contents.chosen_item()?.product.code,
    is_container_on: contents.is_adding_containers,
  }
}

// `before` is the package that the key goes on with, and `on_scale` is the one that was on the
// scale. They differ for the same-package key, where the keys in `on_scale` are the later ones.
pub spec fn keys_after(before: Contents, on_scale: Contents, key: Key?) -> KeysInForce {
  keys = keys_in(before)
  match key {
    some(:product(product)) => KeysInForce { product: product.code, is_container_on: false }
    some(:container) => KeysInForce { ..keys, is_container_on: true }
    some(:container_weighs(_)) => KeysInForce { ..keys, is_container_on: false }
    some(:same_package) if on_scale.chosen_item() is not none => keys_in(on_scale)
    some(:same_package) if on_scale.is_adding_containers => KeysInForce {
      ..keys,
      is_container_on: true,
    }
    else => keys
  }
}

// The print key ends the container key too, at the moment that it approves a weight.
pub spec fn follows_keys(keys: KeysInForce, is_approved: Bool, after: Contents) -> Bool {
  after.chosen_item()?.product.code == keys.product
    and after.is_adding_containers == (keys.is_container_on and not is_approved)
}

// Whether this is a key that says where weight goes, and says something that could be true.
pub spec fn is_possible(before: Contents, key: Key) -> Bool {
  match key {
    :product(_) | :container => true
    :container_weighs(tare) =>
      before.chosen_item() is some(item) and 0 <= tare <= before.tare + item.grams
    else => false
  }
}

// The product that a change to this weight belongs to, or none if it belongs to the containers.
spec fn owner(before: Contents, keys: KeysInForce, gross: Int) -> u64? {
  is_first_load = before.gross == 0
  is_loss_without_food = gross < before.gross and before.gross == before.tare
  if keys.is_container_on or is_first_load or is_loss_without_food { return none }
  keys.product
}

// The whole change went to its owner, and nothing else changed its weight.
pub spec fn is_shared_out(before: Contents, keys: KeysInForce, after: Contents) -> Bool {
  change = after.gross - before.gross
  changed = owner(before, keys, after.gross)
  after.tare == before.tare + (if changed is none { change } else { 0 }) and every code: u64 {
    grams_of(after.items, code)
      == grams_of(before.items, code) + (if changed == code { change } else { 0 })
  }
}

// Whether the owner of a change to this weight has enough to lose.
pub spec fn can_account_for(before: Contents, keys: KeysInForce, gross: Int) -> Bool {
  held = if owner(before, keys, gross) is some(code) {
    grams_of(before.items, code)
  } else {
    before.tare
  }

  before.gross - gross <= held
}

pub spec fn changes_only_chosen(before: Contents, after: Contents) -> Bool {
  every code: u64 {
    keys_in(before).product == code or grams_of(after.items, code) == grams_of(before.items, code)
  }
}
