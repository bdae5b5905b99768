// Says where each change of weight has to go, for the claims on `Counter.handle`. It's written from
// NOTES.md, and only reads a package's contents, so that a slip in the code isn't also a slip here.
// Below, `key` is none for a refused key and for any other event.

import ./contents { Contents, grams_of }
import ./events { Key }

spec fn chosen_after(before: Contents, key: Key?) -> u64? {
  if key is some(:product(product)) { product.code } else { before.chosen_item()?.product.code }
}

spec fn is_container_key_on_after(before: Contents, key: Key?) -> Bool {
  match key {
    some(:container) => true
    some(:product(_)) | some(:container_weighs(_)) => false
    else => before.is_adding_containers
  }
}

// The print key ends the container key too, at the moment that it approves a weight.
pub spec fn follows_keys(before: Contents, key: Key?, is_approved: Bool, after: Contents) -> Bool {
  after.chosen_item()?.product.code == chosen_after(before, key)
    and after.is_adding_containers == (is_container_key_on_after(before, key) and not is_approved)
}

// Whether this is a key that says where weight goes, and says something that could be true.
pub spec fn is_possible(before: Contents, key: Key) -> Bool {
  match key {
    :product(_) | :container => true
    :container_weighs(tare) =>
      before.chosen_item() is some(item) and 0 <= tare <= before.tare + item.grams
    else => false
  }
}

// The product that a change to this weight belongs to, or none if it belongs to the containers.
spec fn owner(before: Contents, key: Key?, gross: Int) -> u64? {
  is_first_load = before.gross == 0
  is_loss_without_food = gross < before.gross and before.gross == before.tare
  if is_container_key_on_after(before, key) or is_first_load or is_loss_without_food { return none }
  chosen_after(before, key)
}

// The whole change went to its owner, and nothing else changed its weight.
pub spec fn is_shared_out(before: Contents, key: Key?, after: Contents) -> Bool {
  change = after.gross - before.gross
  changed = owner(before, key, after.gross)
  after.tare == before.tare + (if changed is none { change } else { 0 }) and every code: u64 {
    grams_of(after.items, code)
      == grams_of(before.items, code) + (if changed == code { change } else { 0 })
  }
}

// Whether the owner of a change to this weight has enough to lose.
pub spec fn can_account_for(before: Contents, key: Key?, gross: Int) -> Bool {
  held = if owner(before, key, gross) is some(code) {
    grams_of(before.items, code)
  } else {
    before.tare
  }

  before.gross - gross <= held
}

pub spec fn changes_only_chosen(before: Contents, after: Contents) -> Bool {
  every code: u64 {
    chosen_after(before, none) == code
      or grams_of(after.items, code) == grams_of(before.items, code)
  }
}
