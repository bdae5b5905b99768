// One package, and what the assistant has asked to have printed for it.

must only panic explicitly

import /claims/terms/sharing
import ./contents { Contents, Item }
import ./label { Label }
import ./scale { Grams, Load }

pub type CameBack = as_same_package | by_recall

pub data Sale {
  // Its serial, which no other package ever has.
  serial: Size,
  contents: Contents = Contents.new(),
  // How much of each product the customer asked for, by its code.
  targets: Map<u64, Grams> = Map(),
  // The print key was pressed, and the weight hasn't settled since.
  is_print_asked: Bool = false,
  // What the package held when it settled after the print key. Nothing else is ever printed, so a
  // lid or a hand that comes later isn't charged for.
  approved: List<Item>? = none,
  // How the package was last brought back, unless it has been canceled since.
  came_back: CameBack? = none,
}

// Whether the load has settled, and the contents account for all of it.
pub fn Sale.is_weighed(self, load: Load) -> Bool { load == :settled(@contents.gross) }

// Sets how much of the chosen product is wanted.
pub fn Sale.set_target(edit self, grams: Grams) {
  proved require @contents.chosen_item() is not none

  item = @contents.chosen_item() else never
  @targets[item.product.code] = grams
}

// Gives a package that has come back the keys that were pressed while it was away, since they say
// what was added or removed there, and may correct a price. `is_heavier` says that the load is
// above its old weight.
pub fn Sale.repeat_keys(edit self, meanwhile: Sale, is_heavier: Bool) {
  claim sharing.weighs_the_same(old @contents, @contents)
  claim @contents.items == old @contents.items or not meanwhile.contents.items.is_empty()
  claim sharing.keys_in(@contents)
    == sharing.keys_on_return(old @contents, meanwhile.contents, is_heavier)

  claim every item in @contents.items {
    (any later in meanwhile.contents.items { later.product == item.product })
      or ((any was in old @contents.items { was.product == item.product })
        and every later in meanwhile.contents.items { later.product.code != item.product.code })
  }

  @contents.take_prices(meanwhile.contents)
  for code, grams in meanwhile.targets { @targets[code] = grams }

  // What was added after a loss, and before the package left, belongs to the keys in force then.
  if is_heavier and @contents.loss is some(loss) and @contents.would_hide_loss(loss.latest) {
    return
  }

  if meanwhile.contents.chosen_item() is some(item) { @contents.choose(item.product) }
  if meanwhile.contents.is_adding_containers { @contents.set_adding_containers(true) }
}

// Whether the assistant has withdrawn this label, or it may charge for something that's gone.
pub fn Sale.must_void(self, label: Label, load: Load) -> Bool {
  @approved is none or not label.is_covered_by(@contents.sold_items()) or @is_short(load)
}

// Whether some of what was approved may have gone, or has another price now.
pub fn Sale.may_lack_approved(self, load: Load) -> Bool {
  approved = @approved else return false
  held = @contents.sold_items()
  not approved.all(item => item.is_covered_by(held)) or @is_short(load)
}

// Whether the load has settled after a loss that the contents can't account for.
fn Sale.is_short(self, load: Load) -> Bool { load is :settled(_) and not @is_weighed(load) }

// Stops waiting for a label. The one that the package already has, if any, still stands.
pub fn Sale.stop_waiting(edit self, valid: read Label?) { @approved = valid?.items() }

// Answers the print key once the weight has settled. If there's nothing to sell then, the key is
// forgotten, or it would print for the next slice to land.
pub fn Sale.approve_if_asked(edit self, load: Load) {
  if not @is_print_asked or load is not :settled(_) | :empty { return }

  @is_print_asked = false
  if @is_weighed(load) and @contents.net() > 0 {
    @approved = @contents.sold_items()
    @targets.clear()  // Otherwise removing a slice would bring a prompt to put one back.
    @contents.set_adding_containers(false)  // What's removed after printing is food.
  }
}

pub fn Sale.is_ready_to_print(self, load: Load) -> Bool {
  approved = @approved else return false
  @is_weighed(load) and @contents.net() > 0 and approved == @contents.sold_items()
}
