// Shares a package's weight among its containers and its products.

must only panic explicitly

import /claims/terms/sharing
import ./scale { Grams, max_grams }

// Products with the same code are the same product.
pub data Product {
  code: u64,
  cents_per_kg: u32,
  // False for a salad or anything else that's served loose.
  is_sliced: Bool = true,
}

pub data Item { product: Product, grams: Grams }

// Whether these items have at least as much of this product, at this price.
pub fn Item.is_covered_by(self, items: [Item]) -> Bool {
  items.any(item => item.product == @product and item.grams >= @grams)
}

// The weights that have settled since more was removed than the keys could account for.
pub data Loss { lowest: Grams, latest: Grams }

pub type Contents {
  // The latest weight that was accounted for, which is called the old weight.
  pub readonly gross: Grams = 0,
  // The weight of all of the containers.
  pub readonly tare: Grams = 0,
  // The least that they have weighed while the package held food.
  pub readonly lightest_tare: Grams = max_grams,
  // One for each product that was chosen, even if there's none of it.
  pub readonly items: List<Item> = [],
  // The position in `items` of the product that was chosen last.
  chosen: Size? = none,
  pub readonly is_adding_containers: Bool = false,
  // What the containers weighed before their first rise under that key, if there was food then.
  pub readonly tare_before_rise: Grams? = none,
  pub readonly loss: Loss? = none,
}
  // Every gram on the scale belongs to the containers or to exactly one product.
  claim @tare + @items.sum(item => item.grams) == @gross
  claim @tare <= @gross
  claim if @tare < @gross { @lightest_tare <= @tare }
  claim if @chosen is some(at) { at < @items.size } else { @items.is_empty() }
  claim has_distinct_codes(@items)
  claim if @loss is some(loss) { loss.lowest < @gross }
  claim @tare_before_rise is none or @is_adding_containers

pub spec fn has_distinct_codes(items: [Item]) -> Bool {
  every i in 0..items.size {
    every j in 0..i { items[i].product.code != items[j].product.code }
  }
}

pub spec fn grams_of(items: [Item], code: u64) -> Int {
  items.sum(item => if item.product.code == code { Int(item.grams) } else { 0 })
}

pub fn Contents.new() -> Contents { Contents {} }

pub fn Contents.net(self) -> Grams { @gross - @tare }

// Returns the items that a label would list.
pub fn Contents.sold_items(self) -> List<Item> {
  claim result.sum(item => item.grams) == @gross - @tare
  claim every item in result { item.grams > 0 }
  claim has_distinct_codes(result)

  @items.filter(item => item.grams > 0)
}

pub fn Contents.chosen_item(self) -> Item? { @items[try @chosen] }

fn Contents.product_with(self, code: u64) -> Product? {
  @items.first_where(item => item.product.code == code)?.product
}

pub fn Contents.gross_without_chosen(self) -> Grams? { @gross - (try @chosen_item()).grams }

// Whether the package holds food, and this load is too light to be either its emptied containers,
// or its food without a lid or a hand that was counted as container.
pub fn Contents.is_too_light(self, gross: Grams, wobble: u32) -> Bool {
  @net() > 0 and gross < min(@tare, @net() + @lightest_tare) - wobble
}

// Whether the container key is in force, and the containers weigh as much as a fall to this weight.
pub fn Contents.is_container_loss(self, gross: Grams) -> Bool {
  @is_adding_containers and @gross - gross <= @tare
}

// Whether following the scale to this weight would cover up a loss that hasn't been explained.
pub fn Contents.would_hide_loss(self, gross: Grams) -> Bool { @loss is not none and gross > @gross }

// Later changes of weight belong to this product. Choosing it again can correct its price.
pub fn Contents.choose(edit self, product: Product) {
  claim @gross == old @gross and @tare == old @tare
  claim @lightest_tare == old @lightest_tare and @loss == old @loss
  claim @chosen_item() is some(item) and item.product == product
  claim not @is_adding_containers and @tare_before_rise is none
  claim every code: u64 { grams_of(@items, code) == grams_of(old @items, code) }

  if @items.find_where(item => item.product.code == product.code) is some(at) {
    @items[at].product = product
    @chosen = at
  } else {
    @chosen = @items.size
    @items.push(Item { product, grams: 0 })
  }

  @set_adding_containers(false)
}

// Gives each product the price that it has in `later`, if it's there.
pub fn Contents.take_prices(edit self, later: Contents) {
  claim identical(self, Contents { ..old self, items: @items })
  claim @chosen_item()?.product.code == (old self).chosen_item()?.product.code
  claim every code: u64 { grams_of(@items, code) == grams_of(old @items, code) }

  @items = @items.map(item => Item {
    ..item,
    product: later.product_with(item.product.code) else item.product,
  })
}

// Later changes of weight belong to the containers, or to the chosen product again. Either way, no
// earlier rise limits them.
pub fn Contents.set_adding_containers(edit self, is_adding: Bool) {
  (@is_adding_containers, @tare_before_rise) = (is_adding, none)
}

// Follows the scale to a new weight. If more was removed than the keys account for, the loss is
// only noted, since a guess at what else went could charge for the wrong product.
pub fn Contents.weigh(edit self, gross: Grams, wobble: u32) {
  claim @gross == gross or identical(self, Contents { ..old self, loss: @loss })
  claim sharing.notes_loss(old self, gross, self)
  claim sharing.notes_lightest_tare(old self, none, self)
  claim if gross >= old @gross and old @loss is none { @gross == gross }
  claim @chosen == old @chosen and @is_adding_containers == old @is_adding_containers
  claim if gross == old @gross { @items == old @items }
  claim @chosen_item()?.product == (old self).chosen_item()?.product
  claim sharing.is_shared_out(old self, sharing.keys_in(old self), self)
  claim sharing.follows_first_rise(old self, sharing.keys_in(old self), self, wobble)
  claim (@gross == gross)
    == sharing.can_account_for(old self, sharing.keys_in(old self), gross, wobble)

  // The first load is never charged for, and nor is one that's added as a container.
  claim if old @gross == 0 { @tare == gross }
  claim if old @is_adding_containers { @net() == (old self).net() }

  // Food never changes what the containers weigh.
  claim if old (@net() > 0 and not @is_adding_containers) { @tare == old @tare }

  tare = @tare
  owner = if @is_container_change(gross - @gross) { none } else { @chosen }
  if @would_hide_loss(gross) or @is_more_than_lid(gross, wobble) or not @give_change(owner, gross) {
    @loss = Loss { lowest: min(@loss?.lowest else gross, gross), latest: gross }
  } else if @is_adding_containers and @tare > tare and @net() > 0 and @tare_before_rise is none {
    @tare_before_rise = tare
  }
}

// Whether a fall to this weight is clearly more than what has been added under the container key.
// Weight can't tell a slice from a lid, so that may be food.
fn Contents.is_more_than_lid(self, gross: Grams, wobble: u32) -> Bool {
  gross < @gross and @tare_before_rise is some(tare) and gross < @net() + tare - wobble
}

// A key explains a loss by naming the product with this code, or the containers for none. This
// returns the weight that the loss took the package down to, if the load is now at `gross`. A loss
// that's within the wobble of all of the named product is just that product.
pub fn Contents.gross_after_loss(self, named: u64?, gross: Grams, wobble: u32) -> Grams {
  claim result == sharing.gross_after_loss(self, named, gross, wobble)

  loss = @loss else return gross
  lowest = if gross > @gross { loss.lowest } else { gross }
  item = @items.first_where(held => held.product.code == named) else return lowest
  without = @gross - item.grams
  if max(lowest, without) < @gross and (lowest - without).abs() <= wobble {
    without
  } else {
    lowest
  }
}

// Whether what's named could have had the loss that this weight would hide.
pub fn Contents.can_explain_loss(self, named: u64?, gross: Grams, wobble: u32) -> Bool {
  proved require @would_hide_loss(gross)
  claim result == sharing.can_explain_loss(self, named, gross, wobble)

  source = @position_of(named)
  if named is not none and source is none { return false }

  // What had the rise can always afford the loss, which is smaller.
  if source == @owner_after_loss(gross) { return true }

  held = if source is some(at) { @items[at].grams } else { @tare }
  held >= @gross - @gross_after_loss(named, gross, wobble)
}

// Takes the loss from what's named, and then follows any rise from there to this weight. Below the
// old weight, what's named may weigh too little, and then the loss stays.
pub fn Contents.explain_loss(edit self, named: u64?, gross: Grams, wobble: u32) {
  proved require @loss is not none
  proved require if gross > @gross { @can_explain_loss(named, gross, wobble) }
  claim if gross > old @gross {
    @gross == gross and @loss is none and sharing.is_loss_explained(old self, named, self, wobble)
  } else if named is some(code) and not identical(self, old self) {
    fallen = sharing.gross_after_loss(old self, named, gross, wobble)
    sharing.is_taken_from(old self, code, fallen, self) and @gross == max(fallen, gross)
  } else {
    identical(self, old self)
      and not (named is some(code) and sharing.is_all_lost(old self, code, gross, wobble))
  }

  claim @items.map(item => item.product) == (old @items).map(item => item.product)
  claim @chosen == old @chosen

  (source, owner) = (@position_of(named), @owner_after_loss(gross))
  if named is not none and source is none { return }

  fallen = @gross_after_loss(named, gross, wobble)
  if source != owner and not @give_change(source, fallen) { return }
  if gross > @gross { _ = @give_change(owner, gross) }
}

// Returns the position of the item that a rise from a loss to this weight belongs to, or none for
// the containers. Above the old weight, that goes by the keys in force. Any lesser rise is only
// wobble, which mustn't be sold.
fn Contents.owner_after_loss(self, gross: Grams) -> Size? {
  if gross > @gross and not @is_adding_containers { @chosen } else { none }
}

fn Contents.position_of(self, code: u64?) -> Size? {
  @items.find_where(item => item.product.code == code)
}

// Gives the whole change to the item at this position, or to the containers for none. Returns false
// if that weighs too little.
fn Contents.give_change(edit self, owner: Size?, gross: Grams) -> Bool {
  proved require if owner is some(at) { at < @items.size }

  change = gross - @gross
  if owner is some(at) {
    @items[at].grams = Grams.of(@items[at].grams + change) else return false
  } else {
    @tare = Grams.of(@tare + change) else return false
  }

  (@gross, @loss) = (gross, none)
  if @tare < @gross { @lightest_tare = min(@lightest_tare, @tare) }
  true
}

// A package with no food in it can only lose weight from its container, as when a hand that was
// resting on the tub lets go.
fn Contents.is_container_change(self, change: Int) -> Bool {
  @is_adding_containers or @gross == 0 or (change < 0 and @net() == 0)
}

// Whether the containers could weigh this, if the chosen product made up the difference.
pub fn Contents.could_have_tare(self, tare: Int) -> Bool {
  @chosen_item() is some(item) and 0 <= tare <= @tare + item.grams
}

// Corrects the containers' weight, and gives the difference to the chosen product or takes it from
// there.
pub fn Contents.set_tare(edit self, tare: Int) {
  proved require @could_have_tare(tare)
  claim @gross == old @gross and @tare == tare
  claim sharing.changes_only_chosen(old self, self)

  at = @chosen else never
  @items[at].grams += @tare - tare
  @tare = tare
  if @tare < @gross { @lightest_tare = min(@lightest_tare, @tare) }
  @set_adding_containers(false)
}
