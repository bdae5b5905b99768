// The claims under "Containers" in README.md.

part of deli

spec fn is_blank(sale: Sale) -> Bool {
  sale.contents.items.is_empty()
    and not sale.contents.is_adding_containers
    and sale.approved is none
    and not sale.is_print_asked
    and sale.came_back is none
}

spec fn Counter.notes_loss(self, prior: Sale, is_new: Bool, load: Load) -> Bool {
  if is_new { return @sale.contents.loss is none }
  if load is :settled(gross) {
    sharing.notes_loss(prior.contents, gross, @sale.contents)
  } else {
    @sale.contents.loss == prior.contents.loss
  }
}

// Whether the package on the scale is a blank new one, or differs in nothing but its weight.
spec fn Counter.is_only_weighed(self, was: Counter, load: Load) -> Bool {
  (keys, wobble) = (sharing.keys_in(was.sale.contents), was.scale.settings.wobble_grams)
  @keeps_packages(was, none, load)
    and @keeps_labels(was, none)
    and @follows_product_keys(was, none)
    and @counts_upward(was)
    and if @has_left(was) {
      is_blank(@sale)
    } else {
      identical(@sale, Sale { ..was.sale, contents: @sale.contents })
        and @sale.contents.chosen_item()?.product == was.sale.contents.chosen_item()?.product
        and @sale.contents.is_adding_containers == was.sale.contents.is_adding_containers
        and sharing.is_shared_out(was.sale.contents, keys, @sale.contents)
        and sharing.follows_first_rise(was.sale.contents, keys, @sale.contents, wobble)
        and sharing.hides_no_loss(was.sale.contents, none, @sale.contents)
        and sharing.notes_lightest_tare(was.sale.contents, none, @sale.contents)
    }
}
