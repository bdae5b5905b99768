// The claims under "Weighing" in README.md.

part of deli

// Whether this reading, or one since the last settled weight, is as low as an empty scale.
spec fn Counter.has_dipped(self, grams: i32) -> Bool {
  min(@lowest else grams, grams) <= @scale.settings.empty_grams
}

// Whether following the scale to this weight would take nothing but food that isn't approved.
spec fn Counter.is_harmless(self, gross: Grams) -> Bool {
  gross == @sale.contents.gross
    or (spares_approved(@sale, gross)
      and not @sale.contents.is_adding_containers
      and not @was_swapped(gross))
}
