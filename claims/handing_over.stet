// The claims under "Handing over" in README.md.

part of deli

// A package leaves only by a handover, on an empty scale, or for another weight after a reading
// that dipped to empty since the last settled one.
spec fn Counter.leaves_only_if_lifted(self, was: Counter, grams: i32, load: Load) -> Bool {
  lowest = min(was.lowest else grams, grams)
  is_swapped = load is :settled(gross)
    and gross != was.sale.contents.gross
    and lowest <= @scale.settings.empty_grams
  (if load is :settled(_) { @lowest is none } else { @lowest == lowest })
    and if @has_left(was) {
      load is :empty or is_swapped or is_handed_over(was.sale, load, @scale.settings)
    }
}

// The package holds food, and the pan has settled empty or too light to be the package.
// Until it has a label, valid or waiting, a load that's enough for the food may be the package
// without a lid that came off under the container key.
spec fn is_handed_over(sale: Sale, load: Load, settings: Settings) -> Bool {
  contents = sale.contents
  contents.net() > 0 and match load {
    :empty => true
    :settled(gross) => sharing.is_too_light(contents, gross, settings.wobble_grams)
      and not (sale.approved is none and contents.is_adding_containers and gross >= contents.net())
    else => false
  }
}
