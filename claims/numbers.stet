// The rules under "Numbers" in README.md. That no two packages share one is a claim on `Counter`.

part of deli

// A reply gives the number of the package on the scale, and a recall brings the one that was keyed.
spec fn Counter.shows_its_number(self, call: Call, number: Int) -> Bool {
  number == number_of(@sale.serial)
    and if call.pressed() is some(:recall(recall)) { number == recall.number }
}

spec fn Counter.labels_its_own_package(self, call: Call) -> Bool {
  label = call.orders.print_label else return true
  label.id.package == @sale.serial and label.number == number_of(@sale.serial)
}

// Numbers count upward, and pass over just those that are in use.
spec fn Counter.counts_upward(self, was: Counter) -> Bool {
  if not @has_left(was) { return @newest_serial == was.newest_serial }
  @newest_serial == @sale.serial
    and keeping.is_next(@sale.serial, was.newest_serial, was.sale, was.kept)
}
