// The claims under "Numbers" in README.md.

part of deli

spec fn Counter.counts_upward(self, was: Counter) -> Bool {
  if not @has_left(was) { return @newest_serial == was.newest_serial }
  @newest_serial == @sale.serial
    and keeping.is_next(@sale.serial, was.newest_serial, was.sale, was.kept)
}
