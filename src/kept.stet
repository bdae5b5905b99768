// The packages that have left the scale, and can still come back.

must only panic explicitly

import ./label { Label }
import ./sale { Sale }

const max_kept = 50

pub type Kept {
  // By their numbers, in the order that they left.
  pub readonly sales: Map<Int, Sale> = Map(),
  // The number of the last to leave, even if that's back or forgotten.
  pub readonly last_left: Int? = none,
}
  claim @sales.size <= max_kept
  claim every package, sale in @sales { sale.package == package }

pub fn Kept.new() -> Kept { Kept {} }

// Returns the last package to leave. Once that's back or forgotten, no earlier one takes its place.
pub fn Kept.last(self) -> read Sale? { @sales.get(try @last_left) }

// Keeps a package that has just left. If there's no room, the one that left earliest is forgotten.
pub fn Kept.add(edit self, take sale: Sale) {
  if @sales.size == max_kept { @forget(@sales.key_at(0)) }

  package = sale.package
  @last_left = package
  @sales[package] = sale
}

pub fn Kept.forget(edit self, package: Int) {
  @sales.retain((number, _) => number != package)  // Unlike `swap_remove`, this keeps the order.
}

// Withdraws any label that's waiting for this package. The one that it already has still stands.
pub fn Kept.stop_waiting(edit self, package: Int, valid: read Label?) {
  if edit @sales.get(package) is some(sale) { sale.stop_waiting(valid) }
}
