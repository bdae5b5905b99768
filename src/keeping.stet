// Says which packages are kept, for the claims on `Counter.handle`. Like sharing.stet, it's written
// from NOTES.md and not from the code.

import ./kept { Kept }
import ./printing
import ./register { Register }
import ./sale { Sale }

// This package is now the last to leave. The one that left earliest goes only if there were 50.
pub spec fn is_added(before: Kept, sale: Sale, after: Kept) -> Bool {
  numbers = before.sales.keys()
  forgotten = if numbers.size == 50 { numbers.first() } else { none }
  after.last_left == sale.package
    and after.sales.keys() == numbers.filter(number => number != forgotten) + [sale.package]
    and every number: Int {
      if number == sale.package {
        identical(after.sales.get(number), sale)
      } else if number == forgotten {
        not after.sales.has(number)
      } else {
        identical(after.sales.get(number), before.sales.get(number))
      }
    }
}

pub spec fn is_removed(before: Kept, package: Int, after: Kept) -> Bool {
  not after.sales.has(package)
    and after.sales.keys() == before.sales.keys().filter(number => number != package)
    and keeps_others(before, package, after)
}

// Nothing but this package's approval has changed.
spec fn is_only_approval_changed(before: Kept, package: Int, after: Kept) -> Bool {
  before.sales.get(package) is some(was)
    and after.sales.get(package) is some(sale)
    and identical(sale, Sale { ..was, approved: sale.approved })
    and after.sales.keys() == before.sales.keys()
    and keeps_others(before, package, after)
}

spec fn keeps_others(before: Kept, package: Int, after: Kept) -> Bool {
  after.last_left == before.last_left and every number: Int {
    number == package or identical(after.sales.get(number), before.sales.get(number))
  }
}

// A package with a valid label outlasts the cancel key, or it could only be sold again under a
// second label.
pub spec fn is_last_canceled(before: Kept, register: Register, after: Kept) -> Bool {
  package = before.last_left else return identical(after, before)
  last = before.sales.get(package) else return identical(after, before)
  if register.valid_label(last.package) is none { return is_removed(before, package, after) }

  is_only_approval_changed(before, package, after)
    and after.sales.get(package) is some(sale)
    and printing.waits_for_nothing(sale, register)
}
