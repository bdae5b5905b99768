// Says which packages are kept and when they come back, for the claims on `Counter.handle`. Like
// sharing.stet, it's written from the rules and not from the code.

import /src/events { Key, Recall, Refusal }
import /src/kept { Kept, Owed }
import /src/number { number_of }
import /src/register { Register }
import /src/sale { CameBack, Sale }
import /src/scale { Load, Scale, has_settled }
import ./printing
import ./sharing

pub spec fn is_unchanged(before: Kept, after: Kept) -> Bool {
  identical(after.sales, before.sales) and after.last_left == before.last_left
}

// This package is now the last to leave. The one that left earliest goes only if there were 50.
pub spec fn is_added(before: Kept, sale: Sale, after: Kept) -> Bool {
  serials = before.sales.keys()
  forgotten = if serials.size == 50 { serials.first() } else { none }
  after.last_left == sale.serial
    and after.sales.keys() == serials.filter(serial => serial != forgotten) + [sale.serial]
    and every serial: Int {
      if serial == sale.serial {
        identical(after.sales.get(serial), sale)
      } else if serial == forgotten {
        not after.sales.has(serial)
      } else {
        identical(after.sales.get(serial), before.sales.get(serial))
      }
    }
}

pub spec fn is_removed(before: Kept, serial: Int, after: Kept) -> Bool {
  not after.sales.has(serial)
    and after.sales.keys() == before.sales.keys().filter(other => other != serial)
    and keeps_others(before, serial, after)
}

pub spec fn is_withdrawn(before: Kept, serial: Int, after: Kept) -> Bool {
  is_only_approval_changed(before, serial, after) and after.sales.get(serial)?.approved is none
}

// Nothing but this package's approval has changed.
spec fn is_only_approval_changed(before: Kept, serial: Int, after: Kept) -> Bool {
  before.sales.get(serial) is some(was)
    and after.sales.get(serial) is some(sale)
    and identical(sale, Sale { ..was, approved: sale.approved })
    and after.sales.keys() == before.sales.keys()
    and keeps_others(before, serial, after)
}

spec fn keeps_others(before: Kept, serial: Int, after: Kept) -> Bool {
  after.last_left == before.last_left and every other: Int {
    other == serial or identical(after.sales.get(other), before.sales.get(other))
  }
}

// Whether the package on the scale, or a kept one, has this number.
pub spec fn is_in_use(number: Int, on_scale: Sale, kept: Kept) -> Bool {
  number_of(on_scale.serial) == number
    or any serial, _ in kept.sales { number_of(serial) == number }
}

// This is the first serial after `newest` whose number isn't in use.
pub spec fn is_next(serial: Size, newest: Size, on_scale: Sale, kept: Kept) -> Bool {
  serial > newest
    and not is_in_use(number_of(serial), on_scale, kept)
    and every passed in newest + 1..serial { is_in_use(number_of(passed), on_scale, kept) }
}

// Serials in a row have different numbers, and at most 51 numbers are in use.
pub proof fn passes_few(newest: Size, serial: Size, on_scale: Sale, kept: Kept) {
  require newest <= serial <= newest + 52
  require every passed in newest + 1..=serial { is_in_use(number_of(passed), on_scale, kept) }
  claim serial <= newest + 51

  in_use = kept.sales.keys().map(other => Int(number_of(other))) + [Int(number_of(on_scale.serial))]
  pigeonhole(range_list(newest + 1, serial + 1), passed => Int(number_of(passed)), in_use)
}

// The scale has settled empty and no key is in force, so cancel can only mean the last to leave.
pub spec fn is_idle(on_scale: Sale, load: Load) -> Bool {
  load is :empty
    and on_scale.contents.items.is_empty()
    and not on_scale.contents.is_adding_containers
}

// A package with a valid label outlasts the cancel key, or it could only be sold again under a
// second label.
pub spec fn is_last_canceled(before: Kept, register: Register, after: Kept) -> Bool {
  serial = before.last_left else return identical(after, before)
  last = before.sales.get(serial) else return identical(after, before)
  if register.valid_label(last.serial) is none { return is_removed(before, serial, after) }

  is_only_approval_changed(before, serial, after)
    and after.sales.get(serial) is some(sale)
    and printing.waits_for_nothing(sale, register)
}

// `key` is none for a refused key and for any other event.
pub spec fn came_back_after(before: Sale, key: Key?) -> CameBack? {
  match key {
    some(:same_package) => :as_same_package
    some(:recall(_)) => :by_recall
    else => before.came_back
  }
}

pub spec fn is_at_old_weight(sale: Sale, scale: Scale, now_ms: u64) -> Bool {
  has_settled(scale.recent, sale.contents.gross, now_ms, scale.settings)
}

pub spec fn recall_refusal(
  kept: Kept,
  on_scale: Sale,
  scale: Scale,
  recall: Recall,
  now_ms: u64,
) -> Refusal? {
  :settled(gross) = scale.load(now_ms) else return :not_settled
  sale = kept.with_number(recall.number) else return :no_package
  if sharing.is_too_light(sale.contents, gross, scale.settings.wobble_grams) {
    :no_package
  } else if on_scale.contents.gross > on_scale.contents.tare or on_scale.came_back is not none {
    :sale_under_way
  } else if not recall.is_confirmed and not is_at_old_weight(sale, scale, now_ms) {
    :not_old_weight(sale.contents.gross)
  } else {
    none
  }
}

// A package that has a label, valid or waiting, has approved items.
pub spec fn void_refusal(kept: Kept, number: Int) -> Refusal? {
  sale = kept.with_number(number) else return :no_package
  if sale.approved is none { :no_label } else { none }
}

// Something is approved, and no valid label lists it.
pub spec fn is_owed(sale: Sale, register: Register) -> Bool {
  sale.approved is not none and not printing.waits_for_nothing(sale, register)
}

pub spec fn lists_owed(owed: [Owed], kept: Kept, register: Register) -> Bool {
  lists(owed, kept.sales.values().filter(sale => is_owed(sale, register)))
}

pub spec fn lists(owed: [Owed], sales: [Sale]) -> Bool {
  owed.size == sales.size and every at, sale in sales {
    owed[at].number == number_of(sale.serial)
      and owed[at].old_weight == sale.contents.gross
      and owed[at].items == sale.approved
  }
}

pub spec fn last_to_leave_needs_label(kept: Kept, register: Register) -> Bool {
  serial = kept.last_left else return false
  last = kept.sales.get(serial) else return false
  register.valid_label(last.serial) is none or not printing.waits_for_nothing(last, register)
}
