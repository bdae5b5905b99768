// Says when a label is owed and when it may be voided, for the claims on `Counter.handle`. Like
// sharing.stet, it's written from the rules and not from the code.

import /src/contents { Item }
import /src/events { Event, Key }
import /src/label { Label }
import /src/printer { Printer }
import /src/register { Orders, Register }
import /src/sale { Sale }
import /src/scale { Load }

// What the printer is doing after this event, unless it's given a label.
pub spec fn printer_after(printer: Printer, event: Event) -> Printer {
  match event {
    :paper_out => :out_of_paper
    :paper_loaded if printer is :out_of_paper => :ready
    :printed(id) if printer == :printing(id) => :ready
    else => printer
  }
}

pub spec fn food_in(sale: Sale) -> [Item] { sale.contents.items.filter(item => item.grams > 0) }

// The package has food in it, and the load has settled at just the weight that's counted.
pub spec fn is_sellable(sale: Sale, load: Load) -> Bool {
  load is :settled(gross) and gross == sale.contents.gross and gross > sale.contents.tare
}

pub spec fn holds_approved(sale: Sale, load: Load) -> Bool {
  is_sellable(sale, load) and sale.approved is some(items) and items == food_in(sale)
}

// `key` is none for a refused key and for any other event.
spec fn is_asked(before: Sale, key: Key?) -> Bool {
  key is some(:print) or (before.is_print_asked and key is not some(:void_label))
}

pub spec fn approves(before: Sale, key: Key?, load: Load, after: Sale) -> Bool {
  is_asked(before, key) and is_sellable(after, load)
}

pub spec fn follows_print_key(
  before: Sale,
  key: Key?,
  load: Load,
  orders: Orders,
  after: Sale,
  register: Register,
) -> Bool {
  is_at_rest = load is :settled(_) | :empty
  after.is_print_asked == (is_asked(before, key) and not is_at_rest)
    and if approves(before, key, load, after) {
      holds_approved(after, load)
    } else if key is some(:void_label)
        or (orders.void_label is not none and orders.print_label is none) {
          after.approved is none
        } else if before.approved is some(items) and may_lack(after, items, load) {
          waits_for_nothing(after, register)
        } else {
          after.approved == before.approved
        }
}

// Nothing is approved but what the package's valid label already lists.
pub spec fn waits_for_nothing(sale: Sale, register: Register) -> Bool {
  if register.valid_label(sale.serial) is some(label) {
    sale.approved is some(items) and items == label.lines.map(line => line.item)
  } else {
    sale.approved is none
  }
}

// The package lacks some of these items at these prices, or has lost weight that isn't accounted
// for.
pub spec fn may_lack(sale: Sale, items: [Item], load: Load) -> Bool {
  is_covered = every item in items {
    any held in food_in(sale) { held.product == item.product and held.grams >= item.grams }
  }

  not is_covered or (load is :settled(gross) and gross != sale.contents.gross)
}

// The package may lack something that the label charges for, or is getting one that lists something
// else.
pub spec fn is_outdated(label: Label, sale: Sale, load: Load, orders: Orders) -> Bool {
  items = label.lines.map(line => line.item)
  may_lack(sale, items, load) or (orders.print_label is not none and items != food_in(sale))
}
