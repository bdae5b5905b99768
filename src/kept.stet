// The packages that have left the scale, and can still come back.

must only panic explicitly

import /claims/terms/keeping
import ./contents { Item }
import ./label { Label }
import ./number { Number, number_of }
import ./sale { Sale }
import ./scale { Grams }

const max_kept = 50

// A kept package that a label is waiting for.
pub data Owed {
  number: Number,
  // Its tare plus net when it left.
  old_weight: Grams,
  // What the label will list.
  items: List<Item>,
}

pub type Kept {
  // By their serials, in the order that they left.
  pub readonly sales: Map<Int, Sale> = Map(),
  // The serial of the last to leave, even if that's back or forgotten.
  pub readonly last_left: Int? = none,
  // The serials of those that a label is waiting for. Every reply lists them, and asking the
  // register about each kept package would take longer than all the rest of an event.
  pub readonly waiting: List<Int> = [],
}
  claim @sales.size <= max_kept
  claim every serial, sale in @sales { sale.serial == serial }
  // A number names one package.
  claim every serial, _ in @sales {
    every other, _ in @sales { other == serial or number_of(other) != number_of(serial) }
  }
  claim every serial in @waiting { @sales.get(serial)?.approved is not none }

pub fn Kept.new() -> Kept { Kept {} }

// Returns the last package to leave. Once that's back or forgotten, no earlier one takes its place.
pub fn Kept.last(self) -> read Sale? { @sales.get(try @last_left) }

// Returns the serial of the kept package that has this number.
pub fn Kept.serial_of(self, number: Int) -> Int? {
  claim if result is some(serial) {
    @sales.has(serial) and number_of(serial) == number
  } else {
    every serial, _ in @sales { number_of(serial) != number }
  }

  for serial, _ in @sales {
    if number_of(serial) == number { return serial }
  }

  none
}

pub fn Kept.with_number(self, number: Int) -> read Sale? {
  // The claims about the keys call this too, so they'd miss a package that it failed to find.
  claim every serial, sale in @sales {
    if number_of(serial) == number { identical(result, sale) }
  }

  claim if result is some(sale) { @sales.has(sale.serial) and number_of(sale.serial) == number }

  @sales.get(try @serial_of(number))
}

pub fn Kept.owed(self) -> List<Owed> {
  claim keeping.lists(result, @sales.values().filter(sale => @waiting.has(sale.serial)))
  claim result.is_empty() == @waiting.is_empty()

  var owed = List<Owed>()
  if @waiting.is_empty() { return owed }

  for at in 0..@sales.size {
    invariant owed.size > 0 or every done in 0..at { not @waiting.has(@sales.key_at(done)) }

    sale = @sales.value_at(at)
    if @waiting.has(sale.serial) and sale.approved is some(items) {
      owed.push(Owed { number: number_of(sale.serial), old_weight: sale.contents.gross, items })
    }
  }

  owed
}

// Keeps a package that has just left, which has this label. If there's no room, the one that left
// earliest is forgotten.
pub fn Kept.add(edit self, take sale: Sale, valid: read Label?) {
  proved require every serial, _ in @sales { number_of(serial) != number_of(sale.serial) }
  claim keeping.is_added(old self, old sale, self)
  claim @waiting.has(old sale.serial)
    == old (sale.approved is not none and sale.approved != valid?.items())
  claim every serial, _ in @sales {
    serial == old sale.serial or @waiting.has(serial) == (old @waiting).has(serial)
  }

  if @sales.size == max_kept { @forget(@sales.key_at(0)) }

  serial = sale.serial
  if sale.approved is not none and sale.approved != valid?.items() { @waiting.push(serial) }
  @last_left = serial
  @sales[serial] = sale
}

pub fn Kept.forget(edit self, serial: Int) {
  claim keeping.is_removed(old self, serial, self)
  claim every other: Int {
    @waiting.has(other) == (other != serial and (old @waiting).has(other))
  }

  @sales.retain((other, _) => other != serial)  // Unlike `swap_remove`, this keeps the order.
  @waiting.retain(other => other != serial)
}

// Withdraws any label that's waiting for this package. The one that it already has still stands.
pub fn Kept.stop_waiting(edit self, serial: Int, valid: read Label?) {
  if edit @sales.get(serial) is some(sale) { sale.stop_waiting(valid) }
  @waiting.retain(other => other != serial)
}

// Notes that this package's label didn't come out, so that what was approved is waiting again.
pub fn Kept.note_spoiled(edit self, serial: Int) {
  if @sales.get(serial)?.approved is not none { @waiting.push_unique(serial) }
}
