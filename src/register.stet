// Issues and voids labels, and knows which one is valid for each package.

must only panic explicitly

import ./contents { Contents }
import ./label { Label, LabelId, adds_up, lists_each_product_once }

// What the counter program has to do, in this order.
pub data Orders {
  // Tell the tills that this label is no longer valid. That doesn't need the printer.
  void_label: LabelId? = none,
  // Print this label. It's valid until it's voided.
  print_label: Label? = none,
}

// The labels that a till accepts after these orders, if it accepted `till` before them.
pub spec fn after_orders(till: [LabelId], orders: Orders) -> [LabelId] {
  kept = if orders.void_label is some(voided) { till.filter(id => id != voided) } else { till }
  if orders.print_label is some(printed) { kept + [printed.id] } else { kept }
}

pub spec fn has_one_price_each(till: [LabelId]) -> Bool {
  every id in till { till.count(other => other.package == id.package) == 1 }
}

// The id of every label that was ever printed, and of every one that was voided.
pub spec data History { printed: List<LabelId> = [], voided: List<LabelId> = [] }

pub spec fn History.after(self, orders: Orders) -> History {
  History {
    printed: if orders.print_label is some(label) { @printed + [label.id] } else { @printed },
    voided: if orders.void_label is some(id) { @voided + [id] } else { @voided },
  }
}

// Packages below `newest` are closed, unless they were spared. They get no more labels, so they can
// be forgotten.
pub spec data Serials { first: Size, newest: Size, spared: List<Int> = [] }

pub spec fn Register.is_open(self, serial: Int) -> Bool {
  serial >= @serials.first and (serial >= @serials.newest or @serials.spared.has(serial))
}

// These orders are all that has happened since `was`. They void a label that the till accepted, or
// print one with a new id, or both.
pub spec fn Register.follows(self, was: Register, orders: Orders) -> Bool {
  @till == after_orders(was.till, orders)
    and @history == was.history.after(orders)
    and (if orders.void_label is some(id) { was.till.has(id) })
    and (if orders.print_label is some(label) { not was.history.printed.has(label.id) })
}

data Issued { label: Label, is_valid: Bool }

pub type Register {
  // The latest label of each package that's still open.
  latest: Map<Size, Issued> = Map(),
  pub readonly serials: ProofOnly<Serials>,
  // Every label that was ever issued and hasn't been voided.
  pub readonly till: ProofOnly<List<LabelId>> = proof_only([]),
  pub readonly history: ProofOnly<History> = proof_only(History {}),
}
  claim has_one_price_each(@till)
  claim every serial, issued in @latest { issued.label.id.package == serial }
  claim every _, issued in @latest {
    adds_up(issued.label) and lists_each_product_once(issued.label)
  }
  claim every id in @till {
    not @is_open(id.package)
      or (@latest.get(id.package) is some(issued) and issued.is_valid and issued.label.id == id)
  }
  claim every _, issued in @latest { not issued.is_valid or @till.has(issued.label.id) }
  claim every id in @till { @history.printed.has(id) and not @history.voided.has(id) }
  claim every id in @history.voided { @history.printed.has(id) }
  // An open package's next revision is one that it has never had.
  claim every id in @history.printed {
    not @is_open(id.package)
      or (@latest.get(id.package) is some(issued) and id.revision <= issued.label.id.revision)
  }

pub fn Register.new(first_serial: Size) -> Register {
  Register { serials: proof_only(Serials { first: first_serial, newest: first_serial }) }
}

pub fn Register.valid_label(self, serial: Size) -> read Label? {
  // An open package has no label at the till but this one.
  claim every id in @till {
    if id.package == serial and @is_open(serial) { result is some(label) and label.id == id }
  }

  issued = try @latest.get(serial)
  if issued.is_valid { issued.label } else { none }
}

// Issues a label, and voids the one that it replaces.
pub fn Register.issue(edit self, serial: Size, contents: Contents) -> Orders {
  proved require @is_open(serial)
  claim @till == after_orders(old @till, result)
  claim @history == (old @history).after(result)
  claim if result.void_label is some(id) { (old @till).has(id) }
  claim result.print_label is some(label) and not (old @history).printed.has(label.id)
  claim @valid_label(serial) is some(label) and label.lists(contents.sold_items())

  void_label = @void(serial).void_label
  earlier = @latest.get(serial)?.label.id.revision else 0
  revision = Size.of(earlier + 1) else panic("no package gets 2^56 labels")
  label = Label.new(LabelId { package: serial, revision }, contents)

  @latest[serial] = Issued { label, is_valid: true }
  @till = proof_only(@till + [label.id])
  @history = proof_only(History { ..@history, printed: @history.printed + [label.id] })
  Orders { void_label, print_label: label }
}

// Voids the package's label, if it has a valid one.
pub fn Register.void(edit self, serial: Size) -> Orders {
  claim @till == after_orders(old @till, result)
  claim @history == (old @history).after(result)
  claim if result.void_label is some(id) { (old @till).has(id) }
  claim result.print_label is none and @valid_label(serial) is none

  edit issued = @latest.get(serial) else return Orders {}
  if not issued.is_valid { return Orders {} }

  issued.is_valid = false
  voided = issued.label.id
  @till = proof_only(@till.filter(id => id != voided))
  @history = proof_only(History { ..@history, voided: @history.voided + [voided] })
  Orders { void_label: voided }
}

// Closes the packages with serials below `newest`, except the spared ones. Their labels stay valid.
pub fn Register.close_before(edit self, newest: Size, spared: [Int]) {
  proved require newest >= @serials.newest, every serial in spared { @is_open(serial) }
  claim every serial: Size {
    @valid_label(serial)
      == if serial >= newest or spared.has(serial) { (old self).valid_label(serial) } else { none }
  }

  @serials = proof_only(Serials { ..@serials, newest, spared })
  @latest.retain((serial, _) => serial >= newest or spared.has(serial))
}
