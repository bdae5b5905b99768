// Issues and voids labels, and knows which one is valid for each package.

must only panic explicitly

import ./contents { Contents }
import ./label { Label, LabelId }

// What the counter program has to do, in this order.
pub data Orders {
  // Tell the tills that this label is no longer valid. That doesn't need the printer.
  void_label: LabelId? = none,
  // Print this label. It's valid until it's voided.
  print_label: Label? = none,
}

// The labels that a till accepts after these orders, if it accepted `till` before them.
pub spec fn after_orders(till: [LabelId], orders: Orders) -> [LabelId] {
  kept = if orders.void_label is some(voided) { till.filter(id => id != voided) } else { till }
  if orders.print_label is some(printed) { kept + [printed.id] } else { kept }
}

pub spec fn has_one_price_each(till: [LabelId]) -> Bool {
  every id in till { till.count(other => other.package == id.package) == 1 }
}

data Issued { label: Label, is_valid: Bool }

pub type Register {
  // The latest label of each package that's still open.
  latest: Map<Size, Issued> = Map(),
  // Packages with lower numbers are closed. They get no more labels, so they can be forgotten.
  pub readonly oldest_open: Size = 0,
  // Every label that was ever issued and hasn't been voided.
  pub readonly till: ProofOnly<List<LabelId>> = proof_only([]),
}
  claim has_one_price_each(@till)
  claim every package, issued in @latest { issued.label.id.package == package }
  claim every id in @till {
    id.package < @oldest_open
      or (@latest.get(id.package) is some(issued) and issued.is_valid and issued.label.id == id)
  }

pub fn Register.new() -> Register { Register {} }

pub fn Register.valid_label(self, package: Size) -> read Label? {
  // An open package has no label at the till but this one.
  claim every id in @till {
    if id.package == package and package >= @oldest_open {
      result is some(label) and label.id == id
    }
  }

  issued = try @latest.get(package)
  if issued.is_valid { issued.label } else { none }
}

// Issues a label, and voids the one that it replaces.
pub fn Register.issue(edit self, package: Size, contents: Contents) -> Orders {
  proved require package >= @oldest_open
  claim @till == after_orders(old @till, result)
  claim @valid_label(package) is some(label) and label.lists(contents.sold_items())

  void_label = @void(package).void_label
  earlier = @latest.get(package)?.label.id.revision else 0
  revision = Size.of(earlier + 1) else panic("no package gets 2^56 labels")
  label = Label.new(LabelId { package, revision }, contents)

  @latest[package] = Issued { label, is_valid: true }
  @till = proof_only(@till + [label.id])
  Orders { void_label, print_label: label }
}

// Voids the package's label, if it has a valid one.
pub fn Register.void(edit self, package: Size) -> Orders {
  claim @till == after_orders(old @till, result)
  claim result.print_label is none and @valid_label(package) is none

  edit issued = @latest.get(package) else return Orders {}
  if not issued.is_valid { return Orders {} }

  issued.is_valid = false
  voided = issued.label.id
  @till = proof_only(@till.filter(id => id != voided))
  Orders { void_label: voided }
}

// Closes the packages with lower numbers. Their labels stay valid.
pub fn Register.close_before(edit self, package: Size) {
  proved require package >= @oldest_open

  @oldest_open = package
  @latest.retain((number, _) => number >= package)
}
