// The claims under "Valid labels" in README.md.

part of deli

// This holds between events. It can't be a claim on the type, since a key withdraws an approval
// before the label is voided.
spec fn Counter.are_labels_approved(self) -> Bool {
  (@register.valid_label(@sale.serial) is none or @sale.approved is not none)
    and @are_kept_labels_approved()
}

spec fn Counter.are_kept_labels_approved(self) -> Bool {
  every _, sale in @kept.sales {
    @register.valid_label(sale.serial) is none or sale.approved is not none
  }
}
