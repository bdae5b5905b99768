// What's known of the printer. It gets one label at a time, so that only one can be in doubt when
// it runs out.

import ./label { LabelId }

pub type Printer = ready | printing(LabelId) | out_of_paper

// A report about any other label is late or repeated, and says nothing about this one.
pub fn Printer.finish(edit self, id: LabelId) {
  if self == :printing(id) { self = :ready }
}

// Returns the label that may be half printed.
pub fn Printer.run_out(edit self) -> LabelId? {
  if replace(edit self, :out_of_paper) is :printing(id) { id } else { none }
}

pub fn Printer.reload(edit self) {
  if self is :out_of_paper { self = :ready }
}
