fn id(serial: Size, revision: Size) -> LabelId { LabelId { package: serial, revision } }

// Issues a label, and returns the one that was voided and the one that was printed.
fn Register.issue_ids(edit self, serial: Size) -> (LabelId?, LabelId?) {
  orders = @issue(serial, Contents.new())
  (orders.void_label, orders.print_label?.id)
}

test "a replacement voids the earlier label of its own package" {
  var register = Register.new(1)
  expect register.issue_ids(1) == (none, id(1, 1))
  expect register.issue_ids(2) == (none, id(2, 1))
  expect register.issue_ids(1) == (id(1, 1), id(1, 2))
}

test "a label is voided only once, and its id isn't used again" {
  var register = Register.new(1)
  expect register.void(1) == Orders {}
  _ = register.issue_ids(1)
  expect register.void(1) == Orders { void_label: id(1, 1) }
  expect register.void(1) == Orders {}
  expect register.issue_ids(1) == (none, id(1, 2))
}

test "closed packages are forgotten" {
  var register = Register.new(1)
  for serial in 1..=4 { _ = register.issue_ids(serial) }
  register.close_before(4, [2])
  expect register.latest.keys() == [2, 4]
  expect register.issue_ids(2) == (id(2, 1), id(2, 2))
}
