// The words that all the groups of claims share.
//
// Each rule is a method of the counter as it is after a call of `Counter.handle`, which claims them
// all. A function that does part of that call claims the rules that it's responsible for.

part of deli

// A call, with the counter as it was beforehand.
spec data Call {
  was: Counter,
  now_ms: u64,
  event: Event,
  refusal: Refusal? = none,
  orders: Orders = Orders {},
}

spec fn Call.wobble(self) -> Int { @was.scale.settings.wobble_grams }

// The key that was accepted. Voiding by number doesn't count, since it's no key for the package on
// the scale.
spec fn Call.pressed(self) -> Key? {
  if @event is :key(key) and key is not :void_package(_) and @refusal is none { key } else { none }
}

// The serial of the package that was voided by its number.
spec fn Call.voided(self) -> Int? {
  :key(:void_package(number)) = @event else return none
  if @refusal is none { @was.kept.serial_of(number) } else { none }
}

// These two events may void any package's label, so they leave the one on the scale for the next.
spec fn Call.only_voids(self) -> Bool { @event is :paper_out or @voided() is not none }

// The kept package that the key asked for.
spec fn Call.called_back(self) -> Sale? {
  match @pressed() {
    some(:same_package) => @was.kept.sales.get(try @was.kept.last_left)
    some(:recall(recall)) => @was.kept.with_number(recall.number)
    else => none
  }
}

// The package that the call went on with, as it was beforehand.
spec fn Call.prior(self) -> Sale { @called_back() else @was.sale }

// The product that the key takes all of out of the package, with nothing added since.
spec fn Call.emptied(self) -> u64? {
  sharing.emptied_by(@prior().contents, @pressed(), @was.scale.load(@now_ms), @wobble())
}

spec fn Counter.keys_after(self, call: Call) -> sharing.KeysInForce {
  load = @scale.load(call.now_ms)
  sharing.keys_after(call.prior().contents, call.was.sale.contents, call.pressed(), load)
}

// Whether the package that was on the scale has left, and another has been started.
spec fn Counter.has_left(self, was: Counter) -> Bool { @sale.serial > was.newest_serial }

spec fn Counter.is_new(self, call: Call) -> Bool {
  @has_left(call.was) or call.pressed() is some(:cancel)
}

// The valid label of the package on the scale.
spec fn Counter.label(self) -> Label? { @register.valid_label(@sale.serial) }
