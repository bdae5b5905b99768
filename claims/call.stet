// What the claims need to know about a call of `Counter.handle`.

part of deli

// Voiding by number doesn't count here, since it's no key for the package on the scale.
spec fn accepted_key(event: Event, reply: Reply) -> Key? {
  if event is :key(key) and key is not :void_package(_) and reply.refusal is none {
    key
  } else {
    none
  }
}

// The serial of the package that this event voided by its number.
spec fn voided_serial(kept: Kept, event: Event, reply: Reply) -> Int? {
  :key(:void_package(number)) = event else return none
  if reply.refusal is none { kept.serial_of(number) } else { none }
}

// The kept package that this key asks for.
spec fn Counter.called_back(self, key: Key?) -> Sale? {
  match key {
    some(:same_package) => @kept.sales.get(try @kept.last_left)
    some(:recall(recall)) => @kept.with_number(recall.number)
    else => none
  }
}

spec fn Counter.goes_on_with(self, key: Key?) -> Sale { @called_back(key) else @sale }

spec fn Counter.keys_after(self, was: Counter, pressed: Key?, now_ms: u64) -> sharing.KeysInForce {
  prior = was.goes_on_with(pressed)
  sharing.keys_after(prior.contents, was.sale.contents, pressed, @scale.load(now_ms))
}

// Whether the package that was on the scale has left, and another has been started.
spec fn Counter.has_left(self, was: Counter) -> Bool { @sale.serial > was.newest_serial }

spec fn Counter.is_new(self, was: Counter, pressed: Key?) -> Bool {
  @has_left(was) or pressed is some(:cancel)
}
