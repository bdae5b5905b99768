// Learns what a slice of each product weighs, and how many more would come nearest to an order.

must only panic explicitly

import ./scale { Grams }

pub type SliceGrams = Grams where it > 0

// The median of five ignores two odd steps, and follows a change of thickness after three slices.
const steps_kept = 5
const steps_needed = 3

// A rise in weight, and how much of it no fall has taken back.
data Step { grams: SliceGrams, left: Grams }

// The latest rises in each product's weight, by its code and oldest first.
pub type Slices { steps: Map<u64, List<Step>> = Map() }

pub fn Slices.new() -> Slices { Slices {} }

// Notes that a product's weight has settled at a new value. Falls take back the latest rises, at
// once or in stages, since those were a hand on the scale, or slices that weren't wanted.
pub fn Slices.learn(edit self, code: u64, from: Grams, to: Grams, wobble: u32) {
  edit steps = @steps.get_or_insert(code, [])
  if to > from {
    steps.push(Step { grams: to - from, left: to - from })
    if steps.size > steps_kept { _ = steps.remove(0) }
    return
  }

  var fall = from - to
  while fall > 0 and edit steps.last() is some(step) {
    if step.left > fall + wobble {
      step.left -= fall
      return
    }

    fall -= step.left
    _ = steps.pop()
  }
}

pub fn Slices.slice_grams(self, code: u64) -> SliceGrams? {
  steps = try @steps.get(code)
  if steps.size < steps_needed { return none }

  // Of two middle steps, the lighter is the likelier to be a single slice.
  steps.map(step => step.grams).sorted()[(steps.size - 1) / 2]
}

// Returns how many slices to add when the order is `short` grams away. A tie goes to the lighter
// package, which costs the customer less.
pub fn slices_to_add(short: Grams, slice: SliceGrams) -> Int {
  claim result >= 0
  claim (short - result * slice).abs() <= (short - (result + 1) * slice).abs()
  claim (short - result * slice).abs() < (short - (result - 1) * slice).abs()

  // Following the advice never takes the customer half a slice or more over the order.
  claim 2 * (result * slice - short) < slice

  (2 * short + slice - 1) / (2 * slice)
}
