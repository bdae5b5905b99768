// Returns the load after readings that are 100 ms apart.
fn load_after(readings: [i32], own_weights: [Grams] = []) -> Load {
  var scale = Scale.new(Settings {}), at_ms: u64 = 0
  for grams in readings {
    at_ms += 100
    scale.read(Reading { at_ms, grams }, own_weights)
  }

  scale.load(at_ms)
}

fn steady(grams: i32) -> List<i32> { List.filled(7, grams) }

test "a weight settles after exactly the settling time" {
  expect load_after([]) == :silent
  expect load_after(steady(200)[..6]) == :moving
  expect load_after(steady(200)) == :settled(200)
}

test "wobble settles in its middle, and then doesn't change the weight" {
  wobbling: List<i32> = [199, 201, 200, 199, 201, 200, 201]
  expect load_after(wobbling) == :settled(200)
  expect load_after(wobbling + [202, 198]) == :settled(200)
  expect load_after(wobbling + [each(197, 203)]) == :moving
}

test "a bump starts the settling time again" {
  bumped = steady(200) + [900]
  expect load_after(bumped + steady(200)[..6]) == :moving
  expect load_after(bumped + steady(200)) == :settled(200)
}

test "a trembling hand or a slow pour never settles" {
  expect load_after(List.filled_by(50, i => i32(700 + i % 2 * 3))) == :moving
  expect load_after(List.filled_by(50, i => i32(100 + i))) == :moving
}

test "an own weight counts only if every reading of the last settling time is near it" {
  expect load_after(steady(202), [150, 200, 201]) == :settled(200)
  expect load_after(steady(203), [200]) == :settled(203)
  expect load_after(steady(202)[..6] + [203], [200]) == :settled(202)
}

test "an own weight that a load comes to in time gets a whole settling time of its own" {
  lead_in = List.filled(each(1..=6), i32(203))
  expect load_after(lead_in + steady(202)[..6], [200]) == :moving
  expect load_after(lead_in + steady(202), [200]) == :settled(200)
  expect load_after(steady(203) + steady(202), [200]) == :settled(203)
}

test "a load that's waited for may wobble anywhere near an own weight" {
  expect load_after(steady(197)[..6] + [199, 201, 201, 199, 201, 199, 201], [200]) == :settled(200)
}

test "a load that doesn't stay near an own weight settles where it would have" {
  waiting = [203] + steady(202)[..6]
  expect load_after(waiting + [each(203, 204)], [200]) == :settled(202)
  expect load_after(waiting + [205], [200]) == :moving
  expect load_after(waiting + steady(205), [200]) == :settled(205)
}

test "the first own weight that a load rests near wins, whatever led up to it" {
  expect load_after([199] + steady(201), [203, 200]) == :settled(203)
  expect load_after([199, 201] + steady(200), [203, 198, 202]) == :settled(198)
  expect load_after([199, 201] + steady(200)[..5] + [201], [198, 202]) == :settled(202)
}

test "an empty scale doesn't wait for zero" {
  expect load_after([3] + steady(1)[..6], [0]) == :empty
}

test "a stray reading counts until the next one comes" {
  var scale = Scale.new(Settings {})
  scale.read(Reading { at_ms: 0, grams: 203 }, [])
  for at_ms in [250, 500, 750, 849] { scale.read(Reading { at_ms: u64(at_ms), grams: 202 }, []) }
  expect scale.load(849) == :settled(202) and not scale.could_weigh(200)
  scale.read(Reading { at_ms: 850, grams: 202 }, [])
  expect scale.could_weigh(200)
}

test "the ends of the scale's range" {
  expect load_after(steady(each(-4, 0, 4))) == :empty
  expect load_after(steady(5)) == :settled(5)
  expect load_after(steady(15_000)) == :settled(15_000)
  expect load_after(steady(each(15_001, i32.max_value()))) == :overloaded
  expect load_after(steady(each(-5, i32.min_value()))) == :below_zero
}

test "a gap, or a clock that goes backward, unsettles the weight" {
  var scale = Scale.new(Settings {})
  for i in 0..7 { scale.read(Reading { at_ms: u64(i * 100), grams: 200 }, []) }
  expect scale.load(850) == :settled(200)

  at_ms: u64 = each(851, 599)
  expect scale.load(at_ms) == :silent
  scale.read(Reading { at_ms, grams: 200 }, [])
  expect scale.load(at_ms) == :moving
}

test "many readings in the same instant don't settle" {
  var scale = Scale.new(Settings {})
  for _ in 0..100 { scale.read(Reading { at_ms: 5, grams: 200 }, []) }
  expect scale.load(5) == :moving
}
