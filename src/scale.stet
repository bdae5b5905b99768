// Separates settled weights from bumps.

must only panic explicitly

// No counter scale comes near a tonne, and this bound keeps every price within 64 bits.
pub const max_grams = 1_000_000

pub type Grams = Int where 0 <= it <= max_grams

// How a scale behaves.
pub data Settings {
  // The heaviest load that it can weigh, which is at most 1,000,000.
  capacity_grams: u32 = 15_000,
  // How far apart the readings of a load at rest may be.
  wobble_grams: u32 = 2,
  // A weight this close to zero, such as that of crumbs, counts as an empty scale.
  empty_grams: u32 = 4,
  // How long the readings have to stay together before they count.
  settle_ms: u32 = 600,
  // The sensor counts as silent after this long without a reading.
  max_gap_ms: u32 = 250,
}

// Wobble mustn't make an empty scale look loaded, and it has to take at least three readings to
// settle.
pub fn Settings.is_valid(self) -> Bool {
  @wobble_grams <= @empty_grams < @capacity_grams <= max_grams and 0 < @max_gap_ms < @settle_ms
}

pub type ValidSettings = Settings where it.is_valid()

pub data Reading { at_ms: u64, grams: i32 }

pub type Load = silent | moving | overloaded | below_zero | empty | settled(Grams)

// The latest readings that came without a gap and stayed together. `weight` is chosen once they
// have lasted long enough, and is then kept, so that wobble doesn't change a price.
data Run { start_ms: u64, end_ms: u64, low: i32, high: i32, weight: i32? = none }

pub type Scale {
  pub readonly settings: ValidSettings,
  run: Run? = none,
  // The readings in `run`.
  pub readonly recent: ProofOnly<List<Reading>> = proof_only([]),
}
  claim if @run is some(run) { describes(run, @recent, @settings) } else { @recent.size == 0 }

spec fn describes(run: Run, readings: [Reading], settings: Settings) -> Bool {
  is_unbroken(readings, settings)
    and readings[0].at_ms == run.start_ms
    and readings[readings.size - 1].at_ms == run.end_ms
    and run.start_ms <= run.end_ms
    and every reading in readings { run.low <= reading.grams <= run.high }
    and (any reading in readings { reading.grams == run.low })
    and (any reading in readings { reading.grams == run.high })
    and match run.weight {
      some(weight) => run.end_ms - run.start_ms >= settings.settle_ms
        and run.high - weight <= settings.wobble_grams
        and weight - run.low <= settings.wobble_grams
      none => run.end_ms - run.start_ms < settings.settle_ms
        and run.high - run.low <= settings.wobble_grams
    }
}

spec fn is_unbroken(readings: [Reading], settings: Settings) -> Bool {
  readings.size > 0 and every i in 1..readings.size {
    0 <= readings[i].at_ms - readings[i - 1].at_ms <= settings.max_gap_ms
  }
}

// What "settled" means: the readings ran without a gap for the settling time and up to now, and
// all of them were within the wobble of `weight`.
pub spec fn has_settled(readings: [Reading], weight: Int, now_ms: Int, settings: Settings) -> Bool {
  is_unbroken(readings, settings)
    and readings[readings.size - 1].at_ms - readings[0].at_ms >= settings.settle_ms
    and 0 <= now_ms - readings[readings.size - 1].at_ms <= settings.max_gap_ms
    and every reading in readings { (reading.grams - weight).abs() <= settings.wobble_grams }
}

// Whether the next reading comes without a gap, and repeats one of those before it.
pub spec fn is_steady(readings: [Reading], next: Reading, settings: Settings) -> Bool {
  is_current(readings, next.at_ms, settings)
    and any reading in readings { reading.grams == next.grams }
}

spec fn is_current(readings: [Reading], now_ms: Int, settings: Settings) -> Bool {
  readings.size > 0 and 0 <= now_ms - readings[readings.size - 1].at_ms <= settings.max_gap_ms
}

// What each kind of load says about the latest readings. Once they have lasted for the settling
// time, the load can't be called moving or silent.
pub spec fn is_load_of(load: Load, readings: [Reading], now_ms: Int, settings: Settings) -> Bool {
  empty = Int(settings.empty_grams)
  wobble = Int(settings.wobble_grams)
  if not is_current(readings, now_ms, settings) { return load is :silent }
  if readings[readings.size - 1].at_ms - readings[0].at_ms < settings.settle_ms {
    return load is :moving
  }

  match load {
    :silent | :moving => false
    :settled(weight) =>
      has_settled(readings, weight, now_ms, settings) and empty < weight <= settings.capacity_grams
    :empty => every reading in readings { -empty - wobble <= reading.grams <= empty + wobble }
    :overloaded => every reading in readings { reading.grams + wobble > settings.capacity_grams }
    :below_zero => every reading in readings { reading.grams - wobble < -empty }
  }
}

// The settled load now has the first of these weights that's in range and that the readings allow.
// If there's none, it's as it was.
pub spec fn prefers(before: Scale, weights: [Int], now_ms: u64, after: Scale) -> Bool {
  settings = before.settings
  allowed = weights.first_where(
    weight => settings.empty_grams < weight <= settings.capacity_grams
      and has_settled(before.recent, weight, now_ms, settings)
  )
  if allowed is some(weight) {
    after.load(now_ms) is :settled(counted) and counted == weight
  } else {
    after.load(now_ms) == before.load(now_ms)
  }
}

pub fn Scale.new(settings: ValidSettings) -> Scale { Scale { settings } }

// Takes in a reading. If the load settles within the wobble of one of the `expected` weights, it's
// given the first such weight, so that a package weighs just the same after a bump as before it.
pub fn Scale.read(edit self, reading: Reading, expected: [Grams]) {
  // `recent` always holds the latest readings, with none left out.
  claim @recent == old @recent + [reading] or @recent == [reading]
  claim if is_steady(old @recent, reading, @settings) { @recent == old @recent + [reading] }
  claim @settings == old @settings

  Reading { at_ms, grams } = reading
  if @run is some(run) and run.is_continued_by(reading, @settings) {
    var longer = Run { ..run, end_ms: at_ms, low: min(run.low, grams), high: max(run.high, grams) }
    if longer.weight is none and at_ms - run.start_ms >= @settings.settle_ms {
      longer.weight = longer.choose_weight(expected, @settings.wobble_grams)
    }

    @run = longer
    @recent = proof_only(@recent + [reading])
  } else {
    @run = Run { start_ms: at_ms, end_ms: at_ms, low: grams, high: grams }
    @recent = proof_only([reading])
  }
}

// Whether the load has settled, with every reading within the wobble of this weight.
pub fn Scale.could_weigh(self, weight: Grams) -> Bool {
  claim if @recent.last() is some(latest) {
    result == has_settled(@recent, weight, latest.at_ms, @settings)
  }

  @run is some(run) and run.weight is not none and run.fits(weight, @settings.wobble_grams)
}

// Gives the load this weight if it could have it, for one that's only known after it has settled.
// That never empties or overloads the scale, since only a reading can take a package away.
pub fn Scale.prefer(edit self, weight: Grams) {
  if not @settings.empty_grams < weight <= @settings.capacity_grams { return }
  if @could_weigh(weight) and @run is some(run) { @run = Run { ..run, weight: i32(weight) } }
}

pub fn Scale.load(self, now_ms: u64) -> Load {
  claim if result is :settled(weight) {
    has_settled(@recent, weight, now_ms, @settings)
      and @settings.empty_grams < weight <= @settings.capacity_grams
  }

  claim is_load_of(result, @recent, now_ms, @settings)

  run = @run else return :silent
  if not run.is_fresh(now_ms, @settings) { return :silent }

  weight = Int(run.weight else return :moving)
  if weight > @settings.capacity_grams { return :overloaded }
  if weight > @settings.empty_grams { return :settled(weight) }
  if weight < -Int(@settings.empty_grams) { :below_zero } else { :empty }
}

// A clock that went backward counts as a gap, since it hides how old the run is.
fn Run.is_fresh(self, now_ms: u64, settings: Settings) -> Bool {
  now_ms >= @end_ms and now_ms - @end_ms <= settings.max_gap_ms
}

fn Run.is_continued_by(self, reading: Reading, settings: Settings) -> Bool {
  grams = Int(reading.grams)
  spread = match @weight {
    some(weight) => (grams - weight).abs()
    none => max(grams, @high) - min(grams, @low)
  }

  @is_fresh(reading.at_ms, settings) and spread <= settings.wobble_grams
}

fn Run.fits(self, weight: Grams, wobble: u32) -> Bool {
  @high - weight <= wobble and weight - @low <= wobble
}

fn Run.choose_weight(self, expected: [Grams], wobble: u32) -> i32 {
  for weight in expected {
    if @fits(weight, wobble) { return i32(weight) }
  }

  i32((Int(@low) + @high).floor_div(2))
}
