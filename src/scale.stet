// Separates settled weights from bumps.

must only panic explicitly

// No counter scale comes near a tonne, and this bound keeps every price within 64 bits.
pub const max_grams = 1_000_000

pub type Grams = Int where 0 <= it <= max_grams

// How a scale behaves.
pub data Settings {
  // The heaviest load that it can weigh, which is at most 1,000,000.
  capacity_grams: u32 = 15_000,
  // How far apart the readings of a load at rest may be.
  wobble_grams: u32 = 2,
  // A weight this close to zero, such as that of crumbs, counts as an empty scale.
  empty_grams: u32 = 4,
  // How long the readings have to stay together before they count. After a bump, a load that's near
  // what the package weighed may take up to twice as long.
  settle_ms: u32 = 600,
  // The sensor counts as silent after this long without a reading.
  max_gap_ms: u32 = 250,
}

// Wobble mustn't make an empty scale look loaded, and it has to take at least three readings to
// settle.
pub fn Settings.is_valid(self) -> Bool {
  @wobble_grams <= @empty_grams < @capacity_grams <= max_grams and 0 < @max_gap_ms < @settle_ms
}

pub type ValidSettings = Settings where it.is_valid()

pub data Reading { at_ms: u64, grams: i32 }

pub type Load = silent | moving | overloaded | below_zero | empty | settled(Grams)

// The latest readings that came without a gap and stayed together.
data Run {
  start_ms: u64,
  end_ms: u64,
  // The range of the readings until the settling time was up.
  low: i32,
  high: i32,
  latest: i32,
  // When each earlier reading last gave way to another, by its grams. Unlike a list of the
  // readings, this doesn't grow with the sensor's rate.
  replaced_ms: Map<i32, u64> = Map(),
  // This is chosen once the run has lasted long enough, and is then kept, so that wobble doesn't
  // change a price.
  weight: i32? = none,
}

// How far a run has come. It has strayed if it was waited for, and its readings now fit no weight.
type Settling = waiting | settled | strayed

pub type Scale {
  pub readonly settings: ValidSettings,
  run: Run? = none,
  // The readings in `run`.
  pub readonly recent: ProofOnly<List<Reading>> = proof_only([]),
}
  claim if @run is some(run) { describes(run, @recent, @settings) } else { @recent.size == 0 }

spec fn describes(run: Run, readings: [Reading], settings: Settings) -> Bool {
  opaque

  lasted = run.end_ms - run.start_ms
  is_unbroken(readings, settings)
    and readings[0].at_ms == run.start_ms
    and remembers(run, readings)
    and run.start_ms <= run.end_ms
    and 0 <= run.high - run.low <= settings.wobble_grams
    and (any reading in readings { reading.grams == run.low })
    and (any reading in readings { reading.grams == run.high })
    and (if lasted < settings.settle_ms {
      every reading in readings { run.low <= reading.grams <= run.high }
    })
    and match run.weight {
      some(weight) => lasted >= settings.settle_ms
        and is_near_since(readings, weight, run.end_ms - settings.settle_ms, settings)
      none => lasted < 2 * settings.settle_ms
    }
}

spec fn remembers(run: Run, readings: [Reading]) -> Bool {
  readings.size > 0
    and readings[readings.size - 1] == Reading { at_ms: run.end_ms, grams: run.latest }
    and (every reading in readings { reading.at_ms <= run.end_ms })
    and (every i in 1..readings.size {
      readings[i - 1].grams == run.latest
        or (run.replaced_ms.get(readings[i - 1].grams) is some(at_ms)
          and at_ms >= readings[i].at_ms)
    })
    and every grams, at_ms in run.replaced_ms {
      any i in 1..readings.size {
        readings[i - 1].grams == grams and readings[i].at_ms == at_ms
      }
    }
}

spec fn is_unbroken(readings: [Reading], settings: Settings) -> Bool {
  opaque

  readings.size > 0 and every i in 1..readings.size {
    0 <= readings[i].at_ms - readings[i - 1].at_ms <= settings.max_gap_ms
  }
}

// Whether the reading at this position came after that time, or was still the latest then.
pub spec fn is_since(readings: [Reading], at: Int, since_ms: Int) -> Bool {
  not 0 < at + 1 < readings.size or readings[at + 1].at_ms > since_ms
}

spec fn is_near_since(readings: [Reading], weight: Int, since_ms: Int, settings: Settings) -> Bool {
  opaque

  every at, reading in readings {
    if is_since(readings, at, since_ms) { (reading.grams - weight).abs() <= settings.wobble_grams }
  }
}

// When the last settling time began. The readings since then span at least all of it.
pub spec fn settling_since(readings: [Reading], settings: Settings) -> Int {
  (readings.last()?.at_ms else 0) - settings.settle_ms
}

pub spec fn lasted_ms(readings: [Reading]) -> Int {
  if readings.size == 0 { 0 } else { readings[readings.size - 1].at_ms - readings[0].at_ms }
}

// What "settled" means: the readings ran without a gap for the settling time and up to now, and
// all of those of the last settling time were within the wobble of `weight`.
pub spec fn has_settled(readings: [Reading], weight: Int, now_ms: Int, settings: Settings) -> Bool {
  is_unbroken(readings, settings)
    and lasted_ms(readings) >= settings.settle_ms
    and is_current(readings, now_ms, settings)
    and is_near_since(readings, weight, settling_since(readings, settings), settings)
}

// The readings came within the wobble of this weight by the time that the settling time was up, and
// have stayed there.
pub spec fn rests_near(readings: [Reading], weight: Int, settings: Settings) -> Bool {
  readings.size > 0
    and is_near_since(readings, weight, readings[0].at_ms + settings.settle_ms, settings)
}

// Whether the next reading comes without a gap, and repeats one of the last settling time. A load
// that's still moving has to have stayed within the wobble too.
pub spec fn is_steady(scale: Scale, next: Reading) -> Bool {
  (readings, settings) = (scale.recent, scale.settings)
  is_current(readings, next.at_ms, settings)
    and (any at, reading in readings {
      reading.grams == next.grams and is_since(readings, at, settling_since(readings, settings))
    })
    and (scale.load(next.at_ms) is not :moving or every reading in readings {
      every other in readings { reading.grams - other.grams <= settings.wobble_grams }
    })
}

spec fn is_current(readings: [Reading], now_ms: Int, settings: Settings) -> Bool {
  readings.size > 0 and 0 <= now_ms - readings[readings.size - 1].at_ms <= settings.max_gap_ms
}

// What each kind of load says about the latest readings. Once they have lasted for twice the
// settling time, the load can't be called moving or silent.
pub spec fn is_load_of(load: Load, readings: [Reading], now_ms: Int, settings: Settings) -> Bool {
  opaque

  empty = Int(settings.empty_grams)
  wobble = Int(settings.wobble_grams)
  if not is_current(readings, now_ms, settings) { return load is :silent }
  if lasted_ms(readings) < settings.settle_ms { return load is :moving }

  match load {
    :silent => false
    :moving => lasted_ms(readings) < 2 * settings.settle_ms
    :settled(weight) =>
      has_settled(readings, weight, now_ms, settings) and empty < weight <= settings.capacity_grams
    :empty | :overloaded | :below_zero => every at, reading in readings {
      not is_since(readings, at, settling_since(readings, settings)) or match load {
        :overloaded => reading.grams + wobble > settings.capacity_grams
        :below_zero => reading.grams - wobble < -empty
        else => -empty - wobble <= reading.grams <= empty + wobble
      }
    }
  }
}

// The load is settled and could have this weight, which is in the scale's range.
pub spec fn allows(scale: Scale, weight: Int, now_ms: u64) -> Bool {
  scale.settings.empty_grams < weight <= scale.settings.capacity_grams
    and has_settled(scale.recent, weight, now_ms, scale.settings)
}

// The load now counts as this weight if the readings allow that, and is otherwise as it was.
pub spec fn prefers(before: Scale, weight: Int, now_ms: u64, after: Scale) -> Bool {
  if not allows(before, weight, now_ms) { return after.load(now_ms) == before.load(now_ms) }
  after.load(now_ms) is :settled(gross) and gross == weight
}

pub fn Scale.new(settings: ValidSettings) -> Scale { Scale { settings } }

// Takes in a reading. If the load comes to rest within the wobble of one of `own_weights`,
// it's given the first such weight, so that a package weighs just the same after a bump as before
// it.
pub fn Scale.read(edit self, reading: Reading, own_weights: [Grams]) {
  // `recent` always holds the latest readings, with none left out.
  claim @recent == old @recent + [reading] or @recent == [reading]
  claim if is_steady(old self, reading) { @recent == old @recent + [reading] }
  claim @settings == old @settings

  // Only one of those weights is waited for.
  claim if @load(reading.at_ms) is :moving and lasted_ms(@recent) >= @settings.settle_ms {
    any weight in own_weights { rests_near(@recent, weight, @settings) }
  }

  // A load settles at no other weight while it rests near one of those.
  claim if (old self).load(reading.at_ms) is :moving and @load(reading.at_ms) is :settled(gross) {
    every at, weight in own_weights {
      is_near = rests_near(@recent, weight, @settings)
        or has_settled(@recent, weight, reading.at_ms, @settings)
      if is_near and weight > @settings.empty_grams {
        any chosen in 0..=at { own_weights[chosen] == gross }
      }
    }
  }

  Reading { at_ms, grams } = reading
  if edit @run is some(run)
      and run.add(reading, @settings)
      and run.settle(own_weights, @settings) is not :strayed {
    @recent = proof_only(@recent + [reading])
  } else {
    @run = Run { start_ms: at_ms, end_ms: at_ms, low: grams, high: grams, latest: grams }
    @recent = proof_only([reading])
  }
}

// Whether the load has settled, with every reading of the last settling time within the wobble of
// this weight.
pub fn Scale.could_weigh(self, weight: Grams) -> Bool {
  claim if @recent.last() is some(latest) {
    result
      == (@load(latest.at_ms) is not :moving
        and has_settled(@recent, weight, latest.at_ms, @settings))
  }

  @run is some(run) and run.weight is not none and run.fits(i32(weight), @settings)
}

// Whether the load could be given this weight. It can't have one that's out of range, since only a
// reading can take a package away.
pub fn Scale.can_count_as(self, weight: Grams) -> Bool {
  claim every now_ms: u64 {
    if @load(now_ms) is :settled(_) { result == allows(self, weight, now_ms) }
  }

  @settings.empty_grams < weight <= @settings.capacity_grams and @could_weigh(weight)
}

// Gives a load that has already settled the first of these weights that it can count as, if any.
pub fn Scale.prefer(edit self, own_weights: [Grams]) {
  claim @recent == old @recent and @settings == old @settings
  claim every now_ms: u64 {
    if (old self).load(now_ms) is :settled(_) {
      if any weight in own_weights { allows(old self, weight, now_ms) } {
        @load(now_ms) is :settled(gross)
          and own_weights.has(gross)
          and allows(old self, gross, now_ms)
      } else {
        identical(self, old self)
      }
    }
  }

  weight = own_weights.first_where(own => @can_count_as(own)) else return
  if edit @run is some(run) { run.weight = i32(weight) }
}

pub fn Scale.load(self, now_ms: u64) -> Load {
  claim if result is :settled(weight) {
    has_settled(@recent, weight, now_ms, @settings)
      and @settings.empty_grams < weight <= @settings.capacity_grams
  }

  claim is_load_of(result, @recent, now_ms, @settings)

  run = @run else return :silent
  if not run.is_fresh(now_ms, @settings) { return :silent }

  weight = Int(run.weight else return :moving)
  if weight > @settings.capacity_grams { return :overloaded }
  if weight > @settings.empty_grams { return :settled(weight) }
  if weight < -Int(@settings.empty_grams) { :below_zero } else { :empty }
}

// A clock that went backward counts as a gap, since it hides how old the run is.
fn Run.is_fresh(self, now_ms: u64, settings: Settings) -> Bool {
  now_ms >= @end_ms and now_ms - @end_ms <= settings.max_gap_ms
}

fn Run.is_time_up(self, settings: Settings) -> Bool {
  @end_ms >= @start_ms and @end_ms - @start_ms >= settings.settle_ms
}

// Returns false if the reading can't be part of this run.
fn Run.add(edit self, reading: Reading, settings: Settings) -> Bool {
  Reading { at_ms, grams } = reading
  if not @is_fresh(at_ms, settings) { return false }

  if @weight is some(weight) {
    if (Int(grams) - weight).abs() > settings.wobble_grams { return false }
  } else if not @is_time_up(settings) {
    (@low, @high) = (min(@low, grams), max(@high, grams))
    if Int(@high) - @low > settings.wobble_grams { return false }
  }

  if grams != @latest { @replaced_ms[@latest] = at_ms }
  (@latest, @end_ms) = (grams, at_ms)
  true
}

// Chooses the weight once the settling time is up. The run may have begun with the end of a bump,
// so one of the package's own weights that the readings had come to by then is given a settling
// time of its own.
fn Run.settle(edit self, own_weights: [Grams], settings: Settings) -> Settling {
  if @weight is not none { return :settled }
  if not @is_time_up(settings) { return :waiting }

  middle = i32((Int(@low) + @high).floor_div(2))
  for at, weight in own_weights {
    invariant every earlier in own_weights[..at] {
      not @fits(i32(earlier), settings)
        and (earlier <= settings.empty_grams
          or not @is_near_since(i32(earlier), @start_ms + settings.settle_ms, settings))
    }

    if @fits(i32(weight), settings) {
      @weight = i32(weight)
      return :settled
    }

    // An empty scale is empty at either weight, so it needn't wait.
    is_empty = max(weight, Int(middle).abs()) <= settings.empty_grams
    if not is_empty and @is_near_since(i32(weight), @start_ms + settings.settle_ms, settings) {
      return :waiting
    }
  }

  if not @fits(middle, settings) { return :strayed }

  @weight = middle
  :settled
}

// Whether every reading of the last settling time is within the wobble of this weight.
fn Run.fits(self, weight: i32, settings: Settings) -> Bool {
  proved require @is_time_up(settings)

  @is_near_since(weight, @end_ms - settings.settle_ms, settings)
}

fn Run.is_near_since(self, weight: i32, since_ms: u64, settings: Settings) -> Bool {
  (Int(@latest) - weight).abs() <= settings.wobble_grams
    and @replaced_ms.all(
      (grams, at_ms) => at_ms <= since_ms or (Int(grams) - weight).abs() <= settings.wobble_grams
    )
}
