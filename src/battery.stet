// What a falling voltage says about a battery. Its voltage is taken to fall evenly as it's drained.

pub type Millivolts = Int where 0 <= it <= 100_000

pub const full: Millivolts = 25_600
pub const empty: Millivolts = 22_800  // The tower goes dark here.

// A tower's meter rounds to the nearest step, so a difference of two readings can be a step off.
pub const meter_step = 10

// The voltage before and after some minutes without charging.
pub data Discharge { minutes: Size, from: Millivolts, to: Millivolts } where minutes > 0

// How many minutes a full battery would run its tower.
pub data Estimate { at_least: Int, likely: Int, at_most: Int }

// The battery as it really is, in microvolts, which the meter only approximates.
pub spec data Truth { start: Int, fall_per_minute: Int }

pub spec fn Truth.after(self, minutes: Int) -> Int { @start - @fall_per_minute * minutes }

// The meter could show this reading after these minutes.
pub spec fn Truth.reads(self, minutes: Int, reading: Int) -> Bool {
  (@after(minutes) - reading * 1000).abs() <= 5000
}

// This battery could have given these readings.
pub spec fn Truth.explains(self, discharge: Discharge) -> Bool {
  @fall_per_minute >= 0 and @reads(0, discharge.from) and @reads(discharge.minutes, discharge.to)
}

// The lowest that the voltage could be once the battery has run for `minutes` in all.
pub fn Discharge.lowest_after(self, minutes: Int) -> Int {
  require minutes >= @minutes
  claim every truth: Truth {
    if truth.explains(self) { truth.after(minutes) >= result * 1000 }
  }

  further_drop = (@largest_drop() * (minutes - @minutes)).ceil_div(@minutes)
  prove every truth: Truth {
    if truth.explains(self) {
      truth.fall_per_minute * (minutes - @minutes) <= further_drop * 1000
    }
  } by {
    scales(
      truth.fall_per_minute,
      @minutes,
      minutes - @minutes,
      @largest_drop() * 1000,
      further_drop * 1000,
    )
  }

  @to - meter_step / 2 - further_drop
}

// A limit on the fall in one length of time gives a limit on the fall in another.
proof fn scales(rate: Int, time: Int, other_time: Int, limit: Int, other_limit: Int) {
  require time > 0 and other_time >= 0
  require rate * time <= limit and limit * other_time <= other_limit * time
  claim rate * other_time <= other_limit
}

// Returns none if the voltage fell by too little for the meter to be sure that it fell at all.
pub fn Discharge.estimate(self) -> Estimate? {
  claim (result is none) == (@from - @to <= 10)
  claim if result is some(estimate) { estimate.at_least <= estimate.likely <= estimate.at_most }

  // The real battery isn't empty before `at_least`, and is by `at_most`. The fall from 25.60 V to
  // 22.80 V is written out, so that this also judges the constants.
  claim if result is some(estimate) {
    every truth: Truth {
      if truth.explains(self) {
        truth.fall_per_minute * estimate.at_least <= 2_800_000
          and truth.fall_per_minute * estimate.at_most >= 2_800_000
      }
    }
  }

  drop = @from - @to
  if drop <= meter_step { return none }
  scaled = (full - empty) * @minutes
  at_least = scaled / @largest_drop()
  at_most = scaled.ceil_div(drop - meter_step)

  // Without this step the proof needs a long search, which any nearby edit can upset.
  prove every truth: Truth {
    if truth.explains(self) {
      truth.fall_per_minute * at_least <= 2_800_000 and truth.fall_per_minute * at_most >= 2_800_000
    }
  }

  Estimate { at_least, likely: scaled / drop, at_most }
}

// A voltage that seems to have risen counts as level.
fn Discharge.largest_drop(self) -> Int { max(@from - @to, 0) + meter_step }
