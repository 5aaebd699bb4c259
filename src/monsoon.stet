// When a battery would run out in the monsoon. Hours count from the monsoon's first midnight, and
// energy is in milliwatt-hours.
import bitset { BitSet }
import ./forecast { Forecast, Percent }
import ./network { Equipment }

pub fn hours_in(monsoon: Forecast) -> Size { monsoon.sun_percent.size * 24 }

// A battery as it really is: what it holds, and what its panel gives in each hour.
pub spec data RealBattery { capacity: Int, supply: List<Int> }

spec fn RealBattery.charge_after(self, load: Int, hours: Int) -> Int {
  decreases hours

  if hours <= 0 { return @capacity }
  gain = (@supply.get(hours - 1) else 0) - load
  max(min(@charge_after(load, hours - 1) + gain, @capacity), 0)
}

pub spec fn RealBattery.is_dark(self, equipment: Equipment, hour: Int) -> Bool {
  @charge_after(equipment.load_watts * 1000, hour + 1) == 0
}

pub spec fn RealBattery.gets_at_least(
  self,
  monsoon: Forecast,
  equipment: Equipment,
  share: Int,
) -> Bool {
  @supply.size == monsoon.sun_percent.size * 24
    and every hour, supply in @supply { supply >= monsoon.output_in(equipment, hour) * share / 100 }
}

pub spec fn RealBattery.gets_at_most(
  self,
  monsoon: Forecast,
  equipment: Equipment,
  share: Int,
) -> Bool {
  @supply.size == monsoon.sun_percent.size * 24
    and every hour, supply in @supply { supply <= monsoon.output_in(equipment, hour) * share / 100 }
}

// Returns the hours that end with the battery empty, if it starts full and gets this share of the
// sunshine.
pub fn dark_hours(
  monsoon: Forecast,
  equipment: Equipment,
  capacity: Size,
  share: Percent,
) -> BitSet {
  claim every hour: Int {
    if result.has(hour) { 0 <= hour < monsoon.sun_percent.size * 24 }
  }

  // A battery that's at least as well off is dark in no other hour.
  claim every real: RealBattery {
    if real.capacity >= capacity and real.gets_at_least(monsoon, equipment, share) {
      every hour in 0..real.supply.size {
        if real.is_dark(equipment, hour) { result.has(hour) }
      }
    }
  }

  // One that's no better off is dark in all of these.
  claim every real: RealBattery {
    if real.capacity <= capacity and real.gets_at_most(monsoon, equipment, share) {
      every hour in 0..real.supply.size {
        if result.has(hour) { real.is_dark(equipment, hour) }
      }
    }
  }

  var dark = BitSet.new(), charge: Int = capacity
  for hour in 0..hours_in(monsoon) {
    invariant every earlier: Int {
      if dark.has(earlier) { 0 <= earlier < hour }
    }

    invariant every real: RealBattery {
      if real.capacity >= capacity and real.gets_at_least(monsoon, equipment, share) {
        real.charge_after(equipment.load_watts * 1000, hour) >= charge
          and every earlier in 0..hour {
            if real.is_dark(equipment, earlier) { dark.has(earlier) }
          }
      }
    }

    invariant every real: RealBattery {
      if real.capacity <= capacity and real.gets_at_most(monsoon, equipment, share) {
        real.charge_after(equipment.load_watts * 1000, hour) <= charge
          and every earlier in 0..hour {
            if dark.has(earlier) { real.is_dark(equipment, earlier) }
          }
      }
    }

    supply = monsoon.panel_milliwatts(equipment, hour * 60) * share / 100
    charge = (charge + supply - equipment.load_watts * 1000).clamp(0, capacity)
    if charge == 0 { dark.add(hour) }
  }

  dark
}
