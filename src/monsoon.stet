// When a battery would run out in the monsoon. Hours count from the monsoon's first midnight, and
// energy is in milliwatt-hours.
import bitset { BitSet }
import ./forecast { Forecast, Percent }
import ./network { Equipment }

pub fn hours_in(monsoon: Forecast) -> Size { monsoon.sun_percent.size * 24 }

// Returns the hours that end with the battery empty, if it starts full and gets this share of the
// sunshine.
pub fn dark_hours(
  monsoon: Forecast,
  equipment: Equipment,
  capacity: Size,
  share: Percent,
) -> BitSet {
  var dark = BitSet.new(), charge: Int = capacity
  for hour in 0..hours_in(monsoon) {
    supply = monsoon.panel_milliwatts(equipment, hour * 60) * share / 100
    charge = (charge + supply - equipment.load_watts * 1000).clamp(0, capacity)
    if charge == 0 { dark.add(hour) }
  }

  dark
}
