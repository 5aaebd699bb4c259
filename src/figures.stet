// A battery's estimate, rounded as the ranking prints it, and whether that shows it to be worn.
import ./battery { Estimate }
import ./network { Equipment, TowerId }

const worn_below_percent = 80

// The times are in tenths of an hour.
pub data Figures { tower: TowerId, low: Size, likely: Size, high: Size, percent_of_rating: Int }

pub fn Figures.new(tower: TowerId, equipment: Equipment, estimate: Estimate) -> Figures {
  require estimate.at_least >= 0

  // The range is rounded outward, so it still holds the real endurance.
  claim result.low * 6 <= estimate.at_least and result.high * 6 >= estimate.at_most

  rated_minutes = F64(equipment.battery_wh * 60) / F64(equipment.load_watts)
  percent = (100.0 * F64(estimate.likely) / rated_minutes).round()
  Figures {
    tower,
    low: estimate.at_least / 6,
    likely: (estimate.likely + 3) / 6,
    high: estimate.at_most.ceil_div(6),
    percent_of_rating: percent.to_int() else panic("a rating is never zero"),
  }
}

pub type Wear = worn | may_be_worn(low_percent: Int, high_percent: Int) | sound

// A battery that holds this many milliwatt-hours lies in the printed range.
pub spec fn Figures.allows(self, equipment: Equipment, capacity: Int) -> Bool {
  load = equipment.load_watts * 1000
  @low * load <= capacity * 10 <= @high * load
}

pub spec fn is_really_worn(equipment: Equipment, capacity: Int) -> Bool {
  capacity < equipment.battery_wh * 800
}

// Goes by the whole range, since after a short trial the likely figure can be far from the truth.
pub fn Figures.wear(self, equipment: Equipment) -> Wear {
  // Rule 9: whatever the battery really holds, what's said of it is true.
  claim every capacity: Int {
    if @allows(equipment, capacity) {
      match result {
        :worn => is_really_worn(equipment, capacity)
        :may_be_worn(low, high) =>
          low * equipment.battery_wh * 10 <= capacity <= high * equipment.battery_wh * 10
        :sound => not is_really_worn(equipment, capacity)
      }
    }
  }

  low_percent = @low * equipment.load_watts * 10 / equipment.battery_wh
  high_percent = (@high * equipment.load_watts * 10).ceil_div(equipment.battery_wh)
  if low_percent >= worn_below_percent { return :sound }
  if high_percent < worn_below_percent { :worn } else { :may_be_worn(low_percent, high_percent) }
}
