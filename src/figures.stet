// A battery's estimate, rounded as the ranking prints it.
import ./battery { Estimate }
import ./network { Equipment, TowerId }

// The times are in tenths of an hour.
pub data Figures { tower: TowerId, low: Size, likely: Size, high: Size, percent_of_rating: Int }

pub fn Figures.new(tower: TowerId, equipment: Equipment, estimate: Estimate) -> Figures {
  require estimate.at_least >= 0

  // The range is rounded outward, so it still holds the real endurance.
  claim result.low * 6 <= estimate.at_least and result.high * 6 >= estimate.at_most

  rated_minutes = F64(equipment.battery_wh * 60) / F64(equipment.load_watts)
  percent = (100.0 * F64(estimate.likely) / rated_minutes).round()
  Figures {
    tower,
    low: estimate.at_least / 6,
    likely: (estimate.likely + 3) / 6,
    high: estimate.at_most.ceil_div(6),
    percent_of_rating: percent.to_int() else panic("a rating is never zero"),
  }
}
