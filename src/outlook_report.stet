// Puts the monsoon outlook into words. It follows the report.
import ./forecast { Forecast, hour }
import ./network { Network }
import ./outlook { Concern, Outage, Outlook }
import ./replacement { Replacement }
import ./wording { section, village_names }

pub fn render(network: Network, monsoon: Forecast, outlook: Outlook) -> Text {
  towers = longest_first(outlook.towers).map(tower => {
    hours = if outlook.measured[tower] is none {
      "not measured"
    } else {
      outage_hours(monsoon, outlook.towers[tower])
    }

    "{network.towers[tower].name}: {hours}."
  })

  villages = longest_first(outlook.villages).map(village => {
    "{network.villages[village].name}: {outage_hours(monsoon, outlook.villages[village])}."
      + " At most {outlook.plan.cut_off[village].count()} after replacement."
  })

  batteries = outlook.plan.replacements.map((Replacement { tower, needed_by }) => {
    state = battery_state(outlook.candidates[tower])
    "{network.towers[tower].name}: {state}. Needed by {village_names(network, needed_by)}."
  })

  "\nMonsoon outlook, {monsoon.first_day} to {monsoon.date(monsoon.end() - 1)}\n"
    + (if villages.is_empty() { "  No village would be cut off.\n" } else { "" })
    + section("Towers that may go dark", towers)
    + section("Villages that may be cut off", villages)
    + section("Batteries to replace", batteries)
}

fn battery_state(concern: Concern) -> Text {
  match concern {
    :worn(likely) => "{likely}% of its rating"
    :may_be_worn(low, high) => "may be worn, at {low}-{high}% of its rating"
    :not_measured => "not measured, so test it first"
  }
}

// Returns the positions of the outages that have any hours at worst. Ties keep their order.
fn longest_first(outages: [Outage]) -> List<Size> {
  List<Size>
    .filled_by(outages.size, at => at)
    .filter(at => not outages[at].at_worst.is_empty())
    .sorted_by(at => -outages[at].at_worst.count())
}

fn outage_hours(monsoon: Forecast, outage: Outage) -> Text {
  first = outage.at_worst.first_from(0) else panic("only an outage that has hours is listed")
  "{outage.at_best.count()}-{outage.at_worst.count()} hours,"
    + " from {monsoon.label(first * hour)} at the earliest"
}
