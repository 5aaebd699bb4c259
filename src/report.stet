// Puts a campaign into words: a line for each event, and the report at the end.
import unicode
import ./attendance { Attendance, minutes_between_checks }
import ./battery { Estimate, Millivolts }
import ./campaign { Campaign, Event }
import ./figures { Figures }
import ./forecast { Forecast, hour }
import ./network { Equipment, TowerId, VillageId }
import ./outlook { Outage, Outlook }
import ./replacement { Replacement }
import ./scheduler { Obstacle, blocker }
import ./trial { Ending, Trial }

data Ranked { trial: Trial, estimate: Estimate, figures: Figures }

pub fn event_line(campaign: Campaign, event: Event) -> Text {
  what = match event.change {
    :started(kind) => "{kind.name} trial started"
    :ended(ending) => "trial ended: {ending_reason(campaign, ending)}"
    :recharged => "full again"
  }

  "{campaign.forecast.label(event.at)}  {tower_name(campaign, event.tower)}: {what}"
}

pub fn render(campaign: Campaign) -> Text {
  var shortened = List<Text>(), skipped = List<Text>(), not_recharged = List<Text>()
  var silent = List<Text>(), not_chosen = List<Text>()
  for id, tower in campaign.roster.network.towers {
    if campaign.attendance[id].is_worth_reporting() {
      silent.push("{tower.name}: {silence(campaign.forecast, campaign.attendance[id])}")
    }

    match campaign.outcome(id) {
      :not_chosen => not_chosen.push(tower.name)
      :skipped(obstacle) => skipped.push("{tower.name}: {skip_reason(campaign, id, obstacle)}.")
      :tested(trial, is_recharged) => {
        remarks = remarks_on(campaign, trial)
        if not remarks.is_empty() { shortened.push("{tower.name}: {remarks.join(" ")}") }
        if not is_recharged {
          expiry = campaign.forecast.label(trial.ordered_until)
          not_recharged.push("{tower.name}: No pause order lasts past {expiry}.")
        }
      }
    }
  }

  ranking(campaign, rank(campaign))
    + section("Shortened", shortened)
    + section("Skipped", skipped)
    + section("Not seen full again, so check these", not_recharged)
    + section("Stopped answering, so check these", silent)
    + section("Not chosen for this run", on_one_line(not_chosen))
}

// Returns the batteries that have an estimate, weakest first.
fn rank(campaign: Campaign) -> List<Ranked> {
  var ranked = List<Ranked>()
  for id, tower in campaign.roster.network.towers {
    if campaign.outcome(id) is :tested(trial, _) and trial.estimate() is some(estimate) {
      ranked.push(Ranked { trial, estimate, figures: Figures(id, tower.equipment, estimate) })
    }
  }

  ranked.sort_by(row => row.estimate.likely)
  ranked
}

fn ranking(campaign: Campaign, ranked: [Ranked]) -> Text {
  if ranked.is_empty() { return "No battery's endurance could be estimated.\n" }

  var rows: List<List<Text>> = [
    ["#", "Tower", "Hours", "Range", "Of rating", "Trial", "Started", "Measured"],
  ]
  for at, Ranked { trial, figures, .. } in ranked {
    seen = trial.discharge else panic("an estimate comes from a discharge")
    rows.push([
      "{at + 1}",
      tower_name(campaign, trial.tower),
      tenths(figures.likely),
      "{tenths(figures.low)}-{tenths(figures.high)}",
      "{figures.percent_of_rating}%",
      "{trial.kind.name}",
      campaign.forecast.label(trial.started),
      "{duration(seen.minutes)} to {volts(seen.to)}",
    ])
  }

  "Battery endurance, weakest first\n"
    + unicode.format_table(rows, [:right, :left, :right, :right, :right, :left, :left, :right])
}

// Returns what follows the report when there's a monsoon to look ahead to.
pub fn render_outlook(campaign: Campaign, monsoon: Forecast) -> Text {
  outlook = Outlook(campaign.roster.network, monsoon, rank(campaign).map(row => row.figures))
  towers = longest_first(outlook.towers).map(tower => {
    hours = if outlook.measured[tower] is none {
      "not measured"
    } else {
      outage_hours(monsoon, outlook.towers[tower])
    }

    "{tower_name(campaign, tower)}: {hours}."
  })

  villages = longest_first(outlook.villages).map(village => {
    "{village_name(campaign, village)}: {outage_hours(monsoon, outlook.villages[village])}."
      + " At most {outlook.plan.cut_off[village].count()} after replacement."
  })

  batteries = outlook.plan.replacements.map((Replacement { tower, needed_by }) => {
    state = battery_state(campaign.roster.network.towers[tower].equipment, outlook.measured[tower])
    names = needed_by.map(village => village_name(campaign, village))
    "{tower_name(campaign, tower)}: {state}. Needed by {names.join(", ")}."
  })

  "\nMonsoon outlook, {monsoon.first_day} to {monsoon.date(monsoon.end() - 1)}\n"
    + (if villages.is_empty() { "  No village would be cut off.\n" } else { "" })
    + section("Towers that may go dark", towers)
    + section("Villages that may be cut off", villages)
    + section("Batteries to replace", batteries)
}

fn battery_state(equipment: Equipment, measured: Figures?) -> Text {
  figures = measured else return "not measured, so test it first"
  match figures.wear(equipment) {
    :worn => "{figures.percent_of_rating}% of its rating"
    :may_be_worn(low, high) => "may be worn, at {low}-{high}% of its rating"
    :sound => panic("a battery that's known to be sound isn't listed")
  }
}

// Returns the positions of the outages that have any hours at worst. Ties keep their order.
fn longest_first(outages: [Outage]) -> List<Size> {
  List<Size>
    .filled_by(outages.size, at => at)
    .filter(at => not outages[at].at_worst.is_empty())
    .sorted_by(at => -outages[at].at_worst.count())
}

fn outage_hours(monsoon: Forecast, outage: Outage) -> Text {
  first = outage.at_worst.first_from(0) else panic("only an outage that has hours is listed")
  "{outage.at_best.count()}-{outage.at_worst.count()} hours,"
    + " from {monsoon.label(first * hour)} at the earliest"
}

fn section(title: Str, lines: [Text]) -> Text {
  if lines.is_empty() { "" } else { "\n{title}\n{lines.map(line => "  {line}\n").join("")}" }
}

fn on_one_line(names: [Text]) -> List<Text> {
  if names.is_empty() { [] } else { ["{names.join(", ")}."] }
}

// Returns a sentence for each way in which this fell short of a full trial that reached its floor.
fn remarks_on(campaign: Campaign, trial: Trial) -> List<Text> {
  var remarks = List<Text>()
  if trial.kind is :short {
    villages =
      campaign.scheduler.dependents[trial.tower].map(village => village_name(campaign, village))
    remarks.push("Short trial only, as there's no other route to {villages.join(", ")}.")
  }

  ending = trial.ending else panic("every trial has ended by the time of the report")
  planned: Ending = if trial.kind is :short { :time_up } else { :reached_floor }
  if ending != planned {
    measured = if trial.discharge is some(seen) {
      "with {duration(seen.minutes)} measured"
    } else {
      "with nothing measured"
    }

    remarks.push("Ended early, {measured}: {ending_reason(campaign, ending)}.")
  }

  if trial.estimate() is none {
    remarks.push("It isn't ranked, since no clear fall in voltage was measured.")
  }

  remarks
}

fn silence(forecast: Forecast, attendance: Attendance) -> Text {
  first = attendance.first_missed else panic("only a tower that missed a check is listed")
  in_all = duration(attendance.missed * minutes_between_checks)
  var text = "No answer for {in_all} in all, first at {forecast.label(first)}."
  if attendance.missed_while_out > 0 {
    while_out = duration(attendance.missed_while_out * minutes_between_checks)
    text.add(" For {while_out} of that, it was being tested or recharged.")
  }

  if attendance.is_silent { text.add(" It was still silent at the end.") }
  text
}

fn ending_reason(campaign: Campaign, ending: Ending) -> Text {
  match ending {
    :reached_floor => "the voltage came down to the safe floor"
    :time_up => "its hour was up"
    :lost_contact => "contact was lost"
    :too_little_sun => "the sunshine in the forecast couldn't have made up for any more"
    :night_ahead => "the battery needed the rest of its charge to last until the sun returned"
    :needed_by(village) =>
      "{village_name(campaign, village)} came to depend on it when another tower went silent"
    :interrupted => "the command was interrupted"
  }
}

fn skip_reason(campaign: Campaign, tower: TowerId, obstacle: Obstacle) -> Text {
  if campaign.is_interrupted { return "The command was interrupted before its turn" }
  match obstacle {
    :no_sun => "The forecast never had enough sun for its panel to make up for a trial that day"
    :silent => "When enough sun for a trial was last forecast, it didn't answer"
    :not_full =>
      "When enough sun for a trial was last forecast, its battery wasn't full, so check its panel"
    :not_heard_at_night => "When enough sun for a trial was last forecast, it hadn't yet answered"
      + " after an hour of darkness. Its battery may be too weak to pause, so check it"
    :gave_way => "When it was last ready, towers with no alternative route were going first"
    :cuts_off(village, missing) =>
      "When it was last ready, {village_name(campaign, village)} couldn't"
        + " have done without it and the towers then out or silent, such as"
        + " {tower_name(campaign, blocker(campaign.roster.network, tower, village, missing.value))}"
    :not_alone(out) => "It has no alternative route, so it has to be tested alone. When it was last"
      + " ready, {tower_name(campaign, out)} was out"
  }
}

fn tower_name(campaign: Campaign, tower: TowerId) -> Text {
  campaign.roster.network.towers[tower].name
}

fn village_name(campaign: Campaign, village: VillageId) -> Text {
  campaign.roster.network.villages[village].name
}

fn tenths(count: Int) -> Text { "{count / 10}.{count % 10}" }

fn duration(minutes: Int) -> Text { "{minutes / 60}h{(minutes % 60).zero_pad(2)}m" }

fn volts(voltage: Millivolts) -> Text { "{(F64(voltage) / 1000.0).to_fixed(2)} V" }
