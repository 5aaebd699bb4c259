// Puts a campaign's results into words, as the report that's printed at the end.
import unicode
import ./attendance { minutes_between_checks }
import ./battery { Millivolts }
import ./campaign { Campaign }
import ./network { TowerId }
import ./ranking { Ranked, rank }
import ./scheduler { Obstacle, blocker }
import ./trial { Ending, Trial }
import ./wording { ending_reason, section, village_names }

pub fn render(campaign: Campaign) -> Text {
  ranking_table(campaign, rank(campaign))
    + section("Shortened", tower_lines(campaign, shortened))
    + section("Skipped", tower_lines(campaign, skipped))
    + section("Not seen full again, so check these", tower_lines(campaign, not_recharged))
    + section("Stopped answering, so check these", tower_lines(campaign, stopped_answering))
    + section("Not chosen for this run", not_chosen_lines(campaign))
}

// Returns a line for each tower that there's something to say about, in the map's order.
fn tower_lines(campaign: Campaign, describe: fn(Campaign, TowerId) -> Text?) -> List<Text> {
  var lines = List<Text>()
  for id, tower in campaign.roster.network.towers {
    if describe(campaign, id) is some(text) { lines.push("{tower.name}: {text}") }
  }

  lines
}

fn ranking_table(campaign: Campaign, ranked: [Ranked]) -> Text {
  if ranked.is_empty() { return "No battery's endurance could be estimated.\n" }

  var rows: List<List<Text>> = [
    ["#", "Tower", "Hours", "Range", "Of rating", "Trial", "Started", "Measured"],
  ]
  for at, Ranked { trial, figures, .. } in ranked {
    seen = trial.discharge else panic("an estimate comes from a discharge")
    rows.push([
      "{at + 1}",
      tower_name(campaign, trial.tower),
      tenths(figures.likely),
      "{tenths(figures.low)}-{tenths(figures.high)}",
      "{figures.percent_of_rating}%",
      "{trial.kind.name}",
      campaign.forecast.label(trial.started),
      "{duration(seen.minutes)} to {volts(seen.to)}",
    ])
  }

  "Battery endurance, weakest first\n"
    + unicode.format_table(rows, [:right, :left, :right, :right, :right, :left, :left, :right])
}

fn shortened(campaign: Campaign, tower: TowerId) -> Text? {
  :tested(trial, _) = campaign.outcome(tower) else return none
  remarks = remarks_on(campaign, trial)
  if remarks.is_empty() { none } else { remarks.join(" ") }
}

// Returns a sentence for each way in which this fell short of a full trial that reached its floor.
fn remarks_on(campaign: Campaign, trial: Trial) -> List<Text> {
  var remarks = List<Text>()
  if trial.kind is :short {
    villages = village_names(campaign.roster.network, campaign.scheduler.dependents[trial.tower])
    remarks.push("Short trial only, as there's no other route to {villages}.")
  }

  ending = trial.ending else panic("every trial has ended by the time of the report")
  planned: Ending = if trial.kind is :short { :time_up } else { :reached_floor }
  if ending != planned {
    measured = if trial.discharge is some(seen) {
      "with {duration(seen.minutes)} measured"
    } else {
      "with nothing measured"
    }

    remarks.push("Ended early, {measured}: {ending_reason(campaign.roster.network, ending)}.")
  }

  if trial.estimate() is none {
    remarks.push("It isn't ranked, since no clear fall in voltage was measured.")
  }

  remarks
}

fn skipped(campaign: Campaign, tower: TowerId) -> Text? {
  :skipped(obstacle) = campaign.outcome(tower) else return none
  "{skip_reason(campaign, tower, obstacle)}."
}

fn skip_reason(campaign: Campaign, tower: TowerId, obstacle: Obstacle) -> Text {
  if campaign.is_interrupted { return "The command was interrupted before its turn" }
  match obstacle {
    :no_sun => "The forecast never had enough sun for its panel to make up for a trial that day"
    :silent => "When enough sun for a trial was last forecast, it didn't answer"
    :not_full =>
      "When enough sun for a trial was last forecast, its battery wasn't full, so check its panel"
    :not_heard_at_night => "When enough sun for a trial was last forecast, it hadn't yet answered"
      + " after an hour of darkness. Its battery may be too weak to pause, so check it"
    :gave_way => "When it was last ready, towers with no alternative route were going first"
    :cuts_off(village, missing) =>
      "When it was last ready, {campaign.roster.network.villages[village].name} couldn't"
        + " have done without it and the towers then out or silent, such as"
        + " {tower_name(campaign, blocker(campaign.roster.network, tower, village, missing.value))}"
    :not_alone(out) => "It has no alternative route, so it has to be tested alone. When it was last"
      + " ready, {tower_name(campaign, out)} was out"
  }
}

fn not_recharged(campaign: Campaign, tower: TowerId) -> Text? {
  :tested(trial, is_recharged) = campaign.outcome(tower) else return none
  if is_recharged { return none }
  "No pause order lasts past {campaign.forecast.label(trial.ordered_until)}."
}

fn stopped_answering(campaign: Campaign, tower: TowerId) -> Text? {
  attendance = campaign.attendance[tower]
  if not attendance.is_worth_reporting() { return none }

  first = attendance.first_missed else panic("only a tower that missed a check is listed")
  in_all = duration(attendance.missed * minutes_between_checks)
  var text = "No answer for {in_all} in all, first at {campaign.forecast.label(first)}."
  if attendance.missed_while_out > 0 {
    while_out = duration(attendance.missed_while_out * minutes_between_checks)
    text.add(" For {while_out} of that, it was being tested or recharged.")
  }

  if attendance.is_silent { text.add(" It was still silent at the end.") }
  text
}

fn not_chosen_lines(campaign: Campaign) -> List<Text> {
  var names = List<Text>()
  for id, tower in campaign.roster.network.towers {
    if campaign.outcome(id) is :not_chosen { names.push(tower.name) }
  }

  if names.is_empty() { [] } else { ["{names.join(", ")}."] }
}

fn tower_name(campaign: Campaign, tower: TowerId) -> Text {
  campaign.roster.network.towers[tower].name
}

fn tenths(count: Int) -> Text { "{count / 10}.{count % 10}" }

fn duration(minutes: Int) -> Text { "{minutes / 60}h{(minutes % 60).zero_pad(2)}m" }

fn volts(voltage: Millivolts) -> Text { "{(F64(voltage) / 1000.0).to_fixed(2)} V" }
