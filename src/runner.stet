// Runs a campaign over the radio.
import ./campaign { Campaign }
import ./forecast { Minute }
import ./radio
import ./report

const minutes_between_checks = 5

// Makes checks until every tower is done or the forecast ends. `wait_until` lets the time pass.
pub fn run(edit campaign: Campaign, wait_until: fn(Minute), log: fn(Str)) {
  for now in 0..=campaign.forecast.end() by minutes_between_checks {
    wait_until(now)
    voltages = radio.survey(campaign.roster.network.towers.size)
    messages = campaign.check(now, voltages)
    for at, is_acknowledged in radio.deliver(messages) {
      if is_acknowledged { campaign.confirm(messages[at]) }
    }

    for event in campaign.take_events() { log(report.event_line(campaign, event)) }
    if campaign.is_finished() { break }
  }
}
