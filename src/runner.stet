// Runs a campaign over the radio.
import tasks
import ./attendance { minutes_between_checks }
import ./battery { Millivolts }
import ./campaign { Campaign }
import ./event_log
import ./forecast { Minute }
import ./radio
import ./roster { Message }

// Makes checks until every chosen tower is done or the forecast ends. `wait_until` lets the time
// pass. If it's canceled, it tells every paused tower to start charging again before it returns.
pub fn run(edit campaign: Campaign, wait_until: fn(Minute), log: fn(Str)) {
  claim before send_orders(sender, _, _, _) { sender.only == old campaign.only }

  for now in 0..=campaign.forecast.end() by minutes_between_checks {
    wait_until(now)
    voltages = radio.survey(campaign.roster.network.towers.size)

    // A canceled survey would make every tower look silent.
    if tasks.is_canceled() {
      messages = campaign.interrupt(now)
      _ = as_cleanup(() => send_orders(campaign, messages, now, voltages))
      return log_events(edit campaign, log)
    }

    messages = campaign.check(now, voltages)
    for at, is_acknowledged in send_orders(campaign, messages, now, voltages) {
      if is_acknowledged { campaign.confirm(messages[at]) }
    }

    log_events(edit campaign, log)
    if campaign.is_finished() { return }
  }
}

// Every order leaves through here, so the roster's claims cover every tower that's ever paused.
fn send_orders(
  campaign: Campaign,
  messages: [Message],
  now: Minute,
  voltages: [Millivolts?],
) -> List<Bool> {
  proved require every message in messages {
    campaign.roster.covers(message, now, voltages, campaign.forecast)
  }

  // Rule 11: a tower that isn't chosen is never sent a pause order.
  proved require every message in messages {
    if message.order is :pause(_) { campaign.is_chosen(message.tower) }
  }

  radio.deliver(messages)
}

fn log_events(edit campaign: Campaign, log: fn(Str)) {
  for event in campaign.take_events() { log(event_log.line(campaign, event)) }
}
