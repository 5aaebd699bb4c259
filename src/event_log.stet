// Puts each event into words, as a line of the log.
import ./campaign { Campaign, Event }
import ./wording { ending_reason }

pub fn line(campaign: Campaign, event: Event) -> Text {
  network = campaign.roster.network
  what = match event.change {
    :started(kind) => "{kind.name} trial started"
    :ended(ending) => "trial ended: {ending_reason(network, ending)}"
    :recharged => "full again"
  }

  "{campaign.forecast.label(event.at)}  {network.towers[event.tower].name}: {what}"
}
