// Wording that the log, the report and the outlook share.
import ./network { Network, VillageId }
import ./trial { Ending }

// A section with no lines is left out.
pub fn section(title: Str, lines: [Text]) -> Text {
  if lines.is_empty() { "" } else { "\n{title}\n{lines.map(line => "  {line}\n").join("")}" }
}

pub fn village_names(network: Network, villages: [VillageId]) -> Text {
  villages.map(village => network.villages[village].name).join(", ")
}

pub fn ending_reason(network: Network, ending: Ending) -> Text {
  match ending {
    :reached_floor => "the voltage came down to the safe floor"
    :time_up => "its hour was up"
    :lost_contact => "contact was lost"
    :too_little_sun => "the sunshine in the forecast couldn't have made up for any more"
    :night_ahead => "the battery needed the rest of its charge to last until the sun returned"
    :needed_by(village) =>
      "{network.villages[village].name} came to depend on it when another tower went silent"
    :interrupted => "the command was interrupted"
  }
}
