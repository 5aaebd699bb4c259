// Puts the batteries in order. The report prints this order, and the outlook goes by it too: of two
// worn batteries that would each do, the one that's ranked first is replaced.
import ./battery { Estimate }
import ./campaign { Campaign }
import ./figures { Figures }
import ./trial { Trial }

pub data Ranked { trial: Trial, estimate: Estimate, figures: Figures }

// Returns the batteries that have an estimate, weakest first. Ties keep the map's order.
pub fn rank(campaign: Campaign) -> List<Ranked> {
  var ranked = List<Ranked>()
  for id, tower in campaign.roster.network.towers {
    if campaign.outcome(id) is :tested(trial, _) and trial.estimate() is some(estimate) {
      ranked.push(Ranked { trial, estimate, figures: Figures(id, tower.equipment, estimate) })
    }
  }

  ranked.sort_by(row => row.estimate.likely)
  ranked
}
