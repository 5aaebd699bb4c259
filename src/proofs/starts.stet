// How a roster may change during a check, for the proofs in campaign.stet and scheduler.stet.
part of roster

// The only change is that this tower's trial may have started, from this reading.
pub spec fn Roster.adds_at_most(
  self,
  earlier: Roster,
  tower: TowerId,
  now: Minute,
  voltage: Millivolts?,
) -> Bool {
  @network == earlier.network
    and earlier.trials.is_prefix_of(@trials)
    and every at in earlier.trials.size..@trials.size {
      @trials[at].tower == tower
        and @trials[at].started == now
        and voltage == @trials[at].start_voltage
    }
}

// The earlier trials continue, and any others have started from these readings.
pub spec fn Roster.extends(self, earlier: Roster, now: Minute, voltages: [Millivolts?]) -> Bool {
  @network == earlier.network
    and @trials.size >= earlier.trials.size
    and every at, trial in @trials {
      if at < earlier.trials.size {
        trial.continues(earlier.trials[at])
      } else {
        trial.starts_with(now, voltages)
      }
    }
}
