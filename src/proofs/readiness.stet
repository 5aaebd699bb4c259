// Why every trial that the scheduler starts is for a tower that was waiting and ready.
part of scheduler

// The tower gave this reading, it has answered at night, and the sun would make up for an hour's
// pause.
spec fn Check.is_ready(self, network: Network, tower: TowerId, voltage: Millivolts) -> Bool {
  tower < min(network.towers.size, min(@voltages.size, @attendance.size))
    and @voltages[tower] == voltage
    and @attendance[tower].was_heard_at_night
    and @forecast.refills(network.towers[tower].equipment, @now, @now + 60, 60)
}

spec fn Check.are_ready(self, network: Network, towers: [Ready], waiting: [TowerId]) -> Bool {
  every ready in towers {
    waiting.has(ready.tower) and @is_ready(network, ready.tower, ready.voltage)
  }
}

// The only change is that trials have started now, for waiting towers that were ready.
pub spec fn Check.starts_only(self, waiting: [TowerId], before: Roster, after: Roster) -> Bool {
  after.network == before.network
    and before.trials.is_prefix_of(after.trials)
    and every at in before.trials.size..after.trials.size {
      trial = after.trials[at]
      trial.started == @now
        and waiting.has(trial.tower)
        and @is_ready(after.network, trial.tower, trial.start_voltage)
    }
}

// The only change is that trials have started now, for some of these towers and from their
// readings.
spec fn adds_only(towers: [Ready], now: Minute, before: Roster, after: Roster) -> Bool {
  after.network == before.network
    and before.trials.is_prefix_of(after.trials)
    and every at in before.trials.size..after.trials.size {
      trial = after.trials[at]
      trial.started == now and any ready in towers {
        trial.tower == ready.tower and trial.start_voltage == ready.voltage
      }
    }
}
