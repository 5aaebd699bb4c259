// Takes a run through its checks, and keeps what the report needs about every tower. Which trials
// start is up to scheduler.stet, and how long each goes on is mostly up to trial.stet.
import ./attendance { Attendance, long_silent_towers }
import ./battery { Millivolts }
import ./forecast { Forecast, Minute }
import ./network { Loss, Network, TowerId }
import ./roster { Message, Roster }
import ./scheduler { Check, Obstacle, Scheduler }
import ./trial { Ending, Kind, Trial }

// A skipped tower is explained by the latest of the times that it came closest to starting. No
// tower could start without the sun, so those times say nothing about the tower itself.
table closeness(obstacle: Obstacle) -> Int {
  :no_sun                                       => 0
  :silent or :not_full or :not_heard_at_night   => 1
  :gave_way or :cuts_off(_, _) or :not_alone(_) => 2
}

type Progress = not_chosen | waiting(Obstacle) | testing | recharging | recharged(Trial)

pub type Outcome = not_chosen | skipped(Obstacle) | tested(trial: Trial, is_recharged: Bool)

pub type Change = started(Kind) | ended(Ending) | recharged
pub data Event { at: Minute, tower: TowerId, change: Change }

pub type Campaign {
  pub readonly roster: Roster,
  pub readonly forecast: Forecast,
  pub readonly only: Set<TowerId>?,  // the towers to test, or none for them all
  pub readonly scheduler: Scheduler,
  progress: List<Progress>,
  pub readonly attendance: List<Attendance>,
  events: List<Event> = [],
  pub readonly is_interrupted: Bool = false,
}
  // A first order has no rate to go by, so all that keeps it safe is when its trial could start.
  claim @roster.began_in_sun(@forecast)
  claim every trial in @roster.trials { @was_heard_at_night(trial.tower) }

  // Only a chosen tower ever waits for a trial, or has one.
  claim every tower, progress in @progress {
    if progress is :waiting(_) { @is_chosen(tower) }
  }
  claim every trial in @roster.trials { @is_chosen(trial.tower) }

pub spec fn Campaign.is_chosen(self, tower: Int) -> Bool {
  if @only is some(chosen) { chosen.has(tower) }
}

spec fn Campaign.was_heard_at_night(self, tower: TowerId) -> Bool {
  tower < @attendance.size and @attendance[tower].was_heard_at_night
}

// This is from 19:00 to 06:00, and at least an hour into the run.
spec fn is_deep_night(at: Minute) -> Bool { at >= 60 and (at % 1440 <= 360 or at % 1440 >= 1140) }

pub fn Campaign.new(network: Network, forecast: Forecast, only: Set<TowerId>? = none) -> Campaign {
  claim every tower: TowerId { not result.was_heard_at_night(tower) }
  claim result.only == only and result.roster.network == network
  claim every attendance in result.attendance { attendance.missed == 0 }

  Campaign {
    roster: Roster(network),
    forecast,
    only,
    scheduler: Scheduler(network, forecast, is_for_chosen: only is not none),
    progress: List<Progress>.filled_by(network.towers.size, tower => {
      if only is some(chosen) and not chosen.has(tower) { :not_chosen } else { :waiting(:no_sun) }
    }),
    attendance: List.filled(network.towers.size, Attendance()),
  }
}

// Takes in each tower's voltage, or none if it didn't answer, and returns the orders to send.
pub fn Campaign.check(edit self, now: Minute, voltages: [Millivolts?]) -> List<Message> {
  claim every message in result { @roster.covers(message, now, voltages, @forecast) }

  // A trial's first reading is the one that its own tower gave at the check that started it.
  claim every trial in @roster.trials {
    trial.starts_with(now, voltages)
      or any earlier in old @roster.trials { trial.continues(earlier) }
  }

  // Rule 5: a tower stays out until it reads full, with all of its orders expired.
  claim every earlier in old @roster.trials {
    (any trial in @roster.trials { trial.continues(earlier) })
      or now >= earlier.ordered_until
        and voltages[earlier.tower] is some(voltage)
        and voltage >= 25_600
  }

  // Only a tower's own answer at night shows that its battery lasts an hour.
  claim every tower: TowerId {
    if @was_heard_at_night(tower) {
      (old self).was_heard_at_night(tower)
        or is_deep_night(now) and tower < voltages.size and voltages[tower] is not none
    }
  }

  // Rule 7: every check that a tower misses is counted, and no other is.
  claim every tower, voltage in voltages {
    @attendance[tower].missed
      == (old @attendance)[tower].missed + if voltage is none { 1 } else { 0 }
  }

  claim @roster.network == old @roster.network and @forecast == old @forecast and @only == old @only

  for tower, voltage in voltages {
    is_out = @progress[tower] is :testing | :recharging
    @attendance[tower].record(now, has_answered: voltage is not none, is_out)
  }

  for trial in @roster.release(now, voltages) {
    @progress[trial.tower] = :recharged(trial)
    @events.push(Event { at: now, tower: trial.tower, change: :recharged })
  }

  spec staying = @roster
  @stop_needed_trials(now)
  @start_trials(now, voltages)
  messages = @roster.step(now, voltages, @forecast)
  @note_endings(now)
  prove @roster.extends(staying, now, voltages)
  messages
}

// Records that a message from `check` was acknowledged.
pub fn Campaign.confirm(edit self, message: Message) {
  claim @roster.continues(old @roster) and @forecast == old @forecast
  claim @attendance == old @attendance

  if message.order is :pause(order) { @roster.confirm(message.tower, order) }
}

// Ends every trial, and returns an order to resume for each tower that's out.
pub fn Campaign.interrupt(edit self, now: Minute) -> List<Message> {
  claim every message in result { message.order is :resume }
  claim result.map(message => message.tower) == @roster.out()
  claim @roster.continues(old @roster)
  claim @attendance == old @attendance

  @is_interrupted = true
  out = @roster.out()
  for tower in out { @roster.stop(tower, :interrupted) }
  @note_endings(now)
  out.map(tower => Message { tower, order: :resume })
}

pub fn Campaign.is_finished(self) -> Bool {
  @progress.all(progress => progress is :not_chosen | :recharged(_))
}

// Returns what has happened since the last call.
pub fn Campaign.take_events(edit self) -> List<Event> { replace(edit @events, []) }

pub fn Campaign.outcome(self, tower: TowerId) -> Outcome {
  match @progress[tower] {
    :not_chosen => :not_chosen
    :waiting(obstacle) => :skipped(obstacle)
    :testing | :recharging => :tested(@roster.trial_of(tower), false)
    :recharged(trial) => :tested(trial, true)
  }
}

fn Campaign.start_trials(edit self, now: Minute, voltages: [Millivolts?]) {
  claim @roster.extends(old @roster, now, voltages)

  waiting = @waiting_towers()
  check = Check { now, voltages, attendance: @attendance, forecast: @forecast }
  for decision in @scheduler.start_trials(edit @roster, waiting, check) {
    match decision {
      :starts(tower, kind) => {
        @progress[tower] = :testing
        @events.push(Event { at: now, tower, change: :started(kind) })
      }
      :waits(tower, obstacle) => @note_obstacle(tower, obstacle)
    }
  }
}

fn Campaign.waiting_towers(self) -> List<TowerId> {
  claim every tower in result { @is_chosen(tower) }

  var towers = List<TowerId>()
  for tower, progress in @progress {
    if progress is :waiting(_) { towers.push(tower) }
  }

  towers
}

fn Campaign.note_obstacle(edit self, tower: TowerId, obstacle: Obstacle) {
  if @progress[tower] is :waiting(earlier) and closeness(obstacle) >= closeness(earlier) {
    @progress[tower] = :waiting(obstacle)
  }
}

// Ends the full trials along a village's remaining route, if its others have gone silent.
fn Campaign.stop_needed_trials(edit self, now: Minute) {
  claim @roster.continues(old @roster)

  if not @roster.trials.any(trial => trial.kind is :full and trial.ending is none) { return }

  long_silent = long_silent_towers(@attendance, now)
  if long_silent.is_empty() { return }
  villages = @roster.network.cut_off_by(Loss { missing: @roster.out(), written_off: long_silent })
  for at, found in @roster.network.routes_to(villages, long_silent) {
    route = found else panic("the village is connected")
    for tower in route {
      if @progress[tower] is :testing and @scheduler.kind_for(tower) is :full {
        @roster.stop(tower, :needed_by(villages[at]))
      }
    }
  }
}

fn Campaign.note_endings(edit self, now: Minute) {
  for trial in @roster.trials {
    if @progress[trial.tower] is :testing and trial.ending is some(ending) {
      @progress[trial.tower] = :recharging
      @events.push(Event { at: now, tower: trial.tower, change: :ended(ending) })
    }
  }
}
