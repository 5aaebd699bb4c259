// All that's known of one tower's answers. A tower that doesn't answer is silent. It may have gone
// dark, with an empty battery, or just have lost its radio, and nothing here can tell which.
import ./forecast { Minute, ends_night_hour }
import ./network { TowerId }

pub const minutes_between_checks = 5

// A missed check or two is usually just the radio, and no reason to report a tower, to end
// another's trial or to give a village up.
const fewest_worrying_checks = 3

pub type Attendance {
  pub readonly is_silent: Bool = false,  // It missed the latest check.
  pub readonly missed: Size = 0,
  pub readonly missed_while_out: Size = 0,
  pub readonly first_missed: Minute? = none,

  // It has answered after an hour of darkness, so its battery lasts that long.
  pub readonly was_heard_at_night: Bool = false,
  last_heard: Minute = 0,
}

pub fn Attendance.new() -> Attendance { Attendance {} }

pub fn Attendance.record(edit self, now: Minute, has_answered: Bool, is_out: Bool) {
  @is_silent = not has_answered
  if has_answered {
    @last_heard = now
    if ends_night_hour(now) { @was_heard_at_night = true }
  } else {
    @missed += 1
    if is_out { @missed_while_out += 1 }
    if @first_missed is none { @first_missed = now }
  }
}

// This goes by the present silence alone.
fn Attendance.is_long_silent(self, now: Minute) -> Bool {
  now - @last_heard >= fewest_worrying_checks * minutes_between_checks
}

// This goes by all of the run's silences together.
pub fn Attendance.is_worth_reporting(self) -> Bool { @missed >= fewest_worrying_checks }

pub fn silent_towers(attendance: [Attendance]) -> List<TowerId> {
  towers_where(attendance, answers => answers.is_silent)
}

pub fn long_silent_towers(attendance: [Attendance], now: Minute) -> List<TowerId> {
  towers_where(attendance, answers => answers.is_long_silent(now))
}

fn towers_where(attendance: [Attendance], is_wanted: fn(Attendance) -> Bool) -> List<TowerId> {
  var towers = List<TowerId>()
  for tower, answers in attendance {
    if is_wanted(answers) { towers.push(tower) }
  }

  towers
}
