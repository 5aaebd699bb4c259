// Which checks a tower missed. One that doesn't answer may have gone dark, so the report lists it.
import ./forecast { Minute }

// A missed check or two is usually just the radio.
const fewest_worth_reporting = 3

pub data Attendance {
  missed: Size = 0,
  missed_while_out: Size = 0,
  first_missed: Minute? = none,
  missed_latest: Bool = false,
}

pub fn Attendance.record(edit self, now: Minute, has_answered: Bool, is_out: Bool) {
  @missed_latest = not has_answered
  if has_answered { return }
  @missed += 1
  if is_out { @missed_while_out += 1 }
  if @first_missed is none { @first_missed = now }
}

pub fn Attendance.is_worth_reporting(self) -> Bool { @missed >= fewest_worth_reporting }
