// Puts the simulated towers at the other end of the radio, and keeps their time.
import tasks
import ./forecast { Minute }
import ./mountain { Mountain }
import ./network { TowerId }
import ./radio { Radio }
import ./trial { Order }

pub shared port World = Mountain { advance_to, read_meter, obey, microvolts, is_paused }

// How many times faster than real life the simulation runs.
pub type Speed = Int where it >= 1

const time_to_answer = 2s
const time_to_give_up = 15s

// With no speed, nothing takes any real time. The speed never changes what happens, since the
// towers' clocks move only between checks.
pub type Simulator { speed: Speed?, started: MonotonicTime }

pub fn Simulator.new(speed: Speed?) -> Simulator { Simulator { speed, started: Clock.monotonic() } }

pub fn Simulator.wait_until(self, minute: Minute) {
  if @speed is some(speed) {
    _ = tasks.sleep(@started + 1m * minute / speed - Clock.monotonic())
  } else {
    _ = tasks.yield_now()
  }

  World.advance_to(minute)
}

fn Simulator.wait_for_reply(self, is_answered: Bool) {
  speed = @speed else return
  _ = tasks.sleep(if is_answered { time_to_answer / speed } else { time_to_give_up / speed })
}

pub Simulator is Radio {
  fn read_meter(self, tower: TowerId) -> Radio.read_meter {
    reading = World.read_meter(tower)
    @wait_for_reply(reading is not none)
    if reading is some(voltage) { :voltage(voltage) } else { :no_answer }
  }

  fn send(self, tower: TowerId, order: Order) -> Radio.send {
    is_obeyed = World.obey(tower, order)
    @wait_for_reply(is_obeyed)
    if is_obeyed { :acknowledged } else { :no_answer }
  }
}
