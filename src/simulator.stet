// Puts the simulated towers at the other end of the radio.
import ./mountain { Mountain }
import ./network { TowerId }
import ./radio { Radio }
import ./trial { Order }

pub shared port World = Mountain { advance_to, read_meter, obey, microvolts, is_paused }

pub data SimulatedRadio {}

pub SimulatedRadio is Radio {
  fn read_meter(self, tower: TowerId) -> Radio.read_meter {
    if World.read_meter(tower) is some(voltage) { :voltage(voltage) } else { :no_answer }
  }

  fn send(self, tower: TowerId, order: Order) -> Radio.send {
    if World.obey(tower, order) { :acknowledged } else { :no_answer }
  }
}
