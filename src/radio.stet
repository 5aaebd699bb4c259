// Calls to the towers. They're all made at once, so that a silent tower doesn't hold up the rest.
import tasks
import ./battery { Millivolts }
import ./network { TowerId }
import ./roster { Message }
import ./trial { Order }

// Every call is safe to repeat. Three tries at a survey and three at the orders take two minutes at
// the worst, so they fit between one check and the next.
const tries = 3

pub port Radio {
  read_meter(tower: TowerId) readonly within 20s -> voltage(Millivolts) | no_answer
  send(tower: TowerId, order: Order) within 20s -> acknowledged | no_answer
}

// Returns each tower's voltage, or none if it didn't answer.
pub fn survey(tower_count: Size) -> List<Millivolts?> {
  tasks.map_index(tower_count, tower => read_voltage(tower))
}

// Says for each message whether its tower acknowledged it. One that wasn't may still have arrived.
pub fn deliver(messages: [Message]) -> List<Bool> { tasks.map(messages, message => send(message)) }

fn read_voltage(tower: TowerId) -> Millivolts? {
  for _ in 0..tries {
    if Radio.read_meter(tower) is :voltage(voltage) { return voltage }
  }

  none
}

fn send(message: Message) -> Bool {
  for _ in 0..tries {
    if Radio.send(message.tower, message.order) is :acknowledged { return true }
  }

  false
}
