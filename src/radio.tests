import sim

// Each call takes 10 s, and the odd-numbered towers never answer.
type SlowRadio {}

SlowRadio is Radio {
  fn read_meter(self, tower: TowerId) -> Radio.read_meter {
    Sim.delay(if tower % 2 == 0 { 10_000 } else { 60_000 })
    :voltage(25_000 + tower)
  }

  fn send(self, tower: TowerId, _order: Order) -> Radio.send {
    Sim.delay(if tower % 2 == 0 { 10_000 } else { 60_000 })
    :acknowledged
  }
}

with Radio = SlowRadio {}

test "a survey of many towers takes only as long as one silent tower" {
  sim.set_max_delay(0ms)
  start = Clock.monotonic()
  voltages = survey(40)
  expect Clock.monotonic() - start == 60s
  expect voltages
    == List<Millivolts?>.filled_by(40, at => if at % 2 == 0 { 25_000 + at } else { none })
}

test "orders go out together too" {
  sim.set_max_delay(0ms)
  start = Clock.monotonic()
  expect deliver(List.filled_by(4, tower => Message { tower, order: :resume }))
    == [true, false, true, false]
  expect Clock.monotonic() - start == 60s
}

test "a call that's lost is tried again" {
  Radio.read_meter.answer_next(each(:no_answer, :timed_out, :malformed))
  expect survey(1) == [some(25_000)]
  Radio.send.answer_next(:no_answer)
  expect deliver([Message { tower: 0, order: :resume }]) == [true]
}
