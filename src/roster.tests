import ./samples { forecast_of, noon, two_ridges }

const all_full: [Millivolts?; 5] = [25_600; 5]

fn Roster.try_start(edit self, tower: TowerId, kind: Kind) -> Conflict? {
  @admit(tower, kind, noon, 25_600)
}

test "towers on one route go together, while the other route stays up" {
  var roster = Roster(two_ridges())
  expect roster.try_start(0, :full) is none and roster.try_start(1, :full) is none
  expect roster.try_start(each(2, 3), :full) == :cuts_off(0)
  expect roster.out() == [0, 1]
}

test "a tower with no alternative route can't have a full trial, or share a short one" {
  var roster = Roster(two_ridges())
  expect roster.try_start(4, :full) == :cuts_off(1)
  expect roster.try_start(4, :short) is none
  expect roster.try_start(0, :full) == :cuts_off(1)

  roster = Roster(two_ridges())
  expect roster.try_start(0, :full) is none and roster.try_start(4, :short) == :not_alone
}

test "a recharging tower still counts as out" {
  var roster = Roster(two_ridges()), voltages = all_full
  _ = roster.try_start(0, :full)
  expect roster.step(noon, voltages, forecast_of([100]))
    == [Message { tower: 0, order: :pause(PauseOrder { issued: noon, expires: noon + 15 }) }]

  roster.stop(0, :interrupted)
  voltages[0] = 25_590
  expect roster.release(noon + 15, voltages).is_empty()
  expect roster.try_start(2, :full) == :cuts_off(0)

  expect roster.release(noon + 20, all_full).size == 1
  expect roster.try_start(2, :full) is none
}
