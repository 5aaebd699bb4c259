import ./samples { all_towers, network_of, two_ridges }

test "a village is cut off only when all of its routes are" {
  network = two_ridges()
  expect network.cut_off([]) == []
  expect network.cut_off([0, 1]) == []
  expect network.cut_off([4]) == [1]
  expect network.cut_off([0, 3]) == [0, 1]
}

test "a ring of towers with no uplink connects nobody" {
  expect network_of(3, [], [(0, 1), (1, 2), (2, 0)], [[0]]).cut_off([]) == [0]
}

test "a village doesn't relay between its towers" {
  expect network_of(2, [0], [], [[0, 1], [1]]).cut_off([]) == [1]
}

test "a route is the shortest that avoids the towers that are down" {
  network = two_ridges()
  expect network.route_to(0, []) == some([1, 0])
  expect network.route_to(0, [0, 1]) == some([3, 2])
  expect network.route_to(0, [0]) == some([3, 2])
  expect network.route_to(1, [1]) == some([4, 3, 2])
  expect network.route_to(1, [4]) is none
}

test "a route has to be whole within one hour" {
  dark = [BitSet.of([0]), BitSet.of([1, 3]), BitSet.of([2, 3]), BitSet.of([0]), BitSet.of([4])]
  expect two_ridges().cut_off_hours(dark, 6).map(hours => hours.list()) == [[0, 3], [0, 3, 4]]
}

type OneOfSeven = Int where 0 <= it <= 6

// Hour n has the towers dark whose bits are set in n, so every set of them is tried.
test "searching all hours at once agrees with searching each" (
  uplinks: [OneOfSeven; 2],
  links: List<(OneOfSeven, OneOfSeven)>,
  villages: List<List<OneOfSeven>>,
) {
  network = network_of(
    7,
    uplinks.map(tower => tower),
    links.map(((a, b)) => (a, b)),
    villages.map(towers => towers.map(tower => tower)),
  )
  var dark = List.filled(7, BitSet.new()), expected = List.filled(villages.size, List<Size>())
  for hour in 0..128 {
    down = all_towers(7).filter(id => ((hour >> id) & 1) == 1)
    for tower in down { dark[tower].add(hour) }
    for village in network.cut_off(down) { expected[village].push(hour) }
  }

  expect network.cut_off_hours(dark, 128).map(hours => hours.list()) == expected
}

test "asking about all towers at once agrees with asking about each" (
  uplinks: [OneOfSeven; 2],
  links: [(OneOfSeven, OneOfSeven); 9],
  villages: List<List<OneOfSeven>>,
  lost_for_good: OneOfSeven?,
) {
  network = network_of(
    7,
    uplinks.map(tower => tower),
    links.map(((a, b)) => (a, b)),
    villages.map(towers => towers.map(tower => tower)),
  )
  towers = all_towers(7)
  written_off = towers.filter(id => lost_for_good == id)
  for mask in 0..128 {
    missing = towers.filter(id => ((mask >> id) & 1) == 1)
    expect network.first_lost_without_each(Loss { missing, written_off }) == towers.map(
      tower => network.cut_off_by(Loss { missing: missing + [tower], written_off }).first()
    )
  }
}
