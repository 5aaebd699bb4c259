import ./samples { network_of, two_ridges }

test "a village is cut off only when all of its routes are" {
  network = two_ridges()
  expect network.cut_off([]) == []
  expect network.cut_off([0, 1]) == []
  expect network.cut_off([4]) == [1]
  expect network.cut_off([0, 3]) == [0, 1]
}

test "a ring of towers with no uplink connects nobody" {
  expect network_of(3, [], [(0, 1), (1, 2), (2, 0)], [[0]]).cut_off([]) == [0]
}

test "a village doesn't relay between its towers" {
  expect network_of(2, [0], [], [[0, 1], [1]]).cut_off([]) == [1]
}

test "a route is the shortest that avoids the towers that are down" {
  network = two_ridges()
  expect network.route_to(0, []) == some([1, 0])
  expect network.route_to(0, [0, 1]) == some([3, 2])
  expect network.route_to(0, [0]) == some([3, 2])
  expect network.route_to(1, [1]) == some([4, 3, 2])
  expect network.route_to(1, [4]) is none
}
