import ./samples { network_of }

// Every new battery lasts through all four hours.
fn prospects(network: Network, as_is: [List<Size>]) -> Prospects {
  Prospects {
    network,
    hours: 4,
    as_is: as_is.map(hours => BitSet.of(hours)),
    replaced: List.filled(as_is.size, BitSet.new()),
  }
}

test "of two batteries that would each do, the one that's listed first is replaced" {
  pair = prospects(network_of(2, [0, 1], [], [[0, 1]]), [[1, 2], [2]])
  first = each(0, 1)
  expect pair.plan([first, 1 - first]).replacements
    == [Replacement { tower: first, needed_by: [0] }]
}

test "batteries that are never dark together aren't replaced" {
  plan = prospects(network_of(2, [0, 1], [], [[0, 1]]), [[1], [2]]).plan([0, 1])
  expect plan.replacements == [] and plan.cut_off[0].is_empty()
}

test "two batteries on one route are both replaced, though neither would help alone" {
  plan = prospects(network_of(2, [0], [(0, 1)], [[1]]), [[1], [1]]).plan([1, 0])
  expect plan.replacements.map(replacement => replacement.tower) == [1, 0]
}

test "a battery isn't replaced for hours that its village would lose anyway" {
  plan = prospects(network_of(2, [0], [(0, 1)], [[1]]), [[1, 2], [2]]).plan([1])
  expect plan.replacements == [] and plan.cut_off[0].list() == [1, 2]
}

test "a village can come to need a battery when a later one is struck off" {
  plan = prospects(network_of(2, [0, 1], [], [[0, 1], [1]]), [[3], [3]]).plan([0, 1])
  expect plan.replacements == [Replacement { tower: 1, needed_by: [0, 1] }]
}
