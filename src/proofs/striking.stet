// Why one pass through the list leaves no battery that's needless.
part of replacement

proof fn more_replaced_is_no_worse(prospects: Prospects, more: [TowerId], fewer: [TowerId]) {
  require every tower in fewer { more.has(tower) }
  claim every village in 0..prospects.network.villages.size {
    every hour: Int {
      if prospects.is_cut_off(village, hour, more) { prospects.is_cut_off(village, hour, fewer) }
    }
  } by {
    fewer_down_keeps(
      prospects.network,
      prospects.network.villages[village],
      prospects.dark_in(hour, fewer),
      prospects.dark_in(hour, more),
    )
  }
}

// Striking off a tower that no village needs changes no hour, and makes no other tower needless.
proof fn striking_keeps(
  prospects: Prospects,
  tower: TowerId,
  chosen: [TowerId],
  cut_off: [BitSet],
) {
  require prospects.gives(chosen, cut_off)
  require every village: VillageId { not prospects.needs(village, tower, chosen, cut_off) }

  spec rest = chosen.filter(other => other != tower)
  claim prospects.gives(rest, cut_off)
  claim every kept in rest {
    every village: VillageId {
      if prospects.needs(village, kept, chosen, cut_off) {
        prospects.needs(village, kept, rest, cut_off)
      }
    }
  } by {
    more_replaced_is_no_worse(
      prospects,
      chosen.filter(other => other != kept),
      rest.filter(other => other != kept),
    )
  }

  more_replaced_is_no_worse(prospects, chosen, rest)
}
