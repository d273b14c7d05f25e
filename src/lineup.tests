fn listed(take lineup: Lineup) -> List<Int> { List.filled_by(lineup.size, _ => lineup.pop_first()) }

test "a lineup keeps the order that a list would" (count: Count, sets: List<RiderSet>) {
  var lineup = Lineup.of_first(count), model = List.filled_by(count, rider => rider)
  for set in sets {
    leaving = lineup.split_off(set)
    left = model.filter(rider => set & only(rider) != 0)
    model.retain(rider => not left.has(rider))
    expect listed(leaving) == left and listed(lineup) == model
    lineup.append(leaving)
    model.extend(left)
  }

  expect listed(lineup) == model
}

test "moving a rider to the front keeps the others in order" {
  var lineup = Lineup.of_first(4)
  lineup.move_to_front(2)
  expect listed(lineup) == [2, 0, 1, 3]
}

test "a set gives up its riders from the lowest" {
  var set = only(11) | only(0)
  expect pop_lowest(edit set) == 0 and pop_lowest(edit set) == 11 and pop_lowest(edit set) is none
}
