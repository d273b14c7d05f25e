test "the room grows with the program and the test, and lets a large start double" {
  room = Room {
    album: 100,
    album_per_instruction: 1,
    history: 200,
    history_per_page: 2,
    history_per_departure: 3,
  }

  expect room.limit(Footprint {}, 10, 20, 30) == Footprint { album: 110, history: 330 }
  expect room.limit(Footprint { album: 60, history: 500 }, 10, 20, 30)
    == Footprint { album: 120, history: 1000 }
}

test "an allowance that's spent comes back with more steps" {
  var allowance = Allowance.new()
  expect allowance.spend(16_384, steps: 0)
  expect not allowance.spend(9, steps: 1)
  expect allowance.spend(8, steps: 1)
}
