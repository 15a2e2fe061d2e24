import ./samples { cell, direct, east, one_bus, with_change }

test "a time that's taken back leaves a gap, which the next tap fills" {
  var picks = Picks(direct(:monday, 1000).errand)
  expect picks.tap(cell((east, 800))) and picks.tap(cell((east, 944)))
  expect not picks.tap(cell((east, 930)))
  expect picks.tap(cell((east, 800))) and picks.trip() is none
  expect picks.tap(cell((east, 930))) and picks.trip() == one_bus(east, 930, 944)
}

test "a trip with a change needs all four times" {
  question = with_change(:monday, 1000)
  var picks = Picks(question.errand)
  for slot in Picks.of(question.latest).slots {
    expect picks.trip() is none
    expect picks.tap(slot else panic("a trip fills every slot"))
  }

  expect picks.trip() == question.latest
}
