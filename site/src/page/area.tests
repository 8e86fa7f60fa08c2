const window = Area { left: 0, top: 0, width: 100, height: 60 }

test "a panel in a corner leaves a room beside it and a room below it" {
  expect room_left([window], [Area { left: 70, top: -5, width: 30, height: 25 }])
    == [Area { ..window, width: 70 }, Area { ..window, top: 20, height: 40 }]
}

test "no obstacle leaves the whole window, and one that covers it leaves nothing" {
  expect room_left([window], []) == [window] and room_left([window], [window]).is_empty()
}
