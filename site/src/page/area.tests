const window = Area { left: 0, top: 0, width: 100, height: 60 }

test "a panel in a corner leaves a room beside it and a room below it" {
  expect room_left([window], [Area { left: 70, top: -5, width: 30, height: 25 }])
    == [Area { ..window, width: 70 }, Area { ..window, top: 20, height: 40 }]
}

test "no obstacle leaves the whole window, and one that covers it leaves nothing" {
  expect room_left([window], []) == [window] and room_left([window], [window]).is_empty()
}

test "the nearest pixel keeps its margin, or goes to the middle where the area is too small for it" {
  room = Area.of_pixels(vec2(10, 20), vec2(100, 30))
  expect room == Area { left: 100, top: 200, width: 1000, height: 300 }
  expect room.nearest_pixel(vec2(50, 30), vec2(5, 5)) == vec2(50, 30)
  expect room.nearest_pixel(vec2(0, 99), vec2(5, 5)) == vec2(15, 45)
  expect room.nearest_pixel(vec2(200, 0), vec2(20, 20)) == vec2(90, 35)
}
