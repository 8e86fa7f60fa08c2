// Rectangles of the window, and the room that's left between them. Lengths are in tenths of a
// pixel, and are whole numbers so that this can be proved. Only this file converts them.
import page
import shading { Vec2, vec2 }

pub data Area { left: Int, top: Int, width: Int, height: Int }

pub data Shift { x: Int, y: Int }

pub spec fn overlap(a: Area, b: Area) -> Bool {
  max(a.left, b.left) < min(a.left + a.width, b.left + b.width)
    and max(a.top, b.top) < min(a.top + a.height, b.top + b.height)
}

pub spec fn is_inside(part: Area, whole: Area) -> Bool {
  whole.left <= part.left
    and part.left + part.width <= whole.left + whole.width
    and whole.top <= part.top
    and part.top + part.height <= whole.top + whole.height
}

// Whether an area is wholly in one of the rooms, and covers none of the obstacles.
pub spec fn is_free(area: Area, rooms: [Area], obstacles: [Area]) -> Bool {
  (any room in rooms { is_inside(area, room) })
    and every obstacle in obstacles { not overlap(area, obstacle) }
}

pub fn Area.shifted(self, shift: Shift) -> Area {
  Area { ..self, left: @left + shift.x, top: @top + shift.y }
}

pub fn Area.grown(self, by: Int) -> Area {
  Area { left: @left - by, top: @top - by, width: @width + by * 2, height: @height + by * 2 }
}

pub fn Shift.distance_to(self, other: Shift) -> Int {
  F64(squared_distance(self, other)).sqrt().to_int() else panic("a square is never negative")
}

pub fn squared_distance(a: Shift, b: Shift) -> Int {
  (a.x - b.x) * (a.x - b.x) + (a.y - b.y) * (a.y - b.y)
}

pub fn Shift.toward(self, goal: Shift, most: Size) -> Shift {
  distance = @distance_to(goal)
  if distance <= most { return goal }
  Shift { x: @x + (goal.x - @x) * most / distance, y: @y + (goal.y - @y) * most / distance }
}

pub fn Area.is_clear_of(self, other: Area) -> Bool {
  @left + @width <= other.left
    or other.left + other.width <= @left
    or @top + @height <= other.top
    or other.top + other.height <= @top
}

fn Area.is_empty(self) -> Bool { @width <= 0 or @height <= 0 }

// What's left of some rooms once the obstacles are in them. The parts overlap, so that whatever is
// free lies wholly in one of them.
pub fn room_left(rooms: [Area], obstacles: [Area]) -> List<Area> {
  claim every area: Area {
    if area.width > 0 and area.height > 0 {
      is_free(area, rooms, obstacles) == (any part in result { is_inside(area, part) })
    }
  }

  var parts = List<Area>()
  parts.extend(rooms)
  for obstacle in obstacles { parts = parts.flat_map(part => part.without(obstacle)) }
  parts
}

// The parts that are to the left of an obstacle, to its right, above it and below it.
fn Area.without(self, obstacle: Area) -> List<Area> {
  if obstacle.is_empty() or @is_clear_of(obstacle) { return [self] }
  (right, below) = (obstacle.left + obstacle.width, obstacle.top + obstacle.height)
  [
    Area { ..self, width: obstacle.left - @left },
    Area { ..self, left: right, width: @left + @width - right },
    Area { ..self, height: obstacle.top - @top },
    Area { ..self, top: below, height: @top + @height - below },
  ].filter(part => not part.is_empty())
}

// ## To and from pixels

pub fn tenths(pixels: F64) -> Int {
  (pixels * 10).round().to_int() else panic("it isn't a number")
}

pub fn to_pixels(length: Int) -> F64 { F64(length) / 10 }

pub fn Area.of_rect(rect: page.Rect) -> Area {
  Area {
    left: tenths(rect.x),
    top: tenths(rect.y),
    width: tenths(rect.width),
    height: tenths(rect.height),
  }
}

pub fn Area.of_pixels(corner: Vec2, size: Vec2) -> Area {
  Area.of_rect(page.Rect {
    x: F64(corner.x),
    y: F64(corner.y),
    width: F64(size.x),
    height: F64(size.y),
  })
}

pub fn Area.of_window(size: Vec2) -> Area { Area.of_pixels(Vec2.zero(), size) }

// The top left and the bottom right.
fn Area.corner_pixels(self) -> (Vec2, Vec2) {
  low = vec2(F32(@left), F32(@top)) / 10
  (low, low + vec2(F32(@width), F32(@height)) / 10)
}

pub fn Area.size_in_pixels(self) -> Vec2 {
  (low, high) = @corner_pixels()
  high - low
}

// The nearest pixel that's `margin` pixels in from the edges, or on the middle line if there's no
// room for that.
pub fn Area.nearest_pixel(self, pixel: Vec2, margin: Vec2) -> Vec2 {
  (low, high) = @corner_pixels()
  middle = low.mix(high, 0.5)
  pixel.max((low + margin).min(middle)).min((high - margin).max(middle))
}
