// Where the title, the card and the toolbar are. They're measured, since their words and style.css
// decide that.
import page
import shading { Vec2, vec2 }
import ./area { Area, room_left, tenths }

// The rooms stop this far short of the panels and the window's edges.
const margin = tenths(2)

// The parts of a window that these panels leave clear.
pub fn rooms_between(panels: [page.Rect], window: Vec2) -> List<Area> {
  covered = panels.map(panel => Area.of_rect(panel).grown(margin))
  room_left([Area.of_window(window).grown(-margin)], covered)
}

pub fn measure_window() -> Vec2 {
  (width, height) = Window.size()
  vec2(F32(max(width, 1)), F32(max(height, 1)))
}

pub fn measure_rooms(window: Vec2) -> List<Area> {
  panels = [".masthead", ".passenger", ".toolbar"].filter_map(panel => page.rect(panel))
  rooms_between(panels, window)
}
