// Where the title, the card and the toolbar are. They're measured, since their words and style.css
// decide that.
import page
import ./area { Area, room_left, tenths }

// The rooms stop this far short of the panels and the window's edges, in tenths of a pixel.
const margin = 20

// The window, and the rooms in it that the panels leave clear.
pub data Layout { window: Area, rooms: List<Area> }

pub fn Layout.of(width: Int, height: Int, panels: [page.Rect]) -> Layout {
  window = Area { left: 0, top: 0, width: width * 10, height: height * 10 }
  covered = panels.map(panel => Area {
    left: tenths(panel.x),
    top: tenths(panel.y),
    width: tenths(panel.width),
    height: tenths(panel.height),
  })

  Layout {
    window,
    rooms: room_left([window.grown(-margin)], covered.map(area => area.grown(margin))),
  }
}

pub fn measure() -> Layout {
  (width, height) = Window.size()
  panels = [".masthead", ".passenger", ".toolbar"].filter_map(panel => page.rect(panel))
  Layout.of(max(width, 1), max(height, 1), panels)
}
