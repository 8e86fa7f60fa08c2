// Draws a frame, from the floor of the lagoon up.
import browser
import graphics { Frame, Texture }
import shading { Camera2d, Vec2, black, direction, transparent }
import ../life/lagoon { Lagoon }
import ./layers { Scenery }
import ./motes
import ./seabed
import ./signs { Aim }
import ./sky { Sky }
import ./water { Water, downsun }

// How far an animal's shadow falls from it, in meters, and how many rows the shadows are drawn in.
const shadow_offset: F32 = 1.25
const shadow_rows = 240

// `traced` is the remora whose thread is shown, and `aim` is the end of a drag from it.
pub fn draw(
  canvas: HTMLCanvasElement,
  scenery: Scenery,
  lagoon: Lagoon,
  view: Camera2d,
  traced: Size?,
  aim: Aim?,
) {
  var frame = Frame.new(canvas)
  time = lagoon.time()
  water = Water { time, pixel: view.size.y / F32(frame.height), sky: Sky.at(time) }

  floor = frame.render_to_texture(frame.width, frame.height, transparent, (edit pass) => {
    pass.camera = view
    scenery.draw_floor(edit pass, water)
  })

  shadows = render_shadows(edit frame, lagoon, view, water)
  thread = if traced is some(id) {
    some(render_thread(edit frame, lagoon, id, view, water))
  } else {
    none
  }

  frame.render_to_screen(black, (edit pass) => {
    pass.camera = view
    pass.fill(pixel => {
      at = pixel.position_2d()
      uv = pixel.uv + water.ripple(at) * 0.13 / view.size
      seabed.sunlit(floor.sample(uv).rgb(), at, blurred(shadows, uv, view), water)
    })

    layers.draw_scents(edit pass, lagoon, water)
    scenery.draw_forage(edit pass, lagoon, water)
    layers.draw_motes(edit pass, motes.of_glowing_wakes(lagoon, water.sky.night), water)
    layers.draw_animals(edit pass, lagoon, water)
    layers.draw_motes(edit pass, motes.of_events(lagoon), water)
    if thread is some(picture) {
      pass.fill_with_alpha(:premultiplied, pixel => picture.sample(pixel.uv))
    }

    // The traced remora is drawn again, so that its thread, its signs and passing hosts can't hide
    // it.
    if traced is some(id) {
      layers.draw_signs(edit pass, signs.of_remora(lagoon, id), water)
      if aim is some(end) {
        layers.draw_signs(edit pass, signs.of_drag(lagoon, id, end), water)
      }

      layers.draw_remoras(edit pass, lagoon, [id], water)
    }

    layers.draw_floats(edit pass, lagoon, water)
  })
}

// The shadows are the animals again, drawn small and to one side.
fn render_shadows(edit frame: Frame, lagoon: Lagoon, view: Camera2d, water: Water) -> Texture {
  columns = (shadow_rows * frame.width / frame.height).clamp(1, 2048)
  frame.render_to_texture(columns, shadow_rows, transparent, (edit pass) => {
    pass.camera = Camera2d { ..view, top_left: view.top_left - downsun * shadow_offset }
    layers.draw_animals(edit pass, lagoon, Water { ..water, pixel: view.size.y / F32(shadow_rows) })
  })
}

fn blurred(shadows: Texture, uv: Vec2, view: Camera2d) -> F32 {
  var sum: F32 = 0
  for k in 0..8 {
    sum += shadows.sample(uv + direction(F32(k) * 2.4) * (0.05 + F32(k) * 0.025) / view.size).a
  }

  sum / 8
}

fn render_thread(
  edit frame: Frame,
  lagoon: Lagoon,
  id: Size,
  view: Camera2d,
  water: Water,
) -> Texture {
  frame.render_to_texture(frame.width, frame.height, transparent, (edit pass) => {
    pass.camera = view
    layers.draw_thread(edit pass, lagoon, id, water)
  })
}
