// Draws a frame, from the floor of the lagoon up.
import browser
import gpu
import graphics { Fragment, Frame, RenderPass, Texture }
import shading { Camera2d, Vec2, black, direction, transparent }
import ../life/lagoon { Lagoon }
import ../life/places { Ledge }
import ./buoy { Buoy }
import ./forage { Morsel, Patches }
import ./motes { Mote }
import ./reef { Coral }
import ./seabed { Blade }
import ./swimmers { Sucker }
import ./water { Water, downsun }

// How far an animal's shadow falls from it, in meters, and how many rows the shadows are drawn in.
const shadow_offset: F32 = 1.25
const shadow_rows = 240

// What stays on the GPU from one frame to the next.
pub type Scene {
  blades: gpu.Buffer<Blade>,
  corals: gpu.Buffer<Coral>,
  ledges: gpu.Buffer<Ledge>,
  sardines: gpu.Buffer<Morsel>,
  plankton: gpu.Buffer<Morsel>,
}

pub fn Scene.new() -> Scene {
  Scene {
    blades: gpu.Buffer.of(seabed.blades()),
    corals: gpu.Buffer.of(reef.corals()),
    ledges: gpu.Buffer.of(places.ledges),
    sardines: gpu.Buffer.of(forage.morsels(520)),
    plankton: gpu.Buffer.of(forage.morsels(2600)),
  }
}

pub fn Scene.draw(self, canvas: HTMLCanvasElement, lagoon: Lagoon, view: Camera2d) {
  var frame = Frame.new(canvas)
  buoys = gpu.Buffer.of(lagoon.lures.map(lure => Buoy.of(lure)))
  water = Water { time: lagoon.time(), pixel: view.size.y / F32(frame.height) }

  floor = frame.render_to_texture(frame.width, frame.height, transparent, (edit pass) => {
    pass.camera = view
    @draw_floor(edit pass, water)
  })

  // The shadows are the animals again, drawn small and to one side.
  shadow_columns = (shadow_rows * frame.width / frame.height).clamp(1, 2048)
  shadows = frame.render_to_texture(shadow_columns, shadow_rows, transparent, (edit pass) => {
    pass.camera = Camera2d { ..view, top_left: view.top_left - downsun * shadow_offset }
    draw_animals(edit pass, lagoon, Water { ..water, pixel: view.size.y / F32(shadow_rows) })
  })

  frame.render_to_screen(black, (edit pass) => {
    pass.camera = view
    pass.fill(pixel => {
      at = pixel.position_2d()
      uv = pixel.uv + water.ripple(at) * 0.13 / view.size
      seabed.sunlit(pixel.sample(floor, uv).rgb(), at, blurred(shadows, uv, view), water)
    })

    pass.draw_quads(
      buoys,
      :alpha,
      buoy => buoy.scent_quad(),
      (pixel, buoy) => buoy.scent_color(pixel.position_2d(), water),
    )
    @draw_forage(edit pass, lagoon, water)
    draw_animals(edit pass, lagoon, water)
    draw_motes(edit pass, motes.of_events(lagoon), water)
    pass.draw_quads(
      buoys,
      :premultiplied,
      buoy => buoy.float_quad(),
      (pixel, buoy) => buoy.float_color(pixel.position_2d(), water),
    )
  })
}

fn blurred(shadows: Texture, uv: Vec2, view: Camera2d) -> F32 {
  var sum: F32 = 0
  for k in 0..8 {
    sum += shadows.sample(uv + direction(F32(k) * 2.4) * (0.05 + F32(k) * 0.025) / view.size).a
  }

  sum / 8
}

fn Scene.draw_forage(self, edit pass: RenderPass, lagoon: Lagoon, water: Water) {
  (blooms, schools) = (Patches.of(:plankton, water.time), Patches.of(:sardines, water.time))
  hosts = gpu.Buffer.of(lagoon.hosts.map(host => host.body.at.mix(host.body.mouth(), 0.6)))
  pass.draw_quads(
    @plankton,
    :alpha,
    speck => forage.plankton_quad(speck, blooms, water),
    (pixel, speck) => forage.plankton_color(speck, pixel.uv, water),
  )
  pass.draw_quads(
    @sardines,
    :alpha,
    sardine => forage.sardine_quad(sardine, schools, hosts.items(), water),
    (pixel, sardine) => forage.sardine_color(sardine, pixel.uv, water),
  )
}

// Each host is drawn with its own riders, so that one which passes above hides both.
fn draw_animals(edit pass: RenderPass, lagoon: Lagoon, water: Water) {
  for id, host in lagoon.hosts {
    pass.draw_quads(
      gpu.Buffer.of([host.body]),
      :premultiplied,
      body => swimmers.host_quad(body),
      (pixel, body) => swimmers.host_color(body, pixel.position_2d(), water),
    )
    draw_remoras(edit pass, lagoon, id, water)
  }

  draw_remoras(edit pass, lagoon, none, water)
}

// Draws the riders of one host, or with none, the remoras that are in the water.
fn draw_remoras(edit pass: RenderPass, lagoon: Lagoon, host: Int?, water: Water) {
  var suckers = List<Sucker>()
  for id, remora in lagoon.remoras {
    if lagoon.host_of(id) == host { suckers.push(Sucker.of(remora, host is not none)) }
  }

  pass.draw_quads(
    gpu.Buffer.of(suckers),
    :premultiplied,
    sucker => sucker.quad(),
    (pixel, sucker) => sucker.color_at(pixel.position_2d(), water),
  )
}

fn Scene.draw_floor(self, edit pass: RenderPass, water: Water) {
  pass.fill(pixel => seabed.sand_color(pixel.position_2d(), water))
  pass.draw_quads(
    @blades,
    :alpha,
    blade => blade.quad(water),
    (pixel, blade) => blade.color_at(pixel.uv, water),
  )
  pass.draw_quads(
    @corals,
    :alpha,
    coral => coral.quad(),
    (pixel, coral) => coral.color_at(pixel.position_2d(), water),
  )
  pass.draw_quads(
    @ledges,
    :alpha,
    ledge => reef.ledge_quad(ledge),
    (pixel, ledge) => reef.ledge_color(ledge, pixel.position_2d(), water),
  )
}

fn draw_motes(edit pass: RenderPass, all: [Mote], water: Water) {
  pass.draw_quads(
    gpu.Buffer.of(all),
    :alpha,
    mote => mote.quad(water),
    (pixel, mote) => mote.color_at(pixel.position_2d(), water),
  )
}
