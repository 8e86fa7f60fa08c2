// Hands each kind of thing to the GPU, along with the shaders that draw it.
import gpu
import graphics { RenderPass }
import ../life/lagoon { Lagoon }
import ../life/places { Ledge }
import ./buoy { Buoy }
import ./forage { Morsel, Patches }
import ./motes { Mote }
import ./reef { Coral }
import ./seabed { Blade }
import ./signs { Sign }
import ./swimmers { Sucker }
import ./thread
import ./water { Water }

// What stays on the GPU from one frame to the next.
pub type Scenery {
  blades: gpu.Buffer<Blade>,
  corals: gpu.Buffer<Coral>,
  ledges: gpu.Buffer<Ledge>,
  sardines: gpu.Buffer<Morsel>,
  plankton: gpu.Buffer<Morsel>,
}

pub fn Scenery.new() -> Scenery {
  Scenery {
    blades: gpu.Buffer.of(seabed.blades()),
    corals: gpu.Buffer.of(reef.corals()),
    ledges: gpu.Buffer.of(places.ledges),
    sardines: gpu.Buffer.of(forage.morsels(520)),
    plankton: gpu.Buffer.of(forage.morsels(2600)),
  }
}

pub fn Scenery.draw_floor(self, edit pass: RenderPass, water: Water) {
  pass.fill(pixel => seabed.sand_color(pixel.position_2d(), water))
  pass.draw_quads(
    @blades,
    :alpha,
    blade => blade.quad(water),
    (pixel, blade) => blade.color_at(pixel.uv, water),
  )
  pass.draw_quads(
    @corals,
    :alpha,
    coral => coral.quad(),
    (pixel, coral) => coral.color_at(pixel.position_2d(), water),
  )
  pass.draw_quads(
    @ledges,
    :alpha,
    ledge => reef.ledge_quad(ledge),
    (pixel, ledge) => reef.ledge_color(ledge, pixel.position_2d(), water),
  )
}

pub fn Scenery.draw_forage(self, edit pass: RenderPass, lagoon: Lagoon, water: Water) {
  (blooms, schools) = (Patches.of(:plankton, water.time), Patches.of(:sardines, water.time))
  hosts = gpu.Buffer.of(lagoon.hosts.map(host => host.body.at.mix(host.body.mouth(), 0.6)))
  pass.draw_quads(
    @plankton,
    :alpha,
    speck => forage.plankton_quad(speck, blooms, water),
    (pixel, speck) => forage.plankton_color(speck, pixel.uv, water),
  )
  pass.draw_quads(
    @sardines,
    :alpha,
    sardine => forage.sardine_quad(sardine, schools, hosts.items(), water),
    (pixel, sardine) => forage.sardine_color(sardine, pixel.uv, water),
  )
}

// Each host is drawn with its own riders, so that one which passes above hides both.
pub fn draw_animals(edit pass: RenderPass, lagoon: Lagoon, water: Water) {
  for id, host in lagoon.hosts {
    pass.draw_quads(
      gpu.Buffer.of([host.body]),
      :premultiplied,
      body => swimmers.host_quad(body),
      (pixel, body) => swimmers.host_color(body, pixel.position_2d(), water),
    )
    draw_remoras(edit pass, lagoon, lagoon.remoras_on(id), water)
  }

  draw_remoras(edit pass, lagoon, lagoon.remoras_on(none), water)
}

pub fn draw_remoras(edit pass: RenderPass, lagoon: Lagoon, ids: [Size], water: Water) {
  suckers = ids.map(id => Sucker.of(lagoon.remoras[id], lagoon.host_of(id) is not none))
  pass.draw_quads(
    gpu.Buffer.of(suckers),
    :premultiplied,
    sucker => sucker.quad(),
    (pixel, sucker) => sucker.color_at(pixel.position_2d(), water),
  )
}

pub fn draw_motes(edit pass: RenderPass, all: [Mote], water: Water) {
  pass.draw_quads(
    gpu.Buffer.of(all),
    :alpha,
    mote => mote.quad(water),
    (pixel, mote) => mote.color_at(pixel.position_2d(), water),
  )
}

pub fn draw_scents(edit pass: RenderPass, lagoon: Lagoon, water: Water) {
  pass.draw_quads(
    gpu.Buffer.of(lagoon.lures.map(Buoy.of)),
    :alpha,
    buoy => buoy.scent_quad(),
    (pixel, buoy) => buoy.scent_color(pixel.position_2d(), water),
  )
}

pub fn draw_floats(edit pass: RenderPass, lagoon: Lagoon, water: Water) {
  pass.draw_quads(
    gpu.Buffer.of(lagoon.lures.map(Buoy.of)),
    :premultiplied,
    buoy => buoy.float_quad(),
    (pixel, buoy) => buoy.float_color(pixel.position_2d(), water),
  )
}

pub fn draw_thread(edit pass: RenderPass, lagoon: Lagoon, id: Size, water: Water) {
  stitches = thread.stitches(lagoon.journeys[id], lagoon.remoras[id].at, lagoon.tick)
  pass.draw_quads(
    gpu.Buffer.of(stitches),
    :max,
    stitch => stitch.quad(water),
    (pixel, stitch) => stitch.color_at(pixel.position_2d(), water),
  )
}

pub fn draw_signs(edit pass: RenderPass, all: [Sign], water: Water) {
  pass.draw_quads(
    gpu.Buffer.of(all),
    :premultiplied,
    sign => sign.quad(water),
    (pixel, sign) => sign.color_at(pixel.position_2d(), water),
  )
}
