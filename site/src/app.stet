// The page: it finds a GPU, and then moves the lagoon on and draws it in each frame.
import browser
import gpu
import graphics
import widgets/tooltips
import ./life/host { Host }
import ./life/lagoon { Lagoon }
import ./life/remora { Remora }
import ./look/layers { Scenery }
import ./look/scene
import ./page/card { Card }
import ./page/controls { Toolbar }
import ./page/guide { Help, Masthead }
import ./page/label_places
import ./page/labels { Labels }
import ./page/panels
import ./page/pointer
import ./page/state
import ./page/touch
import ./rules/manifest { Manifest }

// What's claimed of the lagoon's tick holds for the whole page, since nothing goes around it. These
// follow the tick's calls, from the top down.
claim never uses Manifest.new except [Lagoon.new]
claim never uses Lagoon.move_host except [Lagoon.step]
claim never uses Manifest.pass_tick except [Lagoon.step]
claim never uses Lagoon.move_remora except [Lagoon.step]
claim never uses Lagoon.look_for_destination except [Lagoon.step]
claim never uses Lagoon.look_around except [Lagoon.step]

// A host only swims, feeds its riders and scrapes them off in its own turn.
claim never uses Host.step except [Lagoon.move_host]
claim never uses Manifest.share_scraps except [Lagoon.move_host]
claim never uses Lagoon.scrape_rider except [Lagoon.move_host]

// Every scrape goes through the method that has the remora shun its host.
claim never uses Manifest.scrape except [Lagoon.scrape_rider]

// A remora only moves and lands in its own turn, and only leaps when it has looked.
claim never uses Remora.cling except [Lagoon.move_remora]
claim never uses Remora.chase except [Lagoon.move_remora]
claim never uses Remora.wander except [Lagoon.move_remora]
claim never uses Manifest.land except [Lagoon.move_remora]
claim never uses Manifest.leap except [Lagoon.look_around, Lagoon.look_for_destination]

var screen: HTMLCanvasElement? = none
var has_gpu: Bool? = none

// A browser may take its GPU away, as after a long sleep, and then have none for a while.
task find_gpu {
  loop {
    @has_gpu = await gpu.start()
    if @has_gpu == true {
      await gpu.lost()
      @has_gpu = none
    }

    await sleep(2s)
  }
}

task play {
  run while @has_gpu == true and @screen is some(canvas)

  scenery = Scenery()
  var last_frame = await Window.next_frame()
  loop {
    now = await Window.next_frame()
    seconds = (now - last_frame) / 1000.0
    label_places.advance(seconds)
    state.advance(seconds)
    last_frame = now

    // The card may just have grown. The browser shows nothing during this wait.
    await next_draw()
    window = panels.measure_window()
    state.frame_view(window, panels.measure_rooms(window), seconds)
    graphics.resize_to_display(canvas, most_pixels: 3_000_000)
    scene.draw(canvas, scenery, state.lagoon, state.camera.view(), state.traced, pointer.aim)
  }
}

view Page() {
  <main class="dark" on.mount={touch.guard_buttons(element)} on.keydown={controls.press_key(event)}>
    <canvas
      role="img"
      aria-label="A blue lagoon from above, where remoras ride on turtles, rays and sharks."
      class.over-something={pointer.hovered is some(:lure(_) | :remora(_))}
      on.mount={@screen = element}
      on.pointerdown={pointer.press(event)}
      on.pointermove={pointer.move(event)}
      on.pointerup={pointer.lift(event)}
      on.pointercancel={pointer.cancel(event)}
      on.pointerleave={pointer.leave()}
      on.contextmenu={pointer.ask_for_menu(event)}
      on.wheel={pointer.turn_wheel(event)}
    ></canvas>
    if @has_gpu == true {
      <Labels/>
      <Masthead/>
      if state.traced is some(id) { <Card id={id}/> }
      <Toolbar/>
    }
    if state.shows_help { <Help/> }
    <tooltips.Tooltips/>
    if @has_gpu == false {
      <p class="no-gpu" role="alert">"This page needs a browser that has WebGPU."</p>
    }
  </main>
}
