// What the mouse and fingers do on the water.
import shading { Vec2, vec2 }
import extra/gestures
import ../look/signs { Aim }
import ./picking { Target }
import ./state

// How long a finger has to be held still on a host to pin its details.
const hold_time = 500ms

// How far a press has got. Lifting one that's `still` taps what it came down on, though that may
// have swum on. One that's `held` has pinned a label, and is no tap. One that's `pinched` has had a
// second finger, and only moves the camera until every finger is lifted.
type Stage = still(on: Target) | held | dragged(to: Vec2) | pinched

// What a press does if it moves, which depends on where it came down.
type Drag = tow(lure: Int) | send(remora: Size) | look_around

data Press { stage: Stage, drag: Drag }

var pointers = gestures.Pointers.new()

// It's none while no finger or button is down.
var pressing: Press? = none

// If another remora is traced in the middle of the drag, the rest of it does nothing.
pub live aim = if @pressing is some(Press { stage: :dragged(pixel), drag: :send(id) })
    and state.traced == id {
  some(aim_at(pixel))
} else {
  none
}

// Where a mouse is, while it's over the water with no button down.
var resting_at: Vec2? = none

// What a click there would pick, and the host that a finger held there would pin.
pub live hovered = @resting_at.map(pixel => picking.target_at(state.lagoon, state.camera, pixel))
pub live hovered_host = if @resting_at is some(pixel) { host_to_describe(pixel) } else { none }

fn host_to_describe(pixel: Vec2) -> Size? {
  picking.host_unless_on_a_lure(state.lagoon, state.camera, pixel)
}

fn aim_at(pixel: Vec2) -> Aim {
  Aim {
    at: state.camera.place_under(pixel),
    host: picking.host_by_circle_or_rider(state.lagoon, state.camera, pixel),
  }
}

fn pixel_of(event: PointerEvent) -> Vec2 { vec2(F32(event.x), F32(event.y)) }

pub fn press(event: PointerEvent) {
  if event.button != 0 { return }
  @pointers.press(event)
  if @pointers.count() > 1 {
    @pressing = Press { stage: :pinched, drag: :look_around }
    hold.stop()
    return
  }

  pixel = pixel_of(event)
  target = picking.target_at(state.lagoon, state.camera, pixel)
  @pressing = Press { stage: :still(target), drag: drag_from(pixel, target) }
  if event.touch and host_to_describe(pixel) is some(host) { hold(host) }
}

fn drag_from(pixel: Vec2, target: Target) -> Drag {
  if target is :lure(id) { return :tow(id) }
  if state.traced is some(id) and picking.takes_hold_of(state.lagoon, state.camera, pixel, id) {
    return :send(id)
  }

  :look_around
}

// Whatever moves or ends the press stops this.
action hold(host: Size) {
  restart if running

  await sleep(hold_time)
  if edit @pressing is some(held) { held.stage = :held }
  state.pin(host)
}

pub fn move(event: PointerEvent) {
  pixel = pixel_of(event)
  @resting_at = if event.touch or @pointers.count() > 0 { none } else { pixel }
  motion = @pointers.move(event) else return
  Press { stage, drag } = @pressing else return
  hold.stop()
  if stage is not :pinched { @pressing = Press { stage: :dragged(pixel), drag } }
  match drag {
    :tow(id) => state.tow_lure(id, state.camera.place_under(pixel))
    :send(_) => {}
    :look_around => state.move_camera(motion)
  }
}

pub fn lift(event: PointerEvent) {
  is_tap = @pointers.lift(event)
  if @aim?.host is some(host) { state.send_to(host) }
  if is_tap and @pressing?.stage is some(:still(target)) { act_on_tap(target, pixel_of(event)) }
  let_go()
}

fn act_on_tap(target: Target, pixel: Vec2) {
  state.pin(none)
  match target {
    :lure(id) => state.lift_lure(id)
    :remora(id) => state.trace(if state.traced == id { none } else { id })
    :water => state.drop_lure(state.camera.place_under(pixel))
  }
}

pub fn cancel(event: PointerEvent) {
  @pointers.cancel(event)
  let_go()
}

// The press goes on if another pointer is still down, but it can no longer pin or send.
fn let_go() {
  hold.stop()
  if @pointers.count() == 0 { @pressing = none }
  if edit @pressing is some(rest) and rest.drag is :send(_) { rest.drag = :look_around }
}

// Some browsers answer a held finger with their own menu, which would cancel the press.
pub fn ask_for_menu(event: PointerEvent) {
  if event.touch { event.prevent_default() }
}

pub fn leave() { @resting_at = none }

pub fn turn_wheel(event: PointerEvent) {
  event.prevent_default()
  state.move_camera(gestures.wheel(event, always_zooms: true))
}
