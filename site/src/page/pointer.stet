// What the mouse and fingers do on the water.
import shading { Vec2, vec2 }
import extra/gestures
import ../look/signs { Aim }
import ./picking { Target }
import ./state

// How long a finger has to be held still on a host to pin its details.
const hold_time = 500ms

var pointers = gestures.Pointers.new()

// What was under the pointer when it went down. An animal may have swum on by the time it's lifted.
// It's none once the press has pinned a label, which is then all that it does.
var pressed: Target? = :water

// Where a mouse is, while it's over the water with no button down.
pub var resting_at: Vec2? = none
pub live hovered = @resting_at.map(pixel => picking.target_at(state.lagoon, state.camera, pixel))

// The traced remora, if the press was on it, and the pixel that the press has been dragged to.
var gripped: Size? = none
var dragged_to: Vec2? = none

// If another remora is traced in the middle of the drag, the rest of it does nothing.
pub live aim = if @gripped == state.traced { @dragged_to.map(aim_at) } else { none }

fn aim_at(pixel: Vec2) -> Aim {
  Aim {
    at: state.camera.place_under(pixel),
    host: picking.host_under(state.lagoon, state.camera, pixel),
  }
}

fn let_go() { (@gripped, @dragged_to) = (none, none) }

fn pixel_of(event: PointerEvent) -> Vec2 { vec2(F32(event.x), F32(event.y)) }

pub fn press(event: PointerEvent) {
  if event.button != 0 { return }
  @pointers.press(event)
  let_go()

  // A second finger makes it a pinch, which only moves the camera until every finger is lifted.
  if @pointers.count() > 1 {
    @pressed = :water
    hold.stop()
    return
  }

  pixel = pixel_of(event)
  @pressed = picking.target_at(state.lagoon, state.camera, pixel)
  if state.traced is some(id) and picking.takes_hold_of(state.lagoon, state.camera, pixel, id) {
    @gripped = id
  }

  if event.touch and picking.host_to_pin(state.lagoon, state.camera, pixel) is some(host) {
    hold(host)
  }
}

// Whatever moves or ends the press stops this.
action hold(host: Size) {
  restart if running

  await sleep(hold_time)
  @pressed = none
  state.pin(host)
}

pub fn move(event: PointerEvent) {
  @resting_at = if event.touch or @pointers.count() > 0 { none } else { pixel_of(event) }
  motion = @pointers.move(event) else return
  hold.stop()
  if @pressed is some(:lure(id)) {
    state.tow_lure(id, state.camera.place_under(pixel_of(event)))
  } else if @gripped is not none {
    @dragged_to = pixel_of(event)
  } else {
    state.move_camera(motion)
  }
}

pub fn lift(event: PointerEvent) {
  is_tap = @pointers.lift(event)
  hold.stop()
  if @aim?.host is some(host) { state.send_to(host) }
  let_go()
  if not is_tap { return }
  target = @pressed else return
  state.pin(none)
  match target {
    :lure(id) => state.lift_lure(id)
    :remora(id) => state.trace(if state.traced == id { none } else { id })
    :water => state.drop_lure(state.camera.place_under(pixel_of(event)))
  }
}

pub fn cancel(event: PointerEvent) {
  @pointers.cancel(event)
  let_go()
  hold.stop()
}

// Some browsers answer a held finger with their own menu, which would cancel the press.
pub fn ask_for_menu(event: PointerEvent) {
  if event.touch { event.prevent_default() }
}

pub fn leave() { @resting_at = none }

pub fn turn_wheel(event: PointerEvent) {
  event.prevent_default()
  state.move_camera(gestures.wheel(event, always_zooms: true))
}
