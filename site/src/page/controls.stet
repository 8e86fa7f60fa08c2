// The toolbar and its keyboard shortcuts, which come from one table so that they can't disagree.
import icons { Icon }
import shading { Vec2, vec2 }
import extra/gestures
import widgets/shortcuts
import ./state

table Control | label: Str       | keys: Str {
  lure        | "Drop a lure"    | "l"
  trace       | "Trace a remora" | "t"
  names       | "Name the hosts" | "n"
  pause       | "Pause"          | "p"
  hurry       | "Fast forward"   | "f"
  help        | "Help"           | "?"
}

table icon_of(control: Control) -> icons.Drawing {
  :lure  => icons.life_buoy
  :trace => icons.route
  :names => icons.tag
  :pause => icons.pause
  :hurry => icons.fast_forward
  :help  => icons.circle_question_mark
}

// What a key can do. Only the controls are on the toolbar, since a finger does the rest on the
// water or on the card.
pub type Shortcut = control(Control) | tow(meters: Vec2) | lift | pin | send

const keys_off_the_toolbar: List<shortcuts.Command<Shortcut>> = [
  shortcuts.Command {
    id: :tow(vec2(-1, 0)),
    label: "Tow the newest lure left",
    keys: "shift+left",
  },
  shortcuts.Command { id: :tow(vec2(1, 0)), label: "Tow it right", keys: "shift+right" },
  shortcuts.Command { id: :tow(vec2(0, -1)), label: "Tow it up", keys: "shift+up" },
  shortcuts.Command { id: :tow(vec2(0, 1)), label: "Tow it down", keys: "shift+down" },
  shortcuts.Command { id: :lift, label: "Lift it out", keys: "x" },
  shortcuts.Command { id: :pin, label: "Pin the next host's details", keys: "h" },
  shortcuts.Command { id: :send, label: "Send the traced remora to the pinned host", keys: "g" },
]

pub live commands = Control.all.map(control => shortcuts.Command {
  id: Shortcut.control(control),
  label: control.label,
  keys: control.keys,
}) + keys_off_the_toolbar

var listener = shortcuts.Listener()

fn use(control: Control) {
  match control {
    :lure => state.drop_lure(state.camera.center)
    :trace => state.trace_next()
    :names => state.toggle_names()
    :pause => state.toggle_pace(:paused)
    :hurry => state.toggle_pace(:fast)
    :help => state.show_help(true)
  }
}

pub fn press_key(event: KeyEvent) {
  if @listener.press(event, @commands) is some(shortcut) {
    if event.repeat and shortcut is not :tow(_) { return }
    match shortcut {
      :control(control) => use(control)
      :tow(meters) => state.tow_newest_lure(meters)
      :lift => state.lift_newest_lure()
      :pin => state.pin_next()
      :send => state.send_to_pinned()
    }
  } else if event.key == "Escape" {
    state.trace(none)
    state.pin(none)
  } else if motion_of(event) is some(motion) {
    state.move_camera(motion)
  }
}

// `gestures.key` leaves a key to whatever has the focus. Here that can only be a button, which has
// no use for these keys.
fn motion_of(event: KeyEvent) -> gestures.Motion? {
  window = state.camera.window
  gestures.key(KeyEvent { ..event, target_is_self: true }, F64(window.x), F64(window.y))
}

pub view Toolbar() {
  <div class="glass toolbar" role="group" aria-label="Controls">
    <Button control={:lure}><span>"Lure"</span></Button>
    <Button control={:trace}><span>"Trace"</span></Button>
    <Button control={:names} aria-pressed={state.shows_names}/>
    <Button control={:pause} aria-pressed={state.pace is :paused}/>
    <Button control={:hurry} aria-pressed={state.pace is :fast}/>
    <Button control={:help}/>
  </div>
}

view Button(control: Control, children: view(), ...button) {
  <button
    aria-label={control.label}
    data-tip={control.label}
    data-tip-keys={control.keys.upper_ascii()}
    on.click={use(control)}
    ...
  >
    <Icon name={icon_of(control)}/>
    children()
  </button>
}
