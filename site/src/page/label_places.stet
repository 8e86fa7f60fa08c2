// Where each label is in this frame. This says where each belongs and what it has to keep clear of,
// and spacing.stet works out the rest.
import shading { Vec2, vec2 }
import ../look/thread { halo_radius }
import ./area { Area, tenths, to_pixels }
import ./label_words { Subject }
import ./spacing { Bounds, Label, Placing }
import ./state

const gap = tenths(3)

// These are for each of the viewer's seconds.
const glide_speed = tenths(60)
const slide_speed = tenths(400)

// Each label's width and height as it was last drawn, with the gap that it keeps.
var sizes = Map<Subject, (Int, Int)>()

// The labels move on from where the last frame left them, for as long as this frame took.
var last_placings = Map<Subject, Placing>()
var frame_seconds = 0.0
live placings = place_all()

pub fn advance(seconds: F64) {
  @last_placings = @placings
  @frame_seconds = min(seconds, state.longest_frame)
}

pub fn set_sizes(drawn: Map<Subject, Area>) {
  @sizes = Map()
  for subject, box in drawn { @sizes[subject] = (box.width + gap, box.height + gap) }
}

// The pixel at the middle of a label's top edge.
pub fn top_of(subject: Subject) -> (F64, F64) {
  ((x, y), shift) = (anchor_of(subject), @placings[subject].drawn)
  (to_pixels(x + shift.x), to_pixels(y + shift.y))
}

fn place_all() -> Map<Subject, Placing> {
  subjects = label_words.shown.map(words => words.subject).sorted_by(subject => rank(subject))
  labels = subjects.map(subject => label_of(subject))
  keep_clear: List<Area> = if state.traced is some(id) {
    [halo_round(state.lagoon.remoras[id].at)]
  } else {
    []
  }

  var found = Map<Subject, Placing>()
  for k, given in spacing.arrange(labels, keep_clear, distance_at(glide_speed)) {
    // A pause doesn't catch a label on its way.
    drawn = if state.pace is not :paused and @last_placings.get(subjects[k]) is some(last) {
      spacing.slide(labels[k], last, given, distance_at(slide_speed), keep_clear)
    } else {
      given
    }

    found[subjects[k]] = Placing { home: labels[k].home, given, drawn }
  }

  found
}

// The labels that come and go the most give way to the others.
fn rank(subject: Subject) -> Int {
  match subject {
    :lure(_) => 0
    :host(id) => if state.pinned == id { 1 } else { 2 }
    :remora(_) => 3
  }
}

fn label_of(subject: Subject) -> Label {
  // A new label is measured before the browser shows it.
  ((x, y), (width, height)) = (anchor_of(subject), @sizes.get(subject) else (0, 0))
  home = Area { left: x - width / 2, top: y, width, height }
  shift = @last_placings.get(subject)?.given else spacing.at_home
  Label { home, shift, bounds: bounds_of(subject) }
}

// If the panels leave no room at all, no label can be seen, and they're all placed alike.
fn bounds_of(subject: Subject) -> Bounds {
  if state.rooms.is_empty() or not has_to_be_seen(subject) { return :anywhere }
  :in_sight(Area.of_window(state.camera.window), state.rooms)
}

// That's the pinned host's label, while the host's middle is in the window.
fn has_to_be_seen(subject: Subject) -> Bool {
  :host(id) = subject else return false
  (pixel, window) = (state.camera.pixel_of(state.lagoon.hosts[id].body.at), state.camera.window)
  state.pinned == id and 0 <= pixel.x <= window.x and 0 <= pixel.y <= window.y
}

// The point that a label hangs from, when nothing is in its way.
fn anchor_of(subject: Subject) -> (Int, Int) {
  pixel = state.camera.pixel_of(match subject {
    :host(id) => {
      body = state.lagoon.hosts[id].body
      body.at + vec2(0, 0.6 + body.species.radius * 0.6)
    }
    :lure(id) => {
      lure =
        state.lagoon.lures.first_where(lure => lure.id == id) else panic("its label goes with it")
      lure.at + vec2(0, 1.1)
    }
    :remora(id) => state.lagoon.remoras[id].at + vec2(0, 0.55)
  })

  (tenths(F64(pixel.x)), tenths(F64(pixel.y)))
}

fn halo_round(at: Vec2) -> Area {
  side = halo_radius * 2 * state.camera.pixels_per_meter()
  Area.of_pixels(state.camera.pixel_of(at - halo_radius), vec2(side, side))
}

fn distance_at(speed: Int) -> Size { (F64(speed) * @frame_seconds).to_int_clamped(0, speed) }
