// Labels that float over the water and follow what they name.
import page
import shading { Vec2, vec2 }
import ../look/thread { halo_radius }
import ./area { Area, tenths, to_pixels }
import ./pointer
import ./spacing { Bounds, Label, Placing }
import ./state
import ./wording

const gap = tenths(3)

// These are for each of the viewer's seconds.
const glide_speed = tenths(60)
const slide_speed = tenths(400)

type Subject = host(id: Size) | lure(id: Int) | remora(id: Size)

data Tag { key subject: Subject, name: Text = "", words: Text = "", details: Text = "" }

live tags = list_tags()

// Each tag's width and height as it was last drawn, with the gap that it keeps.
var sizes = Map<Subject, (Int, Int)>()

// The tags move on from where the last frame left them, for as long as this frame took.
var last_placings = Map<Subject, Placing>()
var frame_seconds = 0.0
live placings = place_tags()

pub fn advance(seconds: F64) {
  @last_placings = @placings
  @frame_seconds = min(seconds, state.longest_frame)
}

// A host that's off to a ledge always says so, since that's the reason for what happens next.
fn list_tags() -> List<Tag> {
  var all = List<Tag>()
  for id, host in state.lagoon.hosts {
    tag = Tag { subject: :host(id), name: host.name }
    if pointer.hovered_host == id or state.pinned == id {
      details = "{host.body.species.label}, {wording.spots_taken(state.lagoon, id)}"
      all.push(Tag { ..tag, words: " {wording.errand(host)}", details })
    } else if host.is_fed_up() {
      all.push(Tag { ..tag, words: " {wording.errand(host)}" })
    } else if state.shows_names {
      all.push(tag)
    }
  }

  for lure in state.lagoon.lures {
    if lure.changes == 0 { continue }
    all.push(Tag { subject: :lure(lure.id), words: lure.changes.with_noun("change", "changes") })
  }

  if pointer.hovered is some(:remora(id)) and state.traced != id {
    all.push(Tag { subject: :remora(id), words: "Trace {state.lagoon.remoras[id].name}" })
  }

  all
}

// The point that a tag hangs from, when nothing is in its way.
fn anchor_of(subject: Subject) -> (Int, Int) {
  pixel = state.camera.pixel_of(match subject {
    :host(id) => {
      body = state.lagoon.hosts[id].body
      body.at + vec2(0, 0.6 + body.species.radius * 0.6)
    }
    :lure(id) => {
      lure =
        state.lagoon.lures.first_where(lure => lure.id == id) else panic("its tag goes with it")
      lure.at + vec2(0, 1.1)
    }
    :remora(id) => state.lagoon.remoras[id].at + vec2(0, 0.55)
  })

  (tenths(F64(pixel.x)), tenths(F64(pixel.y)))
}

fn label_of(subject: Subject) -> Label {
  // A new tag is measured before the browser shows it.
  ((x, y), (width, height)) = (anchor_of(subject), @sizes.get(subject) else (0, 0))
  home = Area { left: x - width / 2, top: y, width, height }
  shift = @last_placings.get(subject)?.given else spacing.at_home
  Label { home, shift, bounds: bounds_of(subject) }
}

// If the panels leave no room at all, no label can be seen, and they're all placed alike.
fn bounds_of(subject: Subject) -> Bounds {
  if state.rooms.is_empty() or not has_to_be_seen(subject) { return :anywhere }
  :in_sight(Area.of_window(state.camera.window), state.rooms)
}

// That's the pinned host's tag, while the host's middle is in the window.
fn has_to_be_seen(subject: Subject) -> Bool {
  :host(id) = subject else return false
  (pixel, window) = (state.camera.pixel_of(state.lagoon.hosts[id].body.at), state.camera.window)
  state.pinned == id and 0 <= pixel.x <= window.x and 0 <= pixel.y <= window.y
}

fn area_round(at: Vec2) -> Area {
  side = halo_radius * 2 * state.camera.pixels_per_meter()
  Area.of_pixels(state.camera.pixel_of(at - halo_radius), vec2(side, side))
}

// The tags that come and go the most give way to the others.
fn rank(subject: Subject) -> Int {
  match subject {
    :lure(_) => 0
    :host(id) => if state.pinned == id { 1 } else { 2 }
    :remora(_) => 3
  }
}

fn distance_at(speed: Int) -> Size { (F64(speed) * @frame_seconds).to_int_clamped(0, speed) }

fn place_tags() -> Map<Subject, Placing> {
  subjects = @tags.map(tag => tag.subject).sorted_by(subject => rank(subject))
  labels = subjects.map(subject => label_of(subject))
  keep_clear: List<Area> = if state.traced is some(id) {
    [area_round(state.lagoon.remoras[id].at)]
  } else {
    []
  }

  var found = Map<Subject, Placing>()
  for k, given in spacing.arrange(labels, keep_clear, distance_at(glide_speed)) {
    // A pause doesn't catch a tag on its way.
    drawn = if state.pace is not :paused and @last_placings.get(subjects[k]) is some(last) {
      spacing.slide(labels[k], last, given, distance_at(slide_speed), keep_clear)
    } else {
      given
    }

    found[subjects[k]] = Placing { home: labels[k].home, given, drawn }
  }

  found
}

fn measure_tags() {
  @sizes = Map()
  for k, tag in @tags {
    box = page.rect(".tags p:nth-child({k + 1})") else continue
    @sizes[tag.subject] = (tenths(box.width) + gap, tenths(box.height) + gap)
  }
}

pub view Tags() {
  task measure {
    restart on @tags

    await next_draw()
    measure_tags()
  }

  <div class="tags">
    for tag in @tags {
      (x, y) = anchor_of(tag.subject)
      shift = @placings[tag.subject].drawn
      <p
        style.left="{to_pixels(x + shift.x)}px"
        style.top="{to_pixels(y + shift.y)}px"
        class.itchy={tag.subject is :host(id) and state.lagoon.hosts[id].is_fed_up()}
        class.interchange={tag.subject is :lure(_)}
        class.remora={tag.subject is :remora(_)}
      >
        if tag.name != "" { <b>{tag.name}</b> }
        {tag.words}
        if tag.details != "" { <small>{tag.details}</small> }
      </p>
    }
  </div>
}
