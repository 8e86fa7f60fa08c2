// Labels that float over the water and follow what they name.
import shading { Vec2, vec2 }
import ./picking
import ./pointer
import ./state
import ./wording

// A host that's off to a ledge always says so, since that's the reason for what happens next.
pub view Tags() {
  live hovered_host = if pointer.hovered is some(:water) and pointer.resting_at is some(pixel) {
    picking.host_at(state.lagoon, state.camera.place_under(pixel))
  } else {
    none
  }

  <div class="tags">
    for id, host in state.lagoon.hosts key id {
      is_detailed = @hovered_host == id or state.pinned == id
      if is_detailed or state.shows_names or host.is_fed_up() {
        <HostTag id={id} is_detailed={is_detailed}/>
      }
    }
    for lure in state.lagoon.lures {
      if lure.changes > 0 {
        <Tag at={lure.at + vec2(0, 1.1)} class="interchange">
          {lure.changes.with_noun("change", "changes")}
        </Tag>
      }
    }
    if pointer.hovered is some(:remora(id)) and state.traced != id {
      remora = state.lagoon.remoras[id]
      <Tag at={remora.at + vec2(0, 0.55)} class="remora">"Trace {remora.name}"</Tag>
    }
  </div>
}

view HostTag(id: Size, is_detailed: Bool) {
  live host = state.lagoon.hosts[id]

  <Tag
    at={@host.body.at + vec2(0, 0.6 + @host.body.species.radius * 0.6)}
    class.itchy={@host.is_fed_up()}
  >
    <b>{@host.name}</b>
    if is_detailed or @host.is_fed_up() { " {wording.errand(@host)}" }
    if is_detailed {
      <small>"{@host.body.species.label}, {wording.spots_taken(state.lagoon, id)}"</small>
    }
  </Tag>
}

// The tag hangs below the place.
view Tag(at: Vec2, children: view(), ...p) {
  live pixel = state.camera.pixel_of(at)

  <p style.left="{@pixel.x.round_to(1)}px" style.top="{@pixel.y.round_to(1)}px" ...>children()</p>
}
