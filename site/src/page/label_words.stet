// Which labels float over the water, and what each one says.
import ./pointer
import ./state
import ./wording

pub type Subject = host(id: Size) | lure(id: Int) | remora(id: Size)

// `name` is in bold, `news` follows it, and `details` go on a line of their own.
pub data Words { key subject: Subject, name: Text = "", news: Text = "", details: Text = "" }

pub live shown = choose()

// A host that's off to a ledge always says so, since that's the reason for what happens next.
fn choose() -> List<Words> {
  var all = List<Words>()
  for id, host in state.lagoon.hosts {
    named = Words { subject: :host(id), name: host.name }
    if pointer.hovered_host == id or state.pinned == id {
      details = "{host.body.species.label}, {wording.spots_taken(state.lagoon, id)}"
      all.push(Words { ..named, news: " {wording.errand(host)}", details })
    } else if host.is_fed_up() {
      all.push(Words { ..named, news: " {wording.errand(host)}" })
    } else if state.shows_names {
      all.push(named)
    }
  }

  for lure in state.lagoon.lures {
    if lure.changes == 0 { continue }
    all.push(Words { subject: :lure(lure.id), news: lure.changes.with_noun("change", "changes") })
  }

  if pointer.hovered is some(:remora(id)) and state.traced != id {
    all.push(Words { subject: :remora(id), news: "Trace {state.lagoon.remoras[id].name}" })
  }

  all
}
