// The card that tells the traced remora's story.
import icons { Icon }
import ../life/judgment
import ../life/trip { Trip }
import ../rules/sprint
import ./state
import ./wording

pub view Card(id: Size) {
  live name = state.lagoon.remoras[id].name

  <aside class="glass passenger" aria-label="Passenger">
    <header>
      <hgroup>
        <h2>{@name}</h2>
        <p class="whereabouts">{wording.whereabouts(state.lagoon, id)}</p>
      </hgroup>
      <button class="ghost icon small" aria-label="Stop tracing" on.click={state.trace(none)}>
        <Icon name={icons.x}/>
      </button>
    </header>
    <p class="thought">"“{wording.thought(state.lagoon, id)}”"</p>
    if state.lagoon.trip is some(trip) { <Progress trip={trip}/> }
    <Gauges id={id}/>
    <Legs id={id}/>
    <footer>
      <small>{wording.totals(state.lagoon.journeys[id])}</small>
      if state.pinned is some(host) and state.lagoon.host_of(id) != host {
        <button class="small send" on.click={state.send_to_pinned()}>
          "Send to {state.lagoon.hosts[host].name}"
        </button>
      }
      <button
        class="small"
        aria-pressed={state.is_riding_along}
        on.click={state.toggle_riding_along()}
      >
        <Icon name={icons.video}/>"Ride along"
      </button>
    </footer>
  </aside>
}

view Progress(trip: Trip) {
  <div class="trip" role="group" aria-label="Trip">
    <b>"Bound for {state.lagoon.hosts[trip.host].name}"</b>
    <small>{wording.time_left(trip.ticks_left(state.lagoon.tick))}</small>
    <p class="outlook">{wording.outlook(state.lagoon, trip)}</p>
    <button class="small" on.click={state.cancel_trip()}>"Cancel"</button>
  </div>
}

view Gauges(id: Size) {
  live energy = state.lagoon.manifest.passengers[id].energy
  live meals = state.lagoon.remoras[id].meals

  <dl class="gauges">
    <Gauge
      label="Energy"
      share={F32(@energy) / F32(sprint.full_energy)}
      reading={wording.sprint_range(@energy)}
    />
    <Gauge
      label="Meals"
      share={judgment.fullness(@meals)}
      reading={wording.meals(state.lagoon, id)}
    />
    if state.lagoon.host_of(id) is some(host) {
      load = state.lagoon.hosts[host].load(state.lagoon.manifest.rider_count(host))
      <Gauge label="Crowd" share={load} reading={wording.spots_taken(state.lagoon, host)}/>
    } else {
      <Gauge label="Crowd" share={0} reading="no ride"/>
    }
  </dl>
}

view Gauge(label: Str, share: F32, reading: Str) {
  <div>
    <dt>{label}</dt>
    <dd class="bar" aria-hidden="true">
      <span style.width="{(share * 100).to_int_clamped(0, 100)}%"></span>
    </dd>
    <dd>{reading}</dd>
  </div>
}

view Legs(id: Size) {
  <ol class="legs" aria-label="Journey">
    for k, leg in state.lagoon.journeys[id].legs.reversed() key k {
      <li
        class.mishap={leg.happening is not :boarded(_) | :reached(_, _)}
        class.ending={leg.happening is :reached(_, _) | :gave_up(_)}
      >
        <span>{wording.leg(state.lagoon, leg.happening)}</span>
        <small>{wording.time_ago(state.lagoon.tick - leg.tick)}</small>
      </li>
    }
  </ol>
}
