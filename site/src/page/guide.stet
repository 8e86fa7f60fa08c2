// The title, with a hint at what to try next, and the help.
import widgets/dialog
import widgets/shortcuts
import ./controls
import ./state
import ./wording

pub view Masthead() {
  <header class="glass masthead">
    <h1>"Changing Turtles"</h1>
    <p class="tally">{wording.tally(state.lagoon)}</p>
    if state.traced is some(id) and not state.has_sent {
      <p class="hint">"Drag from {state.lagoon.remoras[id].name} to a host to send it there."</p>
    } else if state.lagoon.lures_dropped == 0 {
      <p class="hint">"Tap the water to lure the big animals together."</p>
    } else if not state.has_traced {
      <p class="hint">"Now tap a remora to trace its journey."</p>
    }
  </header>
}

pub view Help() {
  <dialog.Dialog aria-label="About the lagoon" class="help" on.close={state.show_help(false)}>
    <h2 tabindex="-1" autofocus>"About the lagoon"</h2>
    <div class="about">
      <p>
        "Remoras cling to bigger animals and live on their scraps. A "<b class="fed">"gold"</b>
        " one has eaten well, and a "<b>"silver"</b>
        " one is hungry. Each weighs its recent meals against the crowd on its host, and leaps for a better one only if it reckons that it has the energy to catch it."
      </p>
      <p>
        "Riders slow a host down. One that has carried too many for too long heads for a ledge, and scrapes them all off."
      </p>
      <ul>
        <li>
          <b>"Tap the water"</b>
          " to drop a lure. Drag it to lead the animals, or tap it to lift it out. You can have three. Shift with an arrow key tows the newest, and X lifts it out."
        </li>
        <li>
          <b>"Tap a remora"</b>
          " to trace it. Its "
          <b class="thread">"thread"</b>
          " is pink for a ride, bright for a sprint, and dotted for a swim."
        </li>
        <li>
          "The faint ring round it shows how far it can sprint. A spot "
          <b class="go">"glows green"</b>
          " when it could leap for it now, and in a sprint a cross marks where it expects to land."
        </li>
        <li>
          <b>"Drag from the traced remora to a host"</b>
          " to send it there, or pin the host's label and press G or the card's button. It stays aboard until it can catch that host, so use lures to bring the two together. It gives up after a minute, and its card tells what it's waiting for."
        </li>
        <li>
          "On the way it "
          <b class="fed">"eats first"</b>
          " whenever it's riding with less than its full sprint. It takes about a meter's worth from each bite, unless an even share is more, and the other riders split the rest."
        </li>
        <li>
          <b>"Hold a finger on a host"</b>
          " to pin a label with its kind, errand and riders. H pins it to each host in turn, and Escape or a tap unpins it."
        </li>
        <li><b>"Drag, scroll or pinch"</b>" to look around. The arrow keys, + and − work too."</li>
      </ul>
    </div>
    <shortcuts.Sheet class="keys" commands={controls.commands}/>
    <footer><button class="primary" on.click={state.show_help(false)}>"Dive in"</button></footer>
  </dialog.Dialog>
}
