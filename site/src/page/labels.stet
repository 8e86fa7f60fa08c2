// Draws the labels that float over the water, and measures them. label_words.stet has what they
// say, and label_places.stet has where they go.
import page
import ./area { Area }
import ./label_places
import ./label_words { Subject }
import ./state

pub view Labels() {
  task measure {
    restart on label_words.shown

    await next_draw()
    label_places.set_sizes(boxes())
  }

  <div class="labels">
    for words in label_words.shown {
      (x, y) = label_places.top_of(words.subject)
      <p
        style.left="{x}px"
        style.top="{y}px"
        class.itchy={words.subject is :host(id) and state.lagoon.hosts[id].is_fed_up()}
        class.interchange={words.subject is :lure(_)}
        class.remora={words.subject is :remora(_)}
      >
        if words.name != "" { <b>{words.name}</b> }
        {words.news}
        if words.details != "" { <small>{words.details}</small> }
      </p>
    }
  </div>
}

fn boxes() -> Map<Subject, Area> {
  var found = Map<Subject, Area>()
  for k, words in label_words.shown {
    box = page.rect(".labels p:nth-child({k + 1})") else continue
    found[words.subject] = Area.of_rect(box)
  }

  found
}
