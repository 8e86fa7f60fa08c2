// Finds each label a place where it covers nothing that matters. Lengths are in tenths of a pixel,
// as in area.stet.
import ./area { Area, Shift, is_free, is_inside, overlap, room_left, squared_distance, tenths }

// A label that's stuck behind another only hops past it if that gets it this much nearer home, so
// it doesn't flit between two places that are about as good.
const worth_a_hop = tenths(40)

pub const at_home = Shift { x: 0, y: 0 }

// `home` is where a label would be if it were alone, and `shift` is how far from home it last was.
pub data Label { home: Area, shift: Shift, bounds: Bounds = :anywhere }

// Most labels can go anywhere, even under a panel or out of the window. One that has to be seen is
// given a place in one of the rooms, and stays in the window on its way there.
pub type Bounds = anywhere | in_sight(window: Area, rooms: List<Area>)

// `given` is where a label belongs, and `drawn` is how far it has got. Both are shifts from `home`.
pub data Placing { home: Area, given: Shift, drawn: Shift }

// Gives each label its new shift. An earlier label pushes a later one aside, and a label that has
// been pushed drifts back toward home by as much as `glide`.
pub fn arrange(labels: [Label], keep_clear: [Area], glide: Size) -> List<Shift> {
  claim result.size == labels.size
  claim every k, shift in result {
    (every area in keep_clear { not overlap(labels[k].home.shifted(shift), area) })
      and every j in 0..k {
        not overlap(labels[k].home.shifted(shift), labels[j].home.shifted(result[j]))
      }
  }

  // A label is in one of its rooms, unless every place there covers something that comes first.
  claim every k, label in labels {
    if label.bounds is :in_sight(_, rooms) and label.home.width > 0 and label.home.height > 0 {
      is_free(label.home.shifted(result[k]), rooms, []) or every place: Area {
        if place.width == label.home.width and place.height == label.home.height {
          not is_free(place, rooms, keep_clear)
            or any j in 0..k { overlap(place, labels[j].home.shifted(result[j])) }
        }
      }
    }
  }

  var shifts = List<Shift>(), taken = List<Area>()
  taken.extend(keep_clear)
  for k, label in labels {
    var shift = label.nearest_place(label.shift.toward(at_home, glide), taken)
    if shift.distance_to(at_home) > worth_a_hop {
      var avoided = label.hop_avoids(labels[k + 1..])
      avoided.extend(taken)
      hop = label.nearest_place(at_home, avoided)
      if hop.distance_to(at_home) + worth_a_hop < shift.distance_to(at_home) { shift = hop }
    }

    shifts.push(shift)
    taken.push(label.home.shifted(shift))
  }

  shifts
}

// A label is drawn sliding to its place, by `most` in a frame, so that a hop doesn't flicker. It
// may cross another on the way, but it skips what has to be kept clear or is out of its bounds.
pub fn slide(label: Label, last: Placing, to: Shift, most: Size, keep_clear: [Area]) -> Shift {
  claim result == to or every area in keep_clear { not overlap(label.home.shifted(result), area) }
  claim result == to
    or if label.bounds is :in_sight(window, _) { is_inside(label.home.shifted(result), window) }

  next = last.drawn.toward(to, most + label.head_start(last.home))
  if label.may_pass(next) and is_clear(label.home.shifted(next), keep_clear) { next } else { to }
}

// ## What its bounds mean for a label

// The shift nearest to `wanted` that clears everything, and is in the label's bounds if any is.
fn Label.nearest_place(self, wanted: Shift, taken: [Area]) -> Shift {
  match @bounds {
    :anywhere => nearest_clear(@home, wanted, taken)
    :in_sight(_, rooms) =>
      nearest_in(rooms, @home, wanted, taken) else nearest_clear(@home, wanted, taken)
  }
}

// A hop keeps clear of the later labels, or they'd have to hop in their turn. But a label that has
// to be seen may have nowhere else to go, so it pushes them aside.
fn Label.hop_avoids(self, later: [Label]) -> List<Area> {
  match @bounds {
    :anywhere => later.map(other => other.home.shifted(other.shift))
    :in_sight(_, _) => []
  }
}

// However fast a label that has to be seen is carried under a panel, it can slide out as fast.
fn Label.head_start(self, last_home: Area) -> Size {
  match @bounds {
    :anywhere => 0
    :in_sight(_, _) => (@home.left - last_home.left).abs() + (@home.top - last_home.top).abs()
  }
}

fn Label.may_pass(self, shift: Shift) -> Bool {
  match @bounds {
    :anywhere => true
    :in_sight(window, _) => shift_into(window, @home, shift) == shift
  }
}

// ## Finding the nearest place

// The shift nearest to `wanted` that clears everything and is in one of the rooms.
fn nearest_in(rooms: [Area], home: Area, wanted: Shift, taken: [Area]) -> Shift? {
  room_left(rooms, taken)
    .filter_map(room => shift_into(room, home, wanted))
    .min_by(shift => squared_distance(shift, wanted))
}

// The shift nearest to `wanted` that puts a label in a room, if it fits there.
fn shift_into(room: Area, home: Area, wanted: Shift) -> Shift? {
  if home.width > room.width or home.height > room.height { return none }
  (left, top) = (room.left - home.left, room.top - home.top)
  Shift {
    x: wanted.x.clamp(left, left + room.width - home.width),
    y: wanted.y.clamp(top, top + room.height - home.height),
  }
}

// The shift nearest to `wanted` that clears everything. In each direction, that's either as wanted
// or just touches something.
fn nearest_clear(home: Area, wanted: Shift, taken: [Area]) -> Shift {
  claim every area in taken { not overlap(home.shifted(result), area) }

  if is_clear(home.shifted(wanted), taken) { return wanted }

  var xs: List<Int> = [wanted.x], ys: List<Int> = [wanted.y]
  var best = wanted
  for k, other in taken {
    invariant every area in taken[..k] { area.top + area.height <= home.top + best.y }

    below = other.top + other.height - home.top
    xs.extend([other.left - home.width - home.left, other.left + other.width - home.left])
    ys.extend([other.top - home.height - home.top, below])

    // There's always room below them all.
    best.y = max(best.y, below)
  }

  for x in xs {
    for y in ys {
      shift = Shift { x, y }
      if squared_distance(shift, wanted) < squared_distance(best, wanted)
          and is_clear(home.shifted(shift), taken) {
        best = shift
      }
    }
  }

  best
}

fn is_clear(area: Area, taken: [Area]) -> Bool { taken.all(other => area.is_clear_of(other)) }
