// What the page knows, and all the ways in which that changes.
import shading { Vec2, vec2 }
import extra/gestures { Motion }
import ../life/clock
import ../life/lagoon { Lagoon }
import ./area { Area }
import ./camera { Camera }
import ./follow { Follower, zoom_in }
import ./panels

// A slow or hidden tab doesn't try to catch up by more than this many seconds at once.
pub const longest_frame = 0.1

// `rate` is the lagoon's seconds in each of the viewer's.
pub table Pace | rate: F64 {
  paused       | 0
  normal       | 1
  fast         | 3
}

pub var pace = Pace.normal
pub var shows_names = false
pub var shows_help = false
pub var lagoon = Lagoon.opening()
pub var camera = Camera { window: vec2(1280, 800) }

// The parts of the window that the panels leave clear.
pub var rooms = panels.rooms_between([], @camera.window)

// The remora whose thread is shown, and whether the camera follows it.
pub var traced: Size? = none
var follower: Follower? = none
pub live is_riding_along = @follower is not none
pub var has_traced = false
pub var has_sent = false

// The host whose detailed label stays up.
pub var pinned: Size? = none

// The part of a tick that has passed but hasn't been run. It starts at a half, so that frames
// which come a little early or late still get one tick each.
var owed_ticks = 0.5

pub fn advance(seconds: F64) {
  @owed_ticks += min(seconds, longest_frame) * @pace.rate * F64(clock.ticks_per_second)
  while @owed_ticks >= 1 {
    @lagoon.step()
    @owed_ticks -= 1
  }
}

// Fits the view to the window and its panels, as they are in the frame that's about to be drawn.
pub fn frame_view(window: Vec2, take rooms: List<Area>, seconds: F64) {
  @rooms = rooms
  if window != @camera.window {
    @camera.resize(window, is_following: @is_riding_along)
    follow_afresh()
  }

  if edit @follower is some(follower) and @traced is some(id) {
    follower.follow(edit @camera, @lagoon.remoras[id].at, @rooms, F32(seconds))
  }
}

fn follow_afresh() {
  if @is_riding_along { @follower = Follower {} }
}

pub fn move_camera(motion: Motion) {
  // A drag or a zoom out would fight with a camera that's following.
  if motion.pointer_count > 0 or motion.scale <= 1 { @follower = none }
  if @is_riding_along and @traced is some(id) {
    zoom_in(edit @camera, @lagoon.remoras[id].at, @rooms, F32(motion.scale))
  } else {
    @camera.pan(vec2(F32(motion.dx), F32(motion.dy)))
    @camera.zoom_about(vec2(F32(motion.x), F32(motion.y)), F32(motion.scale))
  }
}

pub fn drop_lure(at: Vec2) { @lagoon.drop_lure(at) }

pub fn tow_lure(id: Int, to: Vec2) { @lagoon.tow_lure(id, to) }

pub fn lift_lure(id: Int) { @lagoon.lift_lure(id) }

pub fn tow_newest_lure(meters: Vec2) {
  if @lagoon.lures.last() is some(lure) { tow_lure(lure.id, lure.at + meters) }
}

pub fn lift_newest_lure() {
  if @lagoon.lures.last() is some(lure) { lift_lure(lure.id) }
}

pub fn trace(id: Size?) {
  // Tracing changes nothing in the lagoon, except that it ends the last remora's trip.
  claim if old @lagoon.trip is none or id == old @traced { identical(@lagoon, old @lagoon) }
  claim if id != old @traced { @lagoon.trip is none }

  if id != @traced {
    @lagoon.cancel_trip()
    follow_afresh()
  }

  @traced = id
  if id is none { @follower = none } else { @has_traced = true }
}

// Starts with the remora that has had the most rides, and then goes through them all in turn.
pub fn trace_next() {
  journeys = @lagoon.journeys
  most_rides = journeys.map(journey => journey.rides).max() else return
  trace(match @traced {
    some(id) => (id + 1) % journeys.size
    none => journeys.find_where(journey => journey.rides == most_rides)
  })
}

// Only the traced remora is ever on a trip.
pub fn send_to(host: Size) {
  id = @traced else return
  @lagoon.send(id, host)
  if @lagoon.trip is not none { @has_sent = true }
}

pub fn send_to_pinned() {
  if @pinned is some(host) { send_to(host) }
}

pub fn cancel_trip() { @lagoon.cancel_trip() }

pub fn pin(host: Size?) {
  // Looking at a host changes nothing in the lagoon.
  claim identical(@lagoon, old @lagoon)

  @pinned = host
}

// Goes through the hosts in turn, and after the last comes none.
pub fn pin_next() {
  claim identical(@lagoon, old @lagoon)

  next = if @pinned is some(id) { id + 1 } else { 0 }
  pin(if next < @lagoon.hosts.size { next } else { none })
}

pub fn toggle_riding_along() {
  @follower = if @is_riding_along { none } else { Follower {} }
}

pub fn toggle_pace(pace: Pace) {
  @pace = if @pace == pace { :normal } else { pace }
}

pub fn toggle_names() { @shows_names = not @shows_names }

pub fn show_help(is_shown: Bool) { @shows_help = is_shown }
