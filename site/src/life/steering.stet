// The geometry of getting somewhere.
import math { pi, tau }
import shading { Vec2, direction, modulo }

pub fn angle_of(toward: Vec2) -> F32 { toward.y.atan2(toward.x) }

// The shorter way round from one heading to another, from -pi to pi.
pub fn turn_between(from: F32, to: F32) -> F32 { modulo(to - from + pi, tau) - pi }

// A point to keep steering for in order to join a circle and go round it. `sense` is 1 for
// clockwise, and -1 for the other way.
pub fn point_on_orbit(at: Vec2, center: Vec2, radius: F32, sense: F32) -> Vec2 {
  center + direction(angle_of(at - center) + sense * 0.8) * (radius * 1.25)
}

expect turn_between(3, -3).is_near(0.283, 0.001)
expect turn_between(-3, 3).is_near(-0.283, 0.001)
