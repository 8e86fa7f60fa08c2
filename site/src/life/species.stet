// The kinds of animal that carry remoras, and the shape of one as it swims.
import shading { Vec2, cos, direction, sin, vec2 }
import ./places { Food }

// `speed` is in meters a second with nobody aboard, `agility` in radians a second, and `radius` is
// the room that it likes to have. A `mouthful` is the scraps that it usually drops at each bite.
pub table Species | label: Str | food: Food | speed: F32 | agility: F32 | radius: F32
    | mouthful: Int {
  whale_shark | "whale shark"  | :plankton | 1.5 | 0.36 | 3.4 | 3000
  shark       | "reef shark"   | :sardines | 2.4 | 0.85 | 1.9 | 1700
  ray         | "manta ray"    | :plankton | 2.0 | 0.7  | 2.3 | 1800
  turtle      | "green turtle" | :seagrass | 1.5 | 0.8  | 1.6 | 1300
}

// The attachment spots, in the body's own meters: x runs toward the nose, and y to its right.
pub fn Species.spots(self) -> [Vec2] {
  match self {
    :whale_shark => whale_shark_spots
    :shark => shark_spots
    :ray => ray_spots
    :turtle => turtle_spots
  }
}

const whale_shark_spots: List<Vec2> = [
  vec2(3.0, -0.5), vec2(3.0, 0.5), vec2(2.2, 0), vec2(1.6, -0.72), vec2(1.6, 0.72),
  vec2(0.9, 0), vec2(0.3, -0.6), vec2(0.3, 0.6), vec2(-0.9, -0.42), vec2(-0.9, 0.42),
]

const shark_spots: List<Vec2> = [
  vec2(1.15, -0.22), vec2(1.15, 0.22), vec2(0.1, -0.3), vec2(0.1, 0.3), vec2(-0.9, 0),
]

const ray_spots: List<Vec2> = [
  vec2(0.45, -0.36), vec2(0.45, 0.36), vec2(0, -1.0), vec2(0, 1.0), vec2(-0.55, -0.3),
  vec2(-0.55, 0.3),
]

const turtle_spots: List<Vec2> = [
  vec2(0.45, -0.3), vec2(0.45, 0.3), vec2(-0.45, -0.36), vec2(-0.45, 0.36),
]

// `stroke` is the angle that its fins have reached in their cycle, `turn` is how fast its heading
// is changing, and `roll` is how far it leans over.
pub data Body {
  species: Species,
  at: Vec2,
  heading: F32,
  stroke: F32 = 0,
  turn: F32 = 0,
  roll: F32 = 0,
}

// How far the spine is bent to the right, x meters toward the nose. The shaders use this too, so
// that a rider stays on the same patch of skin.
pub fn Body.flex(self, x: F32) -> F32 {
  length: F32 = match @species {
    :whale_shark => 4.6
    :shark => 2.5
    else => return 0
  }

  along = x / length
  wag = sin(@stroke + along * 2.6) * (0.008 + (along - 0.5).powi(2) * 0.055)
  (wag + @turn / @species.agility * along * along * 0.16) * length
}

// The place in the lagoon of a point on the body.
pub fn Body.place_of(self, point: Vec2) -> Vec2 {
  @at + vec2(point.x, point.y * cos(@roll) + @flex(point.x)).rotate(direction(@heading))
}

pub fn Body.mouth(self) -> Vec2 { @place_of(vec2(nose_length(@species), 0)) }

table nose_length(species: Species) -> F32 {
  :whale_shark => 4.2
  :shark       => 2.3
  :ray         => 1.3
  :turtle      => 1.8
}

// The reverse of `place_of`.
pub fn Body.point_under(self, place: Vec2) -> Vec2 {
  bent = (place - @at).rotate(direction(-@heading))
  vec2(bent.x, (bent.y - @flex(bent.x)) / cos(@roll))
}

// The way that the spine points, x meters toward the nose.
pub fn Body.heading_at(self, x: F32) -> F32 {
  @heading + (@flex(x + 0.3) - @flex(x - 0.3)).atan2(0.6)
}
