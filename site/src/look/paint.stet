// An animal is painted in layers, from its fins up, in its own meters: x runs toward the nose, and
// y to its right. The colors that build up are premultiplied by their coverage.
import shading { Rgb, Rgba, Vec2, direction, mix, saturate, smoothstep, sqrt, transparent }
import ./water { Water, downsun }

// `outline` is the distance from all that has been painted, and `shade` is the way that shadows
// fall, as the animal sees it.
pub type Painter {
  pub readonly painted: Rgba,
  pub readonly outline: F32 = 9,
  water: Water,
  shade: Vec2,
}

pub fn Painter.new(water: Water, heading: F32) -> Painter {
  Painter { painted: transparent, water, shade: downsun.rotate(direction(-heading)) }
}

// Paints a shape over what's there. It's darker at its edge, and darkens what's just outside it, so
// that the parts stand out from one another.
pub fn Painter.add(edit self, distance: F32, color: Rgb) {
  @outline = min(@outline, distance)
  contact = mix(0.6, 1, smoothstep(0, 0.14, distance))
  under = (@painted.rgb() * contact).with_alpha(@painted.a)
  edge = mix(1, 0.62, smoothstep(-0.03 - @water.pixel, 0, distance))
  @painted = under.mix((color * edge).opaque(), @water.coverage(distance))
}

// How brightly a rounded part is lit. `outward` is 0 at its top, and has a length of 1 at its rim.
pub fn Painter.dome(self, outward: Vec2) -> F32 {
  0.5 + sqrt(saturate(1 - outward.length_squared())) * 0.5 - outward.dot(@shade) * 0.3
}
