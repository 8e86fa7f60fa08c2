// The light over the lagoon, through a long day and a short night.
import math { tau }
import shading { Rgb, cos, rgb, smoothstep, white }

const day_seconds: F32 = 300

const sunset: Rgb = rgb(1.35, 0.74, 0.88)
const moonlight: Rgb = rgb(0.045, 0.11, 0.27)

// `twilight` and `night` run from 0 to 1.
pub data Sky { light: Rgb, twilight: F32, night: F32 }

// The page opens in the late morning.
pub fn Sky.at(time: F32) -> Sky {
  sun_height = cos((time / day_seconds - 0.16) * tau) + 0.5
  night = smoothstep(0.1, -0.22, sun_height)
  low_sun = smoothstep(0.7, 0.12, sun_height)
  light = white.mix(sunset, low_sun).mix(moonlight, night)
  Sky { light, twilight: low_sun * (1 - night), night }
}

expect Sky.at(20) == Sky { light: white, twilight: 0, night: 0 }
expect Sky.at(200).night == 1
expect Sky.at(200 + day_seconds / 2).night == 0

// A day lasts five minutes, so a sunset looks the same 300 seconds later.
expect 0.2 < Sky.at(150).night < 0.8 and Sky.at(450).night.is_near(Sky.at(150).night, 0.001)
