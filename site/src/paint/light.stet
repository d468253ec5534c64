// One low sun lights the whole map, from the northwest.
import shading { Rgb, Vec2, noise, rgb, smoothstep, vec2 }

pub const sunward = vec2(-0.8, -0.6)

// The light on ground that rises by `slope` toward the east and the south. Shade is blue, since
// it's lit by the sky.
pub fn on_slope(slope: Vec2) -> Rgb {
  rgb(0.46, 0.53, 0.7).mix(rgb(1.3, 1.24, 1.1), smoothstep(0.9, -0.65, slope.dot(sunward)))
}

// Noise from 0.0 to 1.0 with detail at three sizes. Each is turned, to hide the noise's own grid.
pub fn mottle(point: Vec2) -> F32 {
  noise(point.rotate(vec2(0.8, 0.6))) * 0.55
    + noise(point.rotate(vec2(0.6, 2.0))) * 0.3
    + noise(point.rotate(vec2(4.1, -1.6))) * 0.15
}

// The shadows of passing clouds, which cover more of the sky as `gloom` goes to 1.0.
pub fn under_clouds(point: Vec2, time: F32, gloom: F32) -> Rgb {
  cover = smoothstep(0.52, 0.75, mottle(point * 0.022 - vec2(0.014, 0.005) * time) + gloom * 0.25)
  rgb(1, 1, 1).mix(rgb(0.7, 0.74, 0.82), cover)
}
