// Geometry that several shaders share.
import shading { Vec2, saturate }

// The way from the nearest place on a line to the point.
pub fn offset_from_line(point: Vec2, from: Vec2, to: Vec2) -> Vec2 {
  line = to - from
  point - from - line * saturate((point - from).dot(line) / max(line.length_squared(), 1e-6))
}
