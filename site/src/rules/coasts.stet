// The coasts that a world can start from.
import vectors { vec2 }
import ./grid { Point }
import ./ground { Stroke }

// `swell` is the bearing that the waves first come from, and most of the first years' ridges form
// around `first_ridges`.
pub table Coast | title: Str     | swell: F64 | first_ridges: Point {
  bay           | "Hook Bay"     | 281.0      | vec2(48.0, 52.0)
  skerries      | "The Skerries" | 70.0       | vec2(150.0, 54.0)
  strand        | "Long Strand"  | 315.0      | vec2(180.0, 95.0)
}

pub fn Coast.rocks(self) -> List<Stroke> {
  match self {
    :bay => [
      rock(-20, 128, 100, 126, radius: 22),
      rock(100, 128, 210, 122, radius: 22),
      rock(-14, 50, -2, 112, radius: 24),
      rock(8, 54, 18, 50, radius: 9),
      rock(88, 107, 111, 100, radius: 6),
      rock(10, 106, 40, 112, radius: 14),
      rock(-10, 35, 38, 47, radius: 10),
      rock(110, 112, 116, 90, radius: 6),
      rock(196, 108, 177, 76, radius: 9),
      rock(44, 84, 48, 85, radius: 3),
      rock(166, 58, 168, 59, radius: 3),
    ]
    :skerries => [
      rock(-20, 122, 210, 128, radius: 21),
      rock(204, 116, 200, 56, radius: 18),
      rock(204, 34, 162, 47, radius: 9),
      rock(126, 62, 120, 59, radius: 5),
      rock(84, 72, 78, 67, radius: 6),
      rock(48, 78, 43, 74, radius: 4),
      rock(104, 92, 106, 93, radius: 3),
      rock(2, 110, 12, 84, radius: 8),
    ]
    :strand => [rock(-20, 104, 210, 140, radius: 34), rock(196, 110, 186, 62, radius: 7)]
  }
}

// The river is drawn through these points, and finds the rest of its way by itself.
pub fn Coast.river(self) -> List<Point> {
  match self {
    :bay => meander(vec2(-2.0, 62.0), vec2(26.0, 36.0))
    :skerries => meander(vec2(196.0, 64.0), vec2(174.0, 37.0))
    :strand => meander(vec2(12.0, 122.0), vec2(34.0, 80.0))
  }
}

fn rock(from_x: F64, from_y: F64, to_x: F64, to_y: F64, radius: F64 = 1.0) -> Stroke {
  roughness = min(radius * 0.5, 4.0)
  Stroke { from: vec2(from_x, from_y), to: vec2(to_x, to_y), radius, roughness }
}

fn meander(from: Point, to: Point) -> List<Point> {
  aside = (to - from).normalize_or_zero().perpendicular()
  List.filled_by(41, k => {
    swing = (F64(k) * 0.5).sin() * 1.1 + (F64(k) * 0.19).sin() * 1.6
    from.mix(to, F64(k) / 40.0) + aside * swing
  })
}
