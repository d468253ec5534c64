fn as_half(x: F32) -> F32 { F32.from_half_bits(x.half_bits()) }

// A dune's age as the shaders see it at another time. The relief holds 16-bit floats.
fn charted_age(age: F32, seasons_later: F32) -> F32 {
  Rgba { r, g, b, a } = Dune { crest: 1, age }.texel()
  Dune.of(rgba(as_half(r), as_half(g), as_half(b), as_half(a)), seasons_later).age
}

test "after two hours, the walker's own ridge is still dry when she looks back" {
  // It rose halfway through season 5, and she sees the end of that season from season 2,400.
  expect charted_age(2400 - 5.5, 6 - 2400) > 0.4
}

// That's four days of play.
type Season = Int where 0 <= it <= 120_000

test "a ridge's age is true to a 16th of a season, seen from any other" (
  rose: Season,
  share: u8,
  charted: Season,
  seen: Season,
) {
  date = F64(rose) + F64(share) / 256.0
  age = charted_age(F32(charted) - F32(date), F32(seen - charted))
  expect (F64(age) - (F64(seen) - date)).abs() < 1.0 / 16.0
}
