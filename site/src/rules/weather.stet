// The calendar, and what each season does to the swell. Seasons are counted from the first spring.
import random

pub table Quarter | vigor: F64 {
  spring          | 1.0
  summer          | 0.85
  autumn          | 1.0
  winter          | 1.2
}

pub fn quarter(season: Int) -> Quarter { Quarter.all[season.floor_mod(4)] }

pub fn date(season: Int) -> Text { "{quarter(season).name} of year {season / 4 + 1}" }

// Every third year ends in gales.
pub fn has_gales(season: Int) -> Bool { season % 12 >= 10 }

// Where a season's waves come from. They wander a little around the swell's own bearing, and gales
// swing them toward the north. That drives sand around the tip of a spit, and makes a hook.
pub fn bearing(swell: F64, season: Int) -> F64 {
  var rng = random.new(season)
  wander = (rng.float() - 0.5) * 14.0
  swing = if has_gales(season) { swell.to_radians().sin() * -60.0 } else { 0.0 }
  swell + wander + swing
}

expect date(0) == "spring of year 1" and date(7) == "winter of year 2"
expect 263.0 <= bearing(270.0, 9) <= 277.0
expect 323.0 <= bearing(270.0, 10) <= 337.0 and 23.0 <= bearing(90.0, 23) <= 37.0
