// Makes her changes to the coast, and tells her if one is refused or drops the later years. A
// change begins with its first deed, and takes in every deed until `play.end_change`.
import widgets/toasts
import ./keeper
import ./play
import ./rules/diary { Deed }
import ./rules/grid { Point }
import ./rules/weather
import ./rules/world { BargeRefusal, RiverRefusal, most_rivers }

// A coast that's only passing by, on the way to the chosen moment, can't be changed.
pub fn make(deed: Deed) {
  if not play.history.is_at_goal() { return }

  is_in_past = play.history.goal() != play.history.diary.latest()
  is_first = not play.history.is_changing
  play.record(deed) catch refusal {
    toasts.show(match refusal {
      RiverRefusal(:all_at_sea) => "A river has to start on land."
      RiverRefusal(:too_many) => "This coast has room for only {most_rivers} rivers."
      BargeRefusal(:off_map) => "A barge can't tip its sand off the map."
      BargeRefusal(:on_land) => "A barge can't tip its sand on land."
      BargeRefusal(:too_deep) => "It's too deep for a bank beyond the shelf's edge."
      BargeRefusal(:in_lagoon) => "A barge can't get into water that's closed off from the sea."
    })

    return
  }

  if is_first { keeper.keep_even_over_anothers() }
  if is_in_past {
    date = weather.date(play.world.season())
    toasts.show("Everything after this moment in the {date} is dropped. Take back restores it.")
  }
}

// A barge is a change of its own, even while another finger is turning the compass.
pub fn tip_bank(point: Point) {
  play.end_change()
  make(:barge(point))
  play.end_change()
}
