// New coast, the view that it starts with, and its Undo.
import test_tabs { BrowserTab, wait }
import ../rules/coasts { Coast }
import ../rules/diary { Diary }
import ./helpers/opening { open_page, reload }
import ./helpers/pixels { Color, color, colors }
import ./helpers/readings {
  changes, count_in_sight, ends_in, figures, first_ridges, kept_diary, notices, shows_date,
  swell_bearing, view_box,
}
import ./helpers/steps {
  has_her_barges, nudge_swell, press_in_notice, spring, start_coast, tip_her_barges, undo, use_keys,
  wall_off_bay,
}

with test_tabs

// ## Starting

test "a new coast starts bare, in its first spring" {
  set_time_limit(32m)
  tab = open_page(:first_visit, :time_passes_drawn)
  tab.click("Pause")
  start_coast(tab, "The Skerries")
  wait(600ms)
  expect shows_date(tab, "spring of year 1") and figures(tab) == [0, 0, 0, 0]
  expect colors(tab, 46, 53, 46.0).all(Color.is_sea) and color(tab, 180.0, 42.0).is_green()
}

test "a new coast ends the head start" {
  set_time_limit(8m)
  tab = open_page(:loading, :time_stands_still)
  start_coast(tab, "Long Strand")
  wait(1s)
  expect figures(tab) == [0, 0, 0, 0]
}

test "on an upright phone, most of a new coast's ridges are in sight after two years" {
  set_time_limit(8m)
  tab = open_page(:loading, :time_stands_still, width: 390, height: 780)
  for coast in Coast.all {
    start_coast(tab, coast.title)
    ridges = first_ridges(coast, 8)
    expect count_in_sight(tab, ridges) * 4 > ridges.size * 3
  }
}

test "a new coast is shown whole, and Undo goes back to the headland that was in sight" {
  set_time_limit(8m)
  tab = open_page(:loading, :time_stands_still)
  use_keys(tab, "Walk", "shift+right*10 shift+down*2 +*12")
  expect view_box(tab) == [144.0, 61.0, 48.0, 30.0]
  start_coast(tab, "The Skerries")
  expect view_box(tab) == [0.0, 0.0, 192.0, 120.0]
  tab.click("Undo")
  expect view_box(tab) == [144.0, 61.0, 48.0, 30.0]
}

test "from any view, in a window of any shape, a new coast starts zoomed out on its first ridges" {
  set_time_limit(16m)
  tab = open_page(:loading, :time_stands_still)
  for coast in Coast.all {
    ridges = first_ridges(coast, 4)
    for (width, height) in [(320, 2400), (390, 780), (700, 700), (844, 390), (2400, 320)] {
      tab.resize(width, height)
      use_keys(tab, "Walk", "+*5 shift+up*9 shift+left*3 tab")
      start_coast(tab, coast.title)
      expect view_box(tab) is [_, _, across, down] and (across > 191.99 or down > 119.99)
      expect count_in_sight(tab, ridges) * 3 > ridges.size

      // The window may have been turned before the earlier view comes back.
      tab.resize(960, 600)
      tab.click("Undo")
      expect view_box(tab) is [_, _, across, down]
        and across < 150.0
        and (across / down - 1.6).abs() < 0.001
    }
  }
}

// ## Undo

test "a new coast can be undone" {
  set_time_limit(8m)
  tab = open_page(:first_visit, :time_stands_still)
  before = figures(tab)
  start_coast(tab, "Long Strand")
  expect figures(tab) == [0, 0, 0, 0] and before[0] > 0
  tab.click("Undo")
  expect figures(tab) == before
}

test "each coast that's replaced can be had back as it was, even after another" {
  set_time_limit(8m)
  for coast in Coast.all {
    tab = open_page(:loading, :time_stands_still)
    wall_off_bay(tab)
    use_keys(tab, "Swell", "enter shift+up enter")
    expect tab.is_visible("1 lagoon") and tab.is_visible("Swell from S")

    start_coast(tab, coast.title)
    start_coast(tab, Coast.all[(Int(coast) + 1) % Coast.all.size].title)
    expect not tab.is_visible("1 lagoon") and not tab.is_visible("Swell from S")

    undo(tab, 0)
    expect tab.is_visible("1 lagoon") and tab.is_visible("Swell from S")
    tab.close()
  }
}

test "a new coast has a fresh history, and Undo brings back the earlier one for good" {
  set_time_limit(8m)
  tab = open_page(:loading, :time_stands_still, width: 390, height: 780)
  start_coast(tab, "Long Strand")
  corner = view_box(tab)
  nudge_swell(tab)
  start_coast(tab, "The Skerries")
  expect ends_in(tab, 0) and tab.is_disabled("Take back") and changes(tab) == 0

  undo(tab, 1)
  reload(tab, :time_stands_still)
  expect swell_bearing(tab) == "320" and tab.is_enabled("Take back") and view_box(tab) == corner
}

// The new coasts that still have a notice, from the oldest.
fn undoable(tab: BrowserTab) -> List<Text> {
  notices(tab)
    .filter_map(text => {
      (title, rest) = text.cut_text(" has replaced your coast.")
      if rest is none { none } else { Text(title) }
    })
    .reversed()
}

test "after two new coasts, she gets her barges back by the first Undo, or by both in turn" {
  set_time_limit(8m)
  tab = open_page(:kept_bay(spring(7)), :time_stands_still)
  tip_her_barges(tab)
  for title in ["Long Strand", "The Skerries"] { start_coast(tab, title) }
  if each(false, true) {
    undo(tab, 1)
    expect kept_diary(tab).coast == :strand and undoable(tab) == ["Long Strand"]
  }

  undo(tab, 0)
  expect has_her_barges(tab) and undoable(tab) == [] and not tab.is_visible("Undo")
  reload(tab, :time_stands_still)
  expect has_her_barges(tab)
}

test "of three new coasts, the middle one's Undo gives the first, and leaves only its notice" {
  set_time_limit(8m)
  tab = open_page(:kept_bay(0), :time_stands_still)
  for title in ["Long Strand", "The Skerries", "Hook Bay"] { start_coast(tab, title) }
  undo(tab, 1)
  expect swell_bearing(tab) == "315" and undoable(tab) == ["Long Strand"]
}

type Notice = u8 where it <= 3
type CoastMove = start(Coast) | turn | undo(Notice) | dismiss(Notice)
type CoastMoves = List<CoastMove> where it.size <= 10

// What a notice says, and the history that its new coast replaced.
data Offer { title: Text, earlier: Diary }

test "in any order, each Undo gives what its notice replaced, and only earlier notices stay" (
  moves: CoastMoves,
) {
  set_time_limit(8m)
  tab = open_page(:kept_bay(0), :time_stands_still)
  var offers = List<Offer>()
  for move in Coast.all.map(coast => CoastMove.start(coast)) + moves {
    match move {
      :start(coast) => {
        offers.push(Offer { title: coast.title, earlier: kept_diary(tab) })
        start_coast(tab, coast.title)
      }
      :turn => nudge_swell(tab)
      :undo(notice) => if notice < offers.size {
        undo(tab, notice)
        expect kept_diary(tab) == offers[notice].earlier
        expect changes(tab) == offers[notice].earlier.changes.size
        offers.truncate(notice)
      }
      :dismiss(notice) => if notice < offers.size {
        press_in_notice(tab, notice, "×")
        offers.remove(notice)
      }
    }

    expect undoable(tab) == offers.map(offer => offer.title)
  }
}
