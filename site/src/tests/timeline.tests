// The timeline's stops, and replays from them.
import test_tabs { BrowserTab, becomes_true, css }
import ./helpers/opening { open_page }
import ./helpers/pixels { Color, color, colors, wait_for_frame }
import ./helpers/readings { changes, ends_in, figures, is_paused, news, shows_date, view_box }
import ./helpers/steps { choose_stop, click_at, drag, hurry_to, point_at, spring, use_keys }

with test_tabs

test "the timeline goes back to bare rock, and a replay goes on past the latest moment" {
  set_time_limit(32m)
  tab = open_page(:first_visit, :time_passes_drawn)
  expect tab.count(css(".gale")) == 4 and changes(tab) == 0
  expect tab.is_disabled("Take back") and tab.is_disabled("Compare")
  for season in [10, 11, 22, 23] { expect tab.count(css(`.gale[x="` + "{season}" + `"]`)) == 1 }

  tab.press_in("Timeline", "home")
  wait_for_frame()
  expect is_paused(tab) and shows_date(tab, "spring of year 1") and figures(tab) == [0, 0, 0, 0]
  expect colors(tab, 48, 53, 46.0).all(pixel => not pixel.is_land() and not pixel.is_pine())

  // Surf breaks on that year's beach, and the later ridges and pines are gone.
  for _ in 0..12 { tab.press("right") }
  wait_for_frame()
  expect shows_date(tab, "spring of year 4") and figures(tab) == [504_000, 427_848, 65_633, 10_519]
  expect [44.0, 47.0, 50.0].any(y => colors(tab, 52, 63, y).any(Color.is_white))
  expect color(tab, 60.0, 70.0).is_sand() and color(tab, 79.0, 82.0).is_still_water()
  expect not colors(tab, 46, 53, 46.0).any(Color.is_pine)

  hurry_to(tab, spring(9))
  expect ends_in(tab, spring(9)) and tab.value("Timeline") == "{spring(9) + 1}"
  tab.set_gpu_drawing(true)
  choose_stop(tab, spring(7))
  wait_for_frame()
  expect figures(tab) == [1_011_600, 909_032, 76_922, 25_646]
  expect colors(tab, 46, 53, 46.0).any(Color.is_pine) and color(tab, 92.0, 78.5).is_sea()

  // The walker only finds the ridges of the coast that's shown.
  tab.set_gpu_drawing(false)
  tab.click("Walk")
  point_at(tab, 92.0, 78.5)
  expect tab.is_visible("Point at a ridge, to see the coast that it once was.")
  tab.press_in("Timeline", "end")
  expect tab.is_visible("This ridge was the beach in the spring of year 8.")
}

test "a click on the timeline chooses a stop, and keeps the zoom and the tool" {
  set_time_limit(8m)
  tab = open_page(:first_visit, :time_stands_still)
  use_keys(tab, "Jetty", "+*12")
  zoomed = view_box(tab)
  click_at(tab, "Timeline", 8.0 + (tab.bounding_box("Timeline").width - 16.0) * 12.0 / 25.0, 16.0)
  expect shows_date(tab, "spring of year 4") and is_paused(tab)
  expect view_box(tab) == zoomed and tab.attribute("Jetty", "aria-pressed") == "true"

  tab.press("left")
  expect news(tab) == ["Gales swing the waves toward the north"]

  // The latest moment is the first instant of its season, and each has a stop.
  tab.press("end")
  for _ in 0..2 { tab.press("left") }
  expect shows_date(tab, "winter of year 6")
}

test "a screen reader is told which stop the timeline is at" {
  set_time_limit(32m)
  tab = open_page(:new_coast("The Skerries"), :time_passes_undrawn)
  hurry_to(tab, spring(4) + 1)
  expect tab.attribute("Timeline", "aria-valuetext") == "latest moment"

  choose_stop(tab, spring(4))
  expect tab.attribute("Timeline", "aria-valuetext") == "spring of year 4"
  expect figures(tab) == [511_200, 431_303, 70_028, 9_869]
}

fn figures_at_stops(tab: BrowserTab, seasons: Int) -> List<List<Int>> {
  tab.press_in("Timeline", "home")
  List.filled_by(seasons, _ => {
    tab.press("right")
    figures(tab)
  })
}

test "a replay brings each change when it first came, and alters nothing" {
  set_time_limit(32m)
  tab = open_page(:new_coast("Long Strand"), :time_passes_undrawn)
  tab.click("Fast")
  drag(
    tab,
    [(90.0, 30.0), (99.0, 40.0), (92.0, 45.0), (80.0, 45.0), (99.0, 45.0)],
    tool: "Swell",
    rest: 250ms,
  )
  drag(tab, [(60.0, 70.0), (64.0, 72.0), (66.0, 78.0)], tool: "Headland", rest: 250ms)
  drag(tab, [(50.0, 92.0), (50.0, 70.0)], tool: "River", rest: 250ms)
  hurry_to(tab, 6)
  (as_left, swell) = (figures(tab), tab.texts(css(".dial p")))
  first_time = figures_at_stops(tab, 6)
  expect changes(tab) == 3

  tab.press("home")
  tab.click("Play")
  expect tab.is_visible("Swell from NW")
  expect becomes_true(4s, () => tab.is_visible("Swell from N"))
  expect shows_date(tab, "spring of year 1")

  // Partway through a season, Left goes back to its start, and so does Home in the first.
  tab.press_in("Timeline", "home")
  expect figures(tab) == [0, 0, 0, 0]
  hurry_to(tab, 4)
  expect tab.texts(css(".dial p")) == swell and figures(tab) != first_time[3]
  tab.press_in("Timeline", "left")
  expect figures(tab) == first_time[3]

  expect figures_at_stops(tab, 6) == first_time and changes(tab) == 3
  tab.press("end")
  expect figures(tab) == as_left
}
