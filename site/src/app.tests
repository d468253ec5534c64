// The page as it first opens, and the walk that README.md gives. Its other tests are in tests/,
// with a file for each subject, and what they share is in tests/helpers/.
import test_tabs { css, wait }
import ./tests/helpers/opening { open_page }
import ./tests/helpers/pixels { skip }
import ./tests/helpers/readings { areas, figures, shows_date }
import ./tests/helpers/steps { catch_up, choose_stop, hurry_to, spring, use_keys }

with test_tabs

test "the page loads first, and only then works out its head start" {
  set_time_limit(8m)
  tab = open_page(:loading, :time_stands_still)
  expect figures(tab) == [0, 0, 0, 0]
  wait(1s)
  expect shows_date(tab, "spring of year 7")
}

test "the page says so if there's no GPU" {
  set_time_limit(8m)
  expect open_page(:loading, :time_stands_still).is_visible("This page needs WebGPU.")
}

test "the sand's account adds up, and stands still while time is paused" {
  set_time_limit(32m)
  tab = open_page(:first_visit, :time_passes_drawn)
  expect tab.texts(css(".ledger dt"))
    == ["Sand supplied", "In ridges", "In transit", "Lost to deep water"]
  expect figures(tab) is [supplied, in_ridges, in_transit, lost]
    and supplied == in_ridges + in_transit + lost
    and in_ridges > in_transit > lost > 0

  tab.click("Pause")
  before = figures(tab)
  skip(tab, 4s)

  // `shows_date` wouldn't notice if the date lost its capital.
  expect figures(tab) == before and tab.texts(css(".date")) == ["Spring of year 7"]
  tab.click("Play")
  skip(tab, 3s)
  expect figures(tab)[0] > before[0] and tab.texts(css(".date")) == ["Summer of year 7"]
}

test "the first walk in README.md goes as it says, in any wide window" {
  set_time_limit(32m)
  (width, height) = each((960, 600), (1366, 650))
  tab = open_page(:first_visit, :time_passes_undrawn, width: width, height: height)
  tab.click("Pause")
  use_keys(tab, "Walk", "shift+left*4")
  expect tab.is_visible("This ridge was the beach in the spring of year 3.")

  choose_stop(tab, spring(5))
  use_keys(tab, "Jetty", "shift+left*4 enter shift+up*2 enter")
  hurry_to(tab, spring(8))
  choose_stop(tab, spring(7))
  tab.click("Compare")
  catch_up(tab)
  expect tab.is_visible("Your jetty, spring of year 5")
  expect areas(tab) == ["Gained 4.3 ha", "Forgone 4.1 ha"]

  tab.click("Take back")
  tab.press_in("Timeline", "end")
  expect shows_date(tab, "spring of year 7") and tab.is_disabled("Compare")
}
