// Compare, with its key and its tints.
import test_tabs
import ./helpers/opening { open_page, reload }
import ./helpers/pixels { Color, color, colors, crossings, wait_for_frame }
import ./helpers/readings { areas, figures, is_catching_up, is_paused }
import ./helpers/steps { catch_up, choose_stop, drag, hurry_to, nudge_swell, scale, spring }

with test_tabs

test "Compare names the latest change, and goes off when there's none left" {
  set_time_limit(8m)
  tab = open_page(:first_visit, :time_stands_still)
  expect tab.is_disabled("Compare")
  drag(tab, [(130.0, 40.0)], tool: "Headland")
  choose_stop(tab, 6)
  nudge_swell(tab)
  expect areas(tab) == []
  tab.click("Compare")
  expect tab.is_visible("Your swell, autumn of year 2")

  tab.click("Take back")
  catch_up(tab)
  tab.press_in("Timeline", "end")
  expect tab.is_visible("Your headland, spring of year 7")
  expect areas(tab) == ["Gained 0.0 ha", "Forgone 0.0 ha"]
  tab.click("Take back")
  expect areas(tab) == [] and tab.is_disabled("Compare") and not tab.is_checked("Compare")
}

fn dark_bands(line: [Color]) -> Int {
  crossings(line, pixel => pixel.g > 160, pixel => pixel.g < 135)
}

test "Compare tints the land that a jetty gained and forwent, and dashes the other waterline" {
  set_time_limit(32m)
  tab = open_page(:new_coast("Long Strand"), :time_passes_undrawn)
  hurry_to(tab, spring(5))
  choose_stop(tab, spring(5))
  drag(tab, [(80.0, 88.0), (80.0, 68.0)], tool: "Jetty")

  // It keeps up with Fast.
  tab.click("Compare")
  hurry_to(tab, spring(11))
  expect not is_catching_up(tab) and tab.is_visible("Your jetty, spring of year 5")
  choose_stop(tab, spring(4))
  expect areas(tab) == ["Gained 0.0 ha", "Forgone 0.0 ha"]
  choose_stop(tab, spring(7))
  expect areas(tab) == ["Gained 8.8 ha", "Forgone 7.8 ha"]

  tab.set_gpu_drawing(true)
  choose_stop(tab, spring(11))
  wait_for_frame()
  expect areas(tab) == ["Gained 15.6 ha", "Forgone 15.4 ha"]
  (gained, account) = (colors(tab, 62, 77, 75.0), figures(tab))
  expect gained.all(Color.is_orange) and dark_bands(gained) >= 3
  expect color(tab, 158.0, 81.0).is_violet() and color(tab, 80.9, 75.0).is_gray()
  expect color(tab, 175.0, 93.0).is_pine() and color(tab, 120.0, 60.0).is_sea()

  // The other waterline runs over her dunes, and only some of these columns meet a dash.
  dashes = List.filled_by(20, k => {
    List
      .filled_by(25, down => color(tab, 64.0 + F64(k) * 0.4, 77.0 + F64(down) / scale))
      .any(Color.is_white)
  })

  expect dashes.count(is_dash => is_dash) is 8..=16

  tab.click("Compare")
  wait_for_frame()
  expect figures(tab) == account and not color(tab, 158.0, 81.0).is_violet()
  expect not colors(tab, 62, 77, 75.0).all(Color.is_orange)

  // After a reload, it's all there to compare again.
  tab.press_in("Timeline", "end")
  tab.set_gpu_drawing(false)
  latest = figures(tab)
  reload(tab, :time_passes_undrawn)
  expect figures(tab) == latest and is_paused(tab)
  choose_stop(tab, spring(11))
  tab.click("Compare")
  catch_up(tab)
  expect figures(tab) == account and areas(tab) == ["Gained 15.6 ha", "Forgone 15.4 ha"]
}
