// What the GPU draws of a coast that's left alone.
import test_tabs { wait }
import ./helpers/opening { open_page }
import ./helpers/pixels { Color, color, colors, crossings, repaint, skip, wait_for_frame }
import ./helpers/readings { news, shows_date }
import ./helpers/steps { point_at }

with test_tabs

test "the first picture has the sea, deep water, a sheltered bay, a headland and a spit" {
  set_time_limit(32m)
  tab = open_page(:first_visit, :time_passes_drawn)
  expect color(tab, 130.0, 50.0).is_sea()
  expect color(tab, 110.0, 3.0).g < color(tab, 130.0, 50.0).g - 15
  expect color(tab, 30.0, 70.0).is_still_water()
  expect color(tab, 28.0, 47.0).is_green()
  expect color(tab, 79.0, 82.0).is_sand()
}

test "a river crosses the headland, and its sand drifts along the outer beach" {
  set_time_limit(32m)
  tab = open_page(:first_visit, :time_passes_drawn)
  expect colors(tab, 8, 24, 45.0).count(Color.is_sea) is 3..=30
  expect [44.0, 46.0, 48.0, 50.0, 52.0].any(y => colors(tab, 54, 71, y).any(Color.is_gold))
}

test "waves break on the open shore, and not on the sheltered one" {
  set_time_limit(32m)
  tab = open_page(:first_visit, :time_passes_drawn)

  // Each line is longer than a wave, so it has a crest on it.
  expect colors(tab, 158, 164, 57.0).any(Color.is_white)
  expect not colors(tab, 36, 42, 83.5).any(Color.is_white)
}

// How unlike two lines are, once the first has been moved east by some pixels.
fn mismatch(before: [Color], after: [Color], shift: Int) -> Int {
  var total = 0
  for k in 5..before.size - 5 { total += (before[k].g - after[k + shift].g).abs() }
  total
}

test "the crests of a swell from the west roll east" {
  set_time_limit(32m)
  tab = open_page(:first_visit, :time_passes_drawn)
  before = colors(tab, 90, 110, 25.0)
  wait(250ms)
  after = colors(tab, 90, 110, 25.0)
  expect mismatch(before, after, 3) * 2
    < min(mismatch(before, after, 0), mismatch(before, after, -3))
}

test "a gull flies over the sea, and swans keep to sheltered water" {
  set_time_limit(32m)
  tab = open_page(:first_visit, :time_passes_drawn)
  expect colors(tab, 103, 106, 62.8).any(Color.is_white)
  expect colors(tab, 25, 27, 78.2).any(Color.is_white)

  // There would be a swan here too, if the sea were calm.
  expect not colors(tab, 145, 147, 72.9).any(Color.is_white)
}

fn grassy_crests(line: [Color]) -> Int { crossings(line, Color.is_sand, Color.is_green) }

test "the spit has pines at its root, rows of grass further on and a bare tip, even on a new GPU" {
  set_time_limit(32m)
  tab = open_page(:first_visit, :time_passes_drawn)
  for _ in 0..2 {
    (root, middle) = (colors(tab, 46, 53, 46.0), colors(tab, 66, 75, 62.0))
    expect root.any(Color.is_pine) and not middle.any(Color.is_pine)
    expect grassy_crests(middle) >= 2
    expect colors(tab, 78, 80, 82.0).all(Color.is_sand)
    repaint(tab)
  }
}

test "ridges that grow after the first picture are painted too, each with its own date" {
  set_time_limit(32m)
  tab = open_page(:first_visit, :time_passes_drawn)
  expect not colors(tab, 89, 97, 78.5).any(Color.is_green)

  // Every frame of these nine seasons is drawn.
  tab.click("Fast")
  wait(5400ms)
  tab.click("Pause")
  expect shows_date(tab, "summer of year 9")
  expect grassy_crests(colors(tab, 89, 97, 78.5)) >= 1

  // The new ridges behind the walker are dry, and those in front of her are still to come.
  tab.click("Walk")
  expect color(tab, 96.0, 78.5).is_sand()
  point_at(tab, 92.0, 78.5)
  wait_for_frame()
  expect tab.is_visible("This ridge was the beach in the spring of year 8.")
  expect not colors(tab, 87, 92, 78.5).any(Color.is_sea) and color(tab, 96.0, 78.5).is_sea()
}

test "in time there are gales, and the spit grows across the bay and closes a lagoon" {
  set_time_limit(32m)
  tab = open_page(:first_visit, :time_passes_drawn)
  expect news(tab) == [] and not color(tab, 101.0, 76.0).is_sand()
  tab.click("Fast")
  skip(tab, 6s)
  expect news(tab) == ["Gales swing the waves toward the north"]
  skip(tab, 9s)
  repaint(tab)
  expect news(tab) == ["1 lagoon"] and color(tab, 101.0, 76.0).is_sand()
}
