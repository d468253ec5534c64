// Where the controls lie in windows of each size, and what they leave in sight.
import test_tabs { BoundingBox, BrowserTab, css }
import vectors { vec2 }
import ../hand { Tool }
import ../rules/coasts { Coast }
import ../rules/grid { Point }
import ./helpers/opening { open_page }
import ./helpers/readings { count_in_sight, first_ridges, is_paused, news, view_box }
import ./helpers/steps {
  choose_stop, keep_in_another_tab, nudge_swell, start_coast, use_keys, wall_off_bay,
}

with test_tabs

// The shortest window that the controls have to fit, at this width.
fn least_height(width: Int) -> Int {
  if width < 560 { 480 } else { 320 }
}

fn check_fit(tab: BrowserTab, width: Int, height: Int) {
  tab.resize(width, height)
  boxes = tab.bounding_boxes(css(".almanac, .tools > *, .overlay > .panel"))
  expect boxes.size >= 7
  for k, box in boxes {
    expect box.x >= 0.0 and box.x + box.width <= F64(width) and box.y + box.height <= F64(height)
    expect not boxes[..k].any(other => other.overlaps(box))
  }
}

// The longest name of a change is a headland's.
fn compare_an_island(tab: BrowserTab) {
  use_keys(tab, "Headland", "shift+up*7 enter enter")
  tab.click("Compare")
}

// ## The controls fit

test "the controls fit on a phone, even a small one" {
  set_time_limit(8m)
  tab = open_page(:first_visit, :time_stands_still, width: 360, height: 740)
  check_fit(tab, 360, 740)
  check_fit(tab, 320, 568)
}

test "the controls fit any window from a small phone's up, with their longest hints" {
  set_time_limit(8m)
  tab = open_page(:first_visit, :time_stands_still)
  use_keys(tab, "Headland", "left")
  for width in 320..=1000 by 20 {
    for height in [least_height(width), 740] { check_fit(tab, width, height) }
  }
}

test "with Compare on, the controls fit any window, and each can be reached on a phone" {
  set_time_limit(8m)
  tab = open_page(:first_visit, :time_stands_still, has_touch: each(false, true))
  compare_an_island(tab)

  // This has news of a gale.
  choose_stop(tab, 22)
  for width in 320..=1000 by 20 {
    for height in [least_height(width), 740] { check_fit(tab, width, height) }
  }

  for (width, height) in [(390, 780), (844, 390)] {
    check_fit(tab, width, height)
    controls = tab.bounding_boxes(css(".overlay :is(button, input, [role=slider])"))
    expect controls.size == 14 and tab.bounding_box("Timeline").width > 200.0
    for k, box in controls { expect not controls[..k].any(other => other.overlaps(box)) }

    // This fails if anything lies over the control.
    for name in ["Timeline", "Take back", "Compare", "Pause", "New coast"] {
      tab.point_at(name, 8.0, 8.0)
    }

    for tool in Tool.all { tab.point_at(tool.label, 8.0, 8.0) }
  }
}

test "the column of tools fits the shortest window that has it, even under the news" {
  set_time_limit(8m)
  tab = open_page(:first_visit, :time_stands_still, has_touch: each(false, true))
  choose_stop(tab, 22)
  wall_off_bay(tab)
  use_keys(tab, "Swell", "enter shift+up enter")
  tab.click("Compare")
  expect news(tab).size == 3
  for width in [861, 1000, 1366] {
    for height in 501..=641 by 10 { check_fit(tab, width, height) }
  }
}

test "the warning of another tab fits any window, and lies over no control or hint" {
  set_time_limit(8m)
  tab = open_page(:first_visit, :time_stands_still, has_touch: each(false, true))
  compare_an_island(tab)
  choose_stop(tab, 22)
  use_keys(tab, "Headland", "left")
  keep_in_another_tab(tab)
  for width in 320..=1000 by 40 {
    for height in [least_height(width), 501, 740] {
      tab.resize(width, height)
      warning = tab.bounding_box(css(".other-tab p"))
      expect warning.x >= 0.0 and warning.x + warning.width <= F64(width)

      // The smallest windows have no room to spare for the news and Compare's key.
      clear = if height > 501 { ".almanac, .panel, .hint" } else { ".panel:not(.key), .hint" }
      expect not tab.bounding_boxes(css(clear)).any(box => box.overlaps(warning))
    }
  }
}

// ## They stay still

test "in a narrow window, a click finds its button straight after the keys have been used" {
  set_time_limit(8m)
  tab = open_page(:loading, :time_stands_still, width: 390, height: 780)
  use_keys(tab, "Walk", "left")
  tab.click("Pause")
  expect is_paused(tab)
}

fn button_heights(tab: BrowserTab) -> List<F64> {
  [css(".dial"), css(".tools .buttons"), css(".pace"), css(".timeline")].map(
    panel => tab.bounding_box(panel).y
  )
}

test "in a window of any width, no control moves as the map loses the focus" {
  set_time_limit(8m)
  tab = open_page(:loading, :time_stands_still)
  for width in 320..=1000 by 40 {
    for height in [least_height(width), 740] {
      tab.resize(width, height)
      use_keys(tab, "Headland", "left")
      expect tab.count(css(".hint")) == 2
      before = button_heights(tab)
      tab.press("tab")
      expect tab.count(css(".hint")) == 1 and button_heights(tab) == before
    }
  }
}

// ## They leave the ridges in sight

// How many of these places are in the window, and under none of the panels.
fn count_uncovered(tab: BrowserTab, points: [Point], panels: Str) -> Int {
  [west, north, width, _] = view_box(tab) else panic("a view has four figures")
  pixels_per_cell = tab.bounding_box(css("canvas")).width / width
  boxes = tab.bounding_boxes(css(panels))
  count_in_sight(tab, points.filter(point => {
    (x, y) = ((point.x - west) * pixels_per_cell, (point.y - north) * pixels_per_cell)
    not boxes.any(box => box.overlaps(BoundingBox { x, y, width: 0.1, height: 0.1 }))
  }))
}

test "on a phone, the timeline and Compare's key hide none of a coast's first ridges" {
  set_time_limit(8m)
  tab = open_page(:loading, :time_stands_still, width: 390, height: 780)
  for coast in Coast.all {
    ridges = first_ridges(coast, 8)
    for (width, height) in [(390, 780), (844, 390)] {
      tab.resize(width, height)
      start_coast(tab, coast.title)
      nudge_swell(tab)
      tab.press_in("Compare", "space")
      expect tab.is_visible("Gained")
      expect count_uncovered(tab, ridges, ".timeline, .key") == count_in_sight(tab, ridges)
      if width == 390 {
        expect count_uncovered(tab, ridges, ".panel") * 2 > ridges.size
      }
    }
  }
}

test "on a laptop, no control or hint hides the tip of Hook Bay's spit from year 10 to year 12" {
  set_time_limit(16m)
  tips = [vec2(101.0, 80.0), vec2(104.0, 84.0), vec2(110.0, 88.0)]
  tab = open_page(:first_visit, :time_stands_still, width: 1366, height: 650)
  for (width, height) in [(1366, 650), (1093, 530), (1280, 550), (1440, 790), (1920, 950)] {
    tab.resize(width, height)
    for tool in Tool.all {
      use_keys(tab, tool.label, "")
      tab.press("enter")
      tab.press("escape")
      expect tab.count(css(".hint")) == 2
      expect count_uncovered(tab, tips, ".panel, .hint, .almanac") == tips.size
      check_fit(tab, width, height)
    }
  }
}
