// The map by keyboard, and the keys that the page leaves to the browser.
import test_tabs { css }
import ../hand { Tool }
import ./helpers/opening { open_page }
import ./helpers/readings {
  changes, compass, ends_in, kept_diary, notices, sketched_lines, swell_bearing, view_box,
  walker_stands_at,
}
import ./helpers/steps { across_bay, choose_stop, nudge_swell, spring, use_keys }

with test_tabs

test "the keyboard alone can walk a ridge" {
  set_time_limit(8m)
  tab = open_page(:first_visit, :time_stands_still)
  use_keys(tab, "Walk", "shift+left*5 up*4")
  expect tab.is_visible("This ridge was the beach in the spring of year 2.")
  expect walker_stands_at(tab, 56, 56)
}

test "the keyboard can do whatever a drag can, with each tool" {
  set_time_limit(8m)
  for tool in Tool.all {
    // The river's line stays at sea.
    (keys, outcome) = match tool {
      :swell => ("enter shift+left", "Swell from E")
      :headland | :jetty => (across_bay, "1 lagoon")
      :river => ("enter shift+up", "A river has to start on land.")
      :barge => ("enter shift+up*7", "It's too deep for a bank beyond the shelf's edge.")
      :walk => continue
    }

    tab = open_page(:loading, :time_stands_still)
    expect not tab.is_visible(outcome)
    use_keys(tab, tool.label, "{keys} enter")
    expect tab.is_visible(outcome)
    tab.close()
  }
}

test "the keyboard can give up a line, and zoom and pan the map" {
  set_time_limit(8m)
  tab = open_page(:loading, :time_stands_still)
  use_keys(tab, "Jetty", across_bay)
  expect sketched_lines(tab) == 1
  tab.press("escape")
  expect sketched_lines(tab) == 0 and not tab.is_visible("1 lagoon")

  // At four times the size, the keys go a quarter as far.
  use_keys(tab, "Walk", "+*12 shift+right*3")
  expect walker_stands_at(tab, 102, 60)
  expect view_box(tab) == [78.0, 45.0, 48.0, 30.0]
}

// ## Keys that belong to the browser

test "the compass leaves Left with Alt, Ctrl or Cmd alone, and turns by Left or Shift+Left" {
  set_time_limit(8m)
  tab = open_page(:kept_bay(spring(21)), :time_stands_still)
  choose_stop(tab, spring(7))
  for key in ["alt+left", "ctrl+left", "meta+left"] {
    tab.press_in(compass, key)
    expect swell_bearing(tab) == "281" and changes(tab) == 0
    expect notices(tab) == [] and ends_in(tab, spring(21))
  }

  for key in ["left", "shift+left"] {
    tab.press_in(compass, key)
    expect swell_bearing(tab) == "276" and ends_in(tab, spring(7))
    tab.click("Take back")
  }
}

test "wherever the focus is, an arrow with Alt, Ctrl or Cmd changes nothing in the history" {
  set_time_limit(8m)
  tab = open_page(:kept_bay(2), :time_stands_still)

  // With a change to take back, every control is enabled.
  nudge_swell(tab)
  tab.click("Headland")
  before = kept_diary(tab)
  controls = tab.count(css("main :is(canvas, [role=slider], .buttons > button, input)"))
  expect controls == 15
  tab.focus(css("canvas"))
  for _ in 0..controls {
    for held in ["alt", "ctrl", "meta", "ctrl+shift"] {
      for arrow in ["left", "right", "up", "down"] {
        tab.press("{held}+{arrow}")
        expect kept_diary(tab) == before
      }
    }

    // The browser may have opened a menu.
    tab.press("escape")
    if not tab.is_focused("New coast") { tab.press("tab") }
  }

  expect tab.is_focused("New coast")
}

test "an arrow that's still held once Alt is let go is a change of its own" {
  set_time_limit(8m)
  tab = open_page(:kept_bay(0), :time_stands_still)
  nudge_swell(tab)
  for key in ["alt", "right"] { tab.key_down(key) }
  tab.key_up("alt")
  tab.key_repeat("right")
  expect swell_bearing(tab) == "291" and changes(tab) == 2
}
