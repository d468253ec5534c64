// What a test does on the page. Places on the map are all in cells.
import json
import test_tabs { BrowserTab, becomes_true, css, wait }
import ../../keeper { storage_key }
import ../../rules/diary { Diary }
import ../../rules/weather
import ./readings { changes, compass, figures, is_catching_up, shows_date }

// A window of 960 by 600 has this many pixels to a cell.
pub const scale = 5.0

// ## The pointer

pub fn point_at(tab: BrowserTab, x: F64, y: F64) {
  tab.point_at(css("canvas"), x * scale, y * scale)
}

// This place is in the control's own pixels.
pub fn click_at(tab: BrowserTab, control: Str, x: F64, y: F64) {
  tab.point_at(control, x, y)
  tab.pointer_down()
  tab.pointer_up()
}

// Chooses the `tool` first, if there is one. No time passes, unless each point has a `rest`.
pub fn drag(tab: BrowserTab, line: [(F64, F64)], tool: Str? = none, rest: Duration? = none) {
  if tool is some(label) { tab.click(label) }
  for k, (x, y) in line {
    point_at(tab, x, y)
    if k == 0 { tab.pointer_down() }
    if rest is some(time) { wait(time) }
  }

  tab.pointer_up()
}

pub fn tap_barge(tab: BrowserTab, x: F64, y: F64) { drag(tab, [(x, y)], tool: "Barge") }

// ## The keys

// Chooses a tool, tabs back to the map and presses keys there, where "up*3" is one of them three
// times. They start in the middle of the map, at (96, 60).
pub fn use_keys(tab: BrowserTab, tool: Str, keys: Str) {
  tab.press_in(tool, "enter")
  for _ in 0..7 {
    if not tab.is_focused(css("canvas")) { tab.press("shift+tab") }
  }

  for word in keys.words() {
    (key, times) = word.cut('*')
    for _ in 0..(times?.to_int() else 1) { tab.press(key) }
  }
}

// These keys take a line across Hook Bay from cliff to cliff, and stop short of ending it.
pub const across_bay = "shift+left*7 shift+up enter shift+right*7 shift+down*6"

// The bay becomes a lagoon.
pub fn wall_off_bay(tab: BrowserTab) { use_keys(tab, "Jetty", "{across_bay} enter") }

// This is the quickest change to make. It adds 5° to the bearing.
pub fn nudge_swell(tab: BrowserTab) { tab.press_in(compass, "right") }

// ## Time

// The stop for a year's spring.
pub fn spring(year: Int) -> Int { (year - 1) * 4 }

pub fn choose_stop(tab: BrowserTab, stop: Int) { tab.type("Timeline", "{stop}") }

// Plays on Fast with nothing drawn, and pauses early in a season.
pub fn hurry_to(tab: BrowserTab, season: Int) {
  tab.set_gpu_drawing(false)
  tab.click("Fast")
  while not shows_date(tab, weather.date(season)) { wait(250ms) }
  tab.click("Pause")
}

pub fn catch_up(tab: BrowserTab) { expect becomes_true(2s, () => not is_catching_up(tab)) }

// ## New coasts

pub fn start_coast(tab: BrowserTab, title: Str) {
  tab.click("New coast")
  tab.click(title)
}

// The notices are counted from the oldest, which is 0.
pub fn press_in_notice(tab: BrowserTab, notice: Int, button: Str) {
  tab.click(css(".toast:nth-last-child({notice + 1}) button", text: button))
}

pub fn undo(tab: BrowserTab, notice: Int) { press_in_notice(tab, notice, "Undo") }

// ## Another tab

// It keeps a history of its own, on The Skerries. A tab that's asleep doesn't hear of that.
pub fn keep_in_another_tab(tab: BrowserTab, is_heard: Bool = true) {
  tab.store(:local, storage_key, json.encode(Diary(:skerries)), is_heard: is_heard)
}

// ## Work that she wouldn't want to lose

pub fn tip_her_barges(tab: BrowserTab) {
  choose_stop(tab, spring(7))
  for x in [110.0, 130.0, 150.0] { tap_barge(tab, x, 40.0) }
}

pub fn has_her_barges(tab: BrowserTab) -> Bool {
  figures(tab)[0] == 1_175_063 and changes(tab) == 3
}
