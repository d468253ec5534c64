// Opens the page for a test.
import json
import test_tabs { BrowserTab, open_blank_tab, wait }
import ../../keeper { storage_key }
import ../../rules/diary { Diary }
import ../../rules/world { ticks_per_season }
import ./steps { catch_up, start_coast }

// The page's first six years are over in this time, by its own clock.
pub const head_start = 30ms

pub type Start =
  | loading                 // A first visit before its head start, so Hook Bay is still bare.
  | first_visit             // Hook Bay in the spring of year 7, with Play pressed.
  | new_coast(title: Text)  // Bare, and paused.
  | kept_bay(season: Int)   // Hook Bay, untouched and paused at the start of that season.
  | whatever_is_kept        // As a second tab finds it.

// The seasons only pass where there's a GPU, and that's drawn in software. So each of these is much
// slower than the one before. The controls all work in each.
pub type Time = time_stands_still | time_passes_undrawn | time_passes_drawn

// A window of this size shows the whole map. A touch screen has larger buttons.
pub fn open_page(
  start: Start,
  time: Time,
  width: Int = 960,
  height: Int = 600,
  has_touch: Bool = false,
) -> BrowserTab {
  tab = open_blank_tab()
  if time != :time_stands_still { tab.add_gpu() }
  if has_touch { tab.add_touch_screen() }
  tab.resize(width, height)
  tab.set_frame_rate(4)
  match start {
    :loading | :first_visit => tab.store(:local, storage_key, none)
    :kept_bay(season) => tab.store(:local, storage_key, json.encode(untouched_bay(season)))
    :new_coast(_) | :whatever_is_kept => {}
  }

  tab.visit("/")
  if time == :time_passes_undrawn { tab.set_gpu_drawing(false) }
  match start {
    :loading => {}
    :first_visit => wait(head_start)
    :new_coast(title) => {
      tab.click("Pause")
      start_coast(tab, title)
    }
    :kept_bay(_) | :whatever_is_kept => catch_up(tab)
  }

  // The first picture takes two frames.
  if time == :time_passes_drawn { wait(600ms) }
  tab
}

fn untouched_bay(seasons: Int) -> Diary {
  var diary = Diary(:bay)
  for _ in 0..seasons * ticks_per_season { diary.add_tick() }
  diary
}

// A page that has a GPU starts drawing again as it loads, unless it's told not to.
pub fn reload(tab: BrowserTab, time: Time) {
  tab.reload()
  if time == :time_passes_undrawn { tab.set_gpu_drawing(false) }
  catch_up(tab)
}
