import test_tabs { BrowserTab, css, open_blank_tab, open_tab, wait }

with test_tabs

// The window shows the whole map, at this many pixels to a cell. Places here are all in cells.
const scale = 5.0

data Color { r: Int, g: Int, b: Int }

fn open_map() -> BrowserTab {
  tab = open_blank_tab()
  tab.add_gpu()
  tab.resize(960, 600)
  tab.set_frame_rate(4)
  tab.visit("/")
  wait(600ms)
  tab
}

fn color(tab: BrowserTab, x: F64, y: F64) -> Color {
  pixel = tab.color_at(css("canvas"), x * scale, y * scale)
  Color { r: pixel.r, g: pixel.g, b: pixel.b }
}

fn Color.is_sea(self) -> Bool { @b > @g + 10 and @g > @r + 25 }
fn Color.is_still_water(self) -> Bool { (@g - @b).abs() < 12 and @g > @r + 50 }
fn Color.is_sand(self) -> Bool { @r > 180 and @r > @g > @b + 15 }
fn Color.is_green(self) -> Bool { @g > @r and @g > @b + 25 }
fn Color.is_white(self) -> Bool { min(@r, min(@g, @b)) > 205 }

test "the first picture has the sea, deep water, a sheltered bay, a headland and a spit" {
  set_time_limit(120s)
  tab = open_map()
  expect color(tab, 130.0, 50.0).is_sea()
  expect color(tab, 110.0, 3.0).g < color(tab, 130.0, 50.0).g - 15
  expect color(tab, 30.0, 70.0).is_still_water()
  expect color(tab, 20.0, 45.0).is_green()
  expect color(tab, 77.5, 71.0).is_sand()
}

test "waves break on the open shore, and not on the sheltered one" {
  set_time_limit(120s)
  tab = open_map()
  expect List.filled_by(10, k => color(tab, 160.0 + F64(k) * 0.3, 57.0)).any(c => c.is_white())
  expect not List.filled_by(10, k => color(tab, 38.5 + F64(k) * 0.3, 83.5)).any(c => c.is_white())
}

test "the page says so if there's no GPU" {
  set_time_limit(120s)
  expect open_tab("/").is_visible("This page needs WebGPU.")
}
