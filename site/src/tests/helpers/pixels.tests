// Looks at the picture, on a page that was opened with `:time_passes_drawn`. Places are in cells.
import test_tabs { BrowserTab, css, wait }
import ./steps { scale }

// ## Getting a picture

// A test's page has four frames a second.
pub fn wait_for_frame() { wait(300ms) }

// Lets time pass with nothing drawn, which is much quicker. A ridge is only painted once, so those
// of the seasons that end meanwhile stay blank until `repaint`.
pub fn skip(tab: BrowserTab, time: Duration) {
  tab.set_gpu_drawing(false)
  wait(time)
  tab.set_gpu_drawing(true)
  wait_for_frame()
}

// On a new GPU, the page paints every ridge afresh.
pub fn repaint(tab: BrowserTab) {
  tab.lose_gpu(missing_for: 1s)
  wait(2600ms)
}

// ## Reading it

pub data Color { r: Int, g: Int, b: Int }

pub fn color(tab: BrowserTab, x: F64, y: F64) -> Color {
  pixel = tab.color_at(css("canvas"), x * scale, y * scale)
  Color { r: pixel.r, g: pixel.g, b: pixel.b }
}

// The colors along a level line, pixel by pixel.
pub fn colors(tab: BrowserTab, from_x: Int, to_x: Int, y: F64) -> List<Color> {
  List.filled_by((to_x - from_x) * 5, k => color(tab, F64(from_x) + F64(k) / scale, y))
}

pub fn Color.is_sea(self) -> Bool { @b > @g + 10 and @g > @r + 25 }
pub fn Color.is_still_water(self) -> Bool { (@g - @b).abs() < 12 and @g > @r + 50 }
pub fn Color.is_sand(self) -> Bool { @r > 180 and @r > @g > @b + 15 }
pub fn Color.is_green(self) -> Bool { @g > @r and @g > @b + 25 }
pub fn Color.is_land(self) -> Bool { @r > @b + 10 }
pub fn Color.is_gray(self) -> Bool { (@r - @b).abs() < 25 and (@r - @g).abs() < 15 }
pub fn Color.is_white(self) -> Bool { min(@r, min(@g, @b)) > 205 }
pub fn Color.is_gold(self) -> Bool { @r > 215 and @r > @b + 100 }
pub fn Color.is_pine(self) -> Bool { @r < 45 and @r < @g < 90 and @b < @g }
pub fn Color.is_orange(self) -> Bool { @r > @g + 20 and @g > @b + 30 }
pub fn Color.is_violet(self) -> Bool { @b > @g + 40 and @r > @g - 15 }

// How many times a line passes from one kind of color onto another.
pub fn crossings(line: [Color], is_from: fn(Color) -> Bool, is_onto: fn(Color) -> Bool) -> Int {
  var count = 0, has_started = false
  for pixel in line {
    if is_onto(pixel) and replace(edit has_started, false) { count += 1 }
    if is_from(pixel) { has_started = true }
  }

  count
}
