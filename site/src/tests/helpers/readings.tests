// What a test reads from the page, other than its picture.
import test_tabs { BrowserTab, css }
import ../../keeper { storage_key }
import ../../rules/coasts { Coast }
import ../../rules/diary { Diary }
import ../../rules/grid { Point }
import ../../rules/world { World, pass_seasons }

pub const compass = "Bearing of the swell"

// ## The panels

// The four figures of the sand's account: supplied, in ridges, in transit and lost.
pub fn figures(tab: BrowserTab) -> List<Int> {
  tab.texts(css(".ledger dd")).filter_map(text => text.replace(",", "").replace(" m³", "").to_int())
}

pub fn shows_date(tab: BrowserTab, date: Str) -> Bool {
  tab.texts(css(".date"))[0].lower_ascii() == date
}

pub fn news(tab: BrowserTab) -> List<Text> { tab.texts(css(".news span")) }

pub fn notices(tab: BrowserTab) -> List<Text> { tab.texts(css(".toast")) }

pub fn swell_bearing(tab: BrowserTab) -> Text? { tab.attribute(compass, "aria-valuenow") }

pub fn is_paused(tab: BrowserTab) -> Bool { tab.attribute("Pause", "aria-pressed") == "true" }

// Compare's two figures.
pub fn areas(tab: BrowserTab) -> List<Text> { tab.texts(css(".key dl > div")) }

// ## The history

// How many changes the timeline marks.
pub fn changes(tab: BrowserTab) -> Int { tab.count(css(".change")) }

// The timeline's last season is the one before its last stop.
pub fn ends_in(tab: BrowserTab, season: Int) -> Bool {
  tab.attribute("Timeline", "max") == "{season + 1}"
}

pub fn is_catching_up(tab: BrowserTab) -> Bool { tab.count(css(".catching-up p")) > 0 }

pub fn kept_diary(tab: BrowserTab) -> Diary {
  Diary.read(tab.stored(:local, storage_key) else "") else panic("no diary was kept")
}

// ## The map

// How many straight stretches there are in the line that's being drawn.
pub fn sketched_lines(tab: BrowserTab) -> Int { tab.count(css(".sketch line")) }

pub fn walker_stands_at(tab: BrowserTab, x: Int, y: Int) -> Bool {
  tab.attribute(css(".walker"), "transform") == "translate({x} {y}) scale(0.2)"
}

// The west, north, width and height of the part of the map that's in sight.
pub fn view_box(tab: BrowserTab) -> List<F64> {
  box = tab.attribute(css(".sketch"), "viewBox") else panic("there's no map")
  box.words().list().filter_map(word => word.to_float())
}

pub fn count_in_sight(tab: BrowserTab, points: [Point]) -> Int {
  [west, north, width, height] = view_box(tab) else panic("a view has four figures")
  points.count(point => west <= point.x <= west + width and north <= point.y <= north + height)
}

// The places that should be in sight: the middle of each cell that becomes a ridge in a coast's
// first seasons.
pub fn first_ridges(coast: Coast, seasons: Int) -> List<Point> {
  var grown = World(coast)
  pass_seasons(edit grown, seasons)
  List
    .filled_by(grid.cell_count, cell => grid.center(cell))
    .filter(point => grown.season_at(point) is not none)
}
