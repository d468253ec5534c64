// Turning the swell, by the map or the compass, and the turns that this leaves in the history.
import test_tabs { BrowserTab, css, wait }
import ../play { Speed }
import ../rules/diary { Diary }
import ../rules/weather
import ./helpers/opening { open_page, reload }
import ./helpers/pixels { color, skip, wait_for_frame }
import ./helpers/readings { changes, compass, figures, kept_diary, news, shows_date, swell_bearing }
import ./helpers/steps {
  catch_up, choose_stop, click_at, drag, hurry_to, nudge_swell, point_at, spring, start_coast,
  tap_barge, use_keys,
}

with test_tabs

test "a drag turns the swell, so that a cape's other side is sheltered, and so does the dial" {
  set_time_limit(32m)
  tab = open_page(:first_visit, :time_passes_drawn)
  tab.click("Pause")
  expect tab.is_visible("Swell from W") and color(tab, 160.0, 92.0).is_sea()
  drag(tab, [(140.0, 40.0), (110.0, 40.0)])
  wait_for_frame()
  skip(tab, 1s)
  expect tab.is_visible("Swell from E") and color(tab, 160.0, 92.0).is_still_water()

  click_at(tab, compass, 90.0, 90.0)
  nudge_swell(tab)
  expect tab.is_visible("Swell from NW") and swell_bearing(tab) == "320"
}

test "a swell from the land brings no sand, and the news says why" {
  set_time_limit(32m)
  tab = open_page(:new_coast("Long Strand"), :time_passes_undrawn)
  choose_stop(tab, 0)
  drag(tab, [(100.0, 50.0), (100.0, 20.0)], tool: "Swell")
  expect swell_bearing(tab) == "180"
  expect news(tab) == ["No waves reach a river, so its sand stays upstream"]

  hurry_to(tab, spring(2))
  choose_stop(tab, spring(2))
  expect shows_date(tab, "spring of year 2") and figures(tab) == [0, 0, 0, 0]

  tab.click("Take back")
  expect swell_bearing(tab) == "315" and news(tab) == []
}

test "a right click on the dial leaves the swell alone" {
  set_time_limit(8m)
  tab = open_page(:loading, :time_stands_still)
  tab.point_at(compass, 56.0, 10.0)
  tab.right_click(compass)
  expect tab.is_visible("Swell from W")
}

// ## In a pause

test "sixteen drags in a pause leave sixteen turns to grow again, and each is taken back" {
  set_time_limit(16m)
  tab = open_page(:kept_bay(spring(7)), :time_stands_still)
  for k in 0..15 {
    point_at(tab, 130.0, 50.0)
    tab.pointer_down()
    for (x, y, bearing) in [(140.0, 50.0, "270"), (130.0, 60.0, "0"), (120.0, 50.0, "90")] {
      point_at(tab, x, y)
      expect swell_bearing(tab) == bearing
    }

    point_at(tab, 130.0 - F64(k), 30.0)
    tab.pointer_up()
  }

  for k in 0..=32 {
    tab.point_at(compass, 100.0, 24.0 + F64(k))
    if k == 0 { tab.pointer_down() }
  }

  tab.pointer_up()
  wait(1s)
  expect changes(tab) == 16 and kept_diary(tab).script.size == 16

  before = figures(tab)
  for x in [110.0, 130.0] { tap_barge(tab, x, 40.0) }
  for _ in 0..2 { tab.click("Take back") }
  reload(tab, :time_stands_still)
  expect swell_bearing(tab) == "270" and figures(tab) == before
  for _ in 0..16 { tab.click("Take back") }
  catch_up(tab)
  expect swell_bearing(tab) == "281" and tab.is_disabled("Take back")
}

test "in a pause, the picture's waves follow each move of a drag, and its last bearing is kept" {
  set_time_limit(32m)
  tab = open_page(:first_visit, :time_passes_drawn)
  tab.click("Pause")
  point_at(tab, 140.0, 40.0)
  tab.pointer_down()
  for (x, is_sheltered) in [(170.0, false), (110.0, true)] {
    point_at(tab, x, 40.0)
    skip(tab, 1s)
    expect color(tab, 160.0, 92.0).is_still_water() == is_sheltered
  }

  expect kept_diary(tab).script.map(act => act.deed) is [:turn(bearing)] and bearing == 90.0
}

// ## While time runs

// A turn takes about as long to grow again as 15 ticks of an untouched coast. So with one in every
// ten ticks, a reload would take two and a half times as long.
fn check_few_turns(diary: Diary) {
  ticks = diary.end - diary.changes[0].from.ticks
  expect diary.changes.size == 1 and diary.script.size <= ticks / 10 + 2
}

test "a drag during Play leaves few turns, and a stop within it has the coast that she saw" {
  set_time_limit(32m)
  tab = open_page(:kept_bay(2), :time_passes_undrawn)
  tab.set_frame_rate(60)
  tab.click("Play")
  point_at(tab, 130.0, 50.0)
  tab.pointer_down()
  var moves = 0
  while not shows_date(tab, weather.date(3)) {
    point_at(tab, 150.0, 30.0 + F64(moves % 20) * 2.0)
    moves += 1
    wait(16ms)
  }

  seen = (figures(tab), swell_bearing(tab))
  wait(100ms)
  point_at(tab, 130.0, 70.0)
  tab.pointer_up()
  expect swell_bearing(tab) == "0"
  tab.click("Pause")
  check_few_turns(kept_diary(tab))

  latest = figures(tab)
  for _ in 0..2 {
    expect figures(tab) == latest and swell_bearing(tab) == "0"
    choose_stop(tab, 3)
    expect (figures(tab), swell_bearing(tab)) == seen
    reload(tab, :time_passes_undrawn)
  }
}

type Steering = map_drag | compass_drag | map_keys | compass_key

// Turns the swell to and fro for as many moves, one each frame, and lets go. Returns the bearing.
fn steer(tab: BrowserTab, way: Steering, moves: Int) -> Int {
  match way {
    :map_drag => point_at(tab, 130.0, 50.0)
    :compass_drag => tab.point_at(compass, 56.0, 10.0)
    :map_keys => use_keys(tab, "Swell", "enter shift+left")
    :compass_key => tab.focus(compass)
  }

  if way is :map_drag | :compass_drag { tab.pointer_down() }
  if way == :compass_key { tab.key_down("left") }
  for k in reverse 0..moves {
    wait(50ms)
    match way {
      :map_drag => point_at(tab, 110.0, 50.0 + F64(k % 7) * 3.0)
      :compass_drag => tab.point_at(compass, 10.0, 56.0 + F64(k % 7) * 5.0)
      :map_keys => tab.press(if k >= moves / 2 { "up" } else { "down" })
      :compass_key => tab.key_repeat("left")
    }
  }

  match way {
    :map_drag | :compass_drag => tab.pointer_up()
    :map_keys => tab.press("enter")
    :compass_key => tab.key_up("left")
  }

  if way == :compass_key { 281 - 5 * (moves + 1) } else { 90 }
}

test "however she steers, at any speed, few turns are kept, and the last is where she lets go" {
  set_time_limit(32m)
  tab = open_page(:kept_bay(0), :time_passes_undrawn)
  tab.set_frame_rate(20)
  wait_for_frame()
  for speed in Speed.all {
    for way in Steering.all {
      tab.click(speed.label)
      bearing = steer(tab, way, 14)
      expect swell_bearing(tab) == "{bearing}"

      tab.click("Pause")
      wait(400ms)
      diary = kept_diary(tab)
      check_few_turns(diary)
      expect diary.script.last()?.deed is some(:turn(last)) and last.round() == F64(bearing)
      tab.click("Take back")
    }
  }
}

type Interruption = rest | pause | another_key | timeline | new_coast | leave | take_back

test "a turn that the waves have yet to follow is neither lost nor made a change of its own" {
  set_time_limit(32m)
  tab = open_page(:kept_bay(0), :time_passes_undrawn)
  tab.set_frame_rate(20)
  wait_for_frame()
  for interruption in Interruption.all {
    tab.click("Play")
    tab.focus(compass)
    tab.key_down("right")
    wait(100ms)
    tab.key_repeat("right")
    expect swell_bearing(tab) == "286"
      and tab.attribute(css(".arrow"), "transform") == "rotate(291)"

    match interruption {
      :rest => wait(400ms)
      :pause => tab.click("Pause")
      :another_key => {
        tab.press("left")
        tab.click("Take back")
      }
      :timeline => for key in ["home", "end"] { tab.press_in("Timeline", key) }
      :new_coast => {
        start_coast(tab, "Long Strand")
        tab.click("Undo")
      }
      :leave => {
        tab.hide()
        expect kept_diary(tab).script.last()?.deed == :turn(291.0)
        tab.show()
      }
      :take_back => {}
    }

    if interruption != :take_back {
      catch_up(tab)
      expect swell_bearing(tab) == "291"
    }

    tab.click("Take back")
    tab.key_up("right")
    catch_up(tab)
    expect swell_bearing(tab) == "281" and changes(tab) == 0
  }
}
