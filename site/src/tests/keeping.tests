// Keeping the history in the browser, for a reload and beside another tab.
import test_tabs { BrowserTab, css, wait }
import ../keeper { storage_key }
import ../rules/diary { Diary }
import ./helpers/opening { head_start, open_page, reload }
import ./helpers/readings {
  changes, ends_in, figures, is_paused, kept_diary, shows_date, swell_bearing,
}
import ./helpers/steps {
  catch_up, choose_stop, drag, has_her_barges, hurry_to, keep_in_another_tab, nudge_swell, spring,
  start_coast, tap_barge, tip_her_barges, use_keys,
}

with test_tabs

// ## Reloading

test "a reload brings back the coast, paused, with its changes and the years that they dropped" {
  set_time_limit(8m)
  tab = open_page(:first_visit, :time_stands_still)
  as_left = figures(tab)
  choose_stop(tab, spring(2))
  drag(tab, [(140.0, 40.0), (140.0, 50.0), (110.0, 40.0)], tool: "Swell")
  then = figures(tab)
  tab.click("Play")

  tab.reload()
  expect tab.is_visible("Catching up to the spring of year 2. You can draw again then.")
  catch_up(tab)
  expect figures(tab) == then and is_paused(tab) and swell_bearing(tab) == "90"
  expect ends_in(tab, spring(2)) and changes(tab) == 1

  tab.click("Take back")
  tab.press_in("Timeline", "end")
  catch_up(tab)
  expect figures(tab) == as_left and swell_bearing(tab) == "281"
}

test "if what was kept is nonsense, the page opens as it does on a first visit" {
  set_time_limit(8m)
  tab = open_page(:loading, :time_stands_still)
  start_coast(tab, "Long Strand")
  tab.store(:local, storage_key, "nonsense")
  tab.reload()
  wait(head_start)
  expect shows_date(tab, "spring of year 7") and swell_bearing(tab) == "281" and not is_paused(tab)
  expect tab.stored(:local, storage_key) != "nonsense"
}

test "a reload during the head start begins it again" {
  set_time_limit(8m)
  tab = open_page(:loading, :time_stands_still)
  wait(3ms)
  expect figures(tab)[0] > 0 and not shows_date(tab, "spring of year 7")
  tab.reload()
  expect not is_paused(tab) and tab.stored(:local, storage_key) is none
}

test "if the browser won't keep the history, the page says so once and plays on" {
  set_time_limit(8m)
  tab = open_page(:loading, :time_stands_still)
  start_coast(tab, "Long Strand")
  warning = "This browser won't keep your coast's history, so a reload will lose it."
  expect not tab.is_visible(warning)
  tab.set_storage_full(true)
  for _ in 0..3 { nudge_swell(tab) }
  expect tab.count(css(".toast", showing: warning)) == 1 and swell_bearing(tab) == "330"

  wait(11s)
  tab.click("Take back")
  expect not tab.is_visible(warning) and swell_bearing(tab) == "325"
}

// ## Two tabs

fn is_warned(tab: BrowserTab) -> Bool {
  tab.is_visible(
    "Another tab's history is the kept one. A reload opens it, and a change here replaces it."
  )
}

test "while two tabs play, the history that's kept is that of the one last changed" {
  set_time_limit(32m)
  first = open_page(:new_coast("Long Strand"), :time_passes_undrawn)
  second = open_page(:new_coast("The Skerries"), :time_passes_undrawn)
  for tab in [first, second] { tab.click("Play") }
  nudge_swell(first)
  wait(3500ms)
  expect shows_date(first, "summer of year 1") and shows_date(second, "summer of year 1")
  expect kept_diary(first) is Diary { coast: :strand, end: 90..=180, changes: [_], .. }

  second.click("Fast")
  expect kept_diary(second).coast == :strand and is_warned(second) and not is_warned(first)
  nudge_swell(second)
  expect is_warned(first) and not is_warned(second)
  first.close()
  wait(1s)
  expect kept_diary(second) is Diary { coast: :skerries, end: 180..=270, changes: [_], .. }
}

test "Play and Fast in an old tab leave her newer barges kept, and the page warns her" {
  set_time_limit(32m)
  first = open_page(:kept_bay(spring(7)), :time_stands_still)
  second = open_page(:whatever_is_kept, :time_passes_undrawn)
  expect not is_warned(second)
  tip_her_barges(first)
  expect not is_warned(first)
  first.close()

  second.click("Play")
  expect kept_diary(second).changes.size == 3 and is_warned(second)
  hurry_to(second, spring(9))
  expect is_warned(second)
  reload(second, :time_passes_undrawn)
  expect has_her_barges(second) and not is_warned(second)
}

test "a barge in an old tab ends its warning, and a reload gives that tab's history" {
  set_time_limit(8m)
  first = open_page(:kept_bay(spring(7)), :time_stands_still)
  second = open_page(:whatever_is_kept, :time_stands_still)
  tip_her_barges(first)
  first.close()
  expect is_warned(second)
  tap_barge(second, 130.0, 40.0)
  expect not is_warned(second)
  reload(second, :time_stands_still)
  expect figures(second)[0] == 1_066_088 and changes(second) == 1 and not is_warned(second)
}

test "Take back, New coast and Undo each replace another tab's history, and a refusal doesn't" {
  set_time_limit(8m)
  tab = open_page(:kept_bay(0), :time_stands_still)
  nudge_swell(tab)
  for steps in ["New coast,Long Strand", "Undo", "Take back"] {
    keep_in_another_tab(tab)
    use_keys(tab, "River", "enter enter")
    expect is_warned(tab) and kept_diary(tab).coast == :skerries
    for control in steps.split(',') { tab.click(control) }
    expect not is_warned(tab) and kept_diary(tab).coast != :skerries
  }

  // One that the browser won't keep replaces nothing.
  keep_in_another_tab(tab)
  tab.set_storage_full(true)
  nudge_swell(tab)
  expect is_warned(tab)
}

test "a tab that slept through another's change warns her as she comes back, while that's true" {
  set_time_limit(8m)
  tab = open_page(:kept_bay(0), :time_stands_still)
  tab.hide()
  keep_in_another_tab(tab, is_heard: false)
  tab.show()
  expect is_warned(tab)

  // Once the browser's data is cleared, there's nothing for Play to replace.
  tab.store(:local, storage_key, none)
  expect not is_warned(tab)
  tab.click("Play")
  expect kept_diary(tab).coast == :bay and not is_warned(tab)
}
