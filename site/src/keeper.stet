// Keeps the page's diary in the browser, and decides when. It's one text, so what's kept is always
// one tab's whole history.
import json
import widgets/toasts
import ./play
import ./rules/diary { Diary }
import ./steering

pub const storage_key = "history"

// What this tab last read or wrote. Anything else there is another tab's.
var last_seen = Storage.get(:local, storage_key)
var has_warned = false

// play.stet calls this as the page starts. The two files import each other, so `last_seen` may not
// have its value yet. It gets the same text, since nothing waits in between.
pub fn kept_diary() -> Diary? { Diary.read(try Storage.get(:local, storage_key)) }

// What's in the browser now. There's `nothing` once she has cleared its data.
type Kept = as_last_seen | anothers | nothing

fn look() -> Kept {
  text = Storage.get(:local, storage_key)
  if text == @last_seen { :as_last_seen } else if text is none { :nothing } else { :anothers }
}

pub var is_anothers_kept = false

// A tab that's frozen, or that she has gone back to, has missed the other tabs' writes.
task watch_other_tabs {
  loop {
    await Window.wait_for(["storage", "visibilitychange", "pageshow"])
    @is_anothers_kept = look() == :anothers
  }
}

// ## Three ways to keep it

// This is for a change, Take back, New coast and Undo, which make this the tab whose history is
// kept. app.stet claims that nothing else calls it without looking first.
pub fn keep_even_over_anothers() {
  if not play.is_ready { return }

  text = json.encode(play.history.diary)
  if Storage.set(:local, storage_key, text) {
    (@last_seen, @is_anothers_kept) = (text, false)
  } else if not replace(edit @has_warned, true) {
    toasts.show(
      "This browser won't keep your coast's history, so a reload will lose it.",
      duration: 10s,
    )
  }
}

// This is for Play and Fast. They only watch, so they leave another tab's history alone. But she
// has chosen to go on with this coast, so they keep it again if the browser's data was cleared.
pub fn keep_unless_anothers() {
  claim before keep_even_over_anothers() { last look returned found and found != :anothers }

  if look() != :anothers { keep_even_over_anothers() }
}

// This is for the tasks below. She hasn't asked for anything, so they neither replace another tab's
// history nor put back one that she has cleared.
fn keep_if_still_ours() {
  claim before keep_even_over_anothers() { last look returned :as_last_seen }

  if look() == :as_last_seen { keep_even_over_anothers() }
}

// ## When it's kept without her asking

task keep_each_season {
  run while play.is_ready
  restart on play.history.last_stop(), play.speed

  keep_if_still_ours()
}

// A drag has too many acts to keep each one as it comes.
task keep_after_drag {
  run while play.is_ready
  restart on play.history.diary.script.size, play.history.diary.script.last()

  await sleep(300ms)
  keep_if_still_ours()
}

task keep_on_leaving {
  run while play.is_ready

  loop {
    await Window.wait_for(["pagehide", "visibilitychange"])
    steering.follow_aim()
    keep_if_still_ours()
  }
}
