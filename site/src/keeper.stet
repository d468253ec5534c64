// Keeps the diary in the browser. It's one text, so what's kept is always one tab's whole history.
import json
import widgets/toasts
import ./rules/diary { Diary }

pub const storage_key = "history"

// What this tab last read or wrote. Anything else there is another tab's.
var last_seen = Storage.get(:local, storage_key)
var has_warned = false

pub fn kept_diary() -> Diary? { Diary.read(try @last_seen) }

// What's in the browser now. There's `nothing` once she has cleared its data.
pub type Kept = as_last_seen | anothers | nothing

pub fn look() -> Kept {
  text = Storage.get(:local, storage_key)
  if text == @last_seen { :as_last_seen } else if text is none { :nothing } else { :anothers }
}

pub var is_anothers_kept = false

// A tab that's frozen, or that she has gone back to, has missed the other tabs' writes.
task watch_other_tabs {
  loop {
    await Window.wait_for(["storage", "visibilitychange", "pageshow"])
    @is_anothers_kept = look() == :anothers
  }
}

// Takes the place of whatever was kept.
pub fn keep(diary: Diary) {
  text = json.encode(diary)
  if Storage.set(:local, storage_key, text) {
    (@last_seen, @is_anothers_kept) = (text, false)
  } else if not replace(edit @has_warned, true) {
    toasts.show(
      "This browser won't keep your coast's history, so a reload will lose it.",
      duration: 10s,
    )
  }
}

// The same, unless another tab has kept its own since.
pub fn keep_up(diary: Diary) {
  claim before keep(_) { last look returned :as_last_seen }

  if look() == :as_last_seen { keep(diary) }
}
