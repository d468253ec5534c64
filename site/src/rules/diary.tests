import vectors { vec2 }

fn pass_ticks(edit diary: Diary, ticks: Int) {
  for _ in 0..ticks { diary.add_tick() }
}

// A drag from tick 10 to tick 20, and a key at tick 50.
fn two_changes() -> Diary {
  var diary = Diary(:bay)
  pass_ticks(edit diary, 10)
  diary.begin_change(diary.latest(), :turn(1.0))
  pass_ticks(edit diary, 10)
  diary.continue_change(:turn(2.0))
  pass_ticks(edit diary, 30)
  diary.begin_change(diary.latest(), :turn(3.0))
  pass_ticks(edit diary, 40)
  diary
}

fn marks(diary: Diary) -> List<Int> { diary.first_acts().map(act => act.ticks) }

test "a tick starts before the acts that were made in it" {
  diary = two_changes()
  expect [0, 10, 11, 20, 21, 50, 51].map(ticks => start_of(diary.script, ticks).acts)
    == [0, 0, 1, 1, 2, 2, 3]
  expect diary.latest() == Instant { ticks: 90, acts: 3 } and marks(diary) == [10, 50]
}

test "a change in the middle of a drag drops the rest of it, and all that followed" {
  var diary = two_changes()
  diary.begin_change(start_of(diary.script, 15), :turn(4.0))
  expect diary.script.map(act => act.deed) == [Deed.turn(1.0), Deed.turn(4.0)]
  expect diary.end == 15 and marks(diary) == [10, 15]

  diary.begin_change(start_of(diary.script, 10), :turn(5.0))
  expect marks(diary) == [10] and diary.script[0].deed == :turn(5.0)
}

test "changes are taken back in the order that they were made, each with the years that it dropped" {
  var diary = two_changes()
  diary.begin_change(start_of(diary.script, 5), :turn(4.0))
  pass_ticks(edit diary, 200)
  for (end, ticks) in [(90, [10, 20, 50].list()), (50, [10, 20].list()), (10, List<Int>())] {
    diary = diary.taken_back()
    expect diary.end == end and diary.script.map(act => Int(act.ticks)) == ticks
  }

  expect diary.changes.is_empty() and diary.taken_back() == diary
}

test "a diary reads back to the last digit" {
  var diary = two_changes()
  (from, to) = (vec2(0.1 + 0.2, 1.0 / 3.0), vec2(-1e-9, 191.99999999999997))
  diary.begin_change(start_of(diary.script, 15), :jetty(from, to))
  diary.continue_change(:river([to, from]))
  diary.continue_change(:turn(360.0 / 7.0))
  diary.begin_change(diary.latest(), :barge(from))
  expect Diary.read(json.encode(diary)) == diary
}

test "a diary that was kept before there were barges still opens" {
  text = `{"coast":"bay","script":[{"ticks":10,"deed":{"turn":1}},`
    + `{"ticks":15,"deed":{"jetty":[{"x":80,"y":88},{"x":80.5,"y":68}]}},`
    + `{"ticks":15,"deed":{"river":[{"x":7,"y":8}]}},`
    + `{"ticks":15,"deed":{"headland":[{"x":1,"y":2},{"x":3,"y":4}]}}],"end":15,"changes":[`
    + `{"from":{"ticks":10,"acts":0},"dropped":[],"earlier_end":10},`
    + `{"from":{"ticks":50,"acts":2},"dropped":[],"earlier_end":50},`
    + `{"from":{"ticks":15,"acts":1},"dropped":[{"ticks":20,"deed":{"turn":2}},`
    + `{"ticks":50,"deed":{"turn":3}}],"earlier_end":90}]}`
  diary = Diary.read(text) else panic("the diary can't be read")
  expect json.encode(diary) == text and marks(diary) == [10, 15]
}

test "a diary with a barge off the map isn't read" {
  var diary = two_changes()
  diary.begin_change(diary.latest(), :barge(vec2(192.0, 40.0)))
  expect Diary.read(json.encode(diary)) is none
}

test "a text that has been spoiled isn't read" {
  var diary = two_changes()
  diary.begin_change(start_of(diary.script, 15), :river([vec2(7.0, 8.0)]))
  text = json.encode(diary)
  expect Diary.read(text) is not none and Diary.read(text[..text.size - 1]) is none

  (good, bad) = each(
    (`"bay"`, `"cove"`),
    (`"end":15`, `"end":14`),
    (`"earlier_end":90`, `"earlier_end":49`),
    (`"ticks":20`, `"ticks":60`),
    (`"ticks":20`, `"ticks":14`),
    (`"ticks":15,"acts":1`, `"ticks":15,"acts":2`),
    (`"ticks":15,"acts":1`, `"ticks":12,"acts":1`),
    (`"ticks":50,"acts":2`, `"ticks":50,"acts":9`),
    (`"changes"`, `"unknown"`),
    (`"x":7`, `"x":7e9`),
    (`"turn":3`, `"turn":3e99`),
  )
  expect text.contains(good) and Diary.read(text.replace(good, bad)) is none
}
