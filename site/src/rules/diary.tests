fn pass_ticks(edit diary: Diary, ticks: Int) {
  for _ in 0..ticks { diary.add_tick() }
}

// A drag from tick 10 to tick 20, and a key at tick 50.
fn two_changes() -> Diary {
  var diary = Diary(:bay)
  pass_ticks(edit diary, 10)
  diary.begin_change(diary.latest(), :turn(1.0))
  pass_ticks(edit diary, 10)
  diary.continue_change(:turn(2.0))
  pass_ticks(edit diary, 30)
  diary.begin_change(diary.latest(), :turn(3.0))
  pass_ticks(edit diary, 40)
  diary
}

fn marks(diary: Diary) -> List<Int> { diary.first_acts().map(act => act.ticks) }

test "a tick starts before the acts that were made in it" {
  diary = two_changes()
  expect [0, 10, 11, 20, 21, 50, 51].map(ticks => start_of(diary.script, ticks).acts)
    == [0, 0, 1, 1, 2, 2, 3]
  expect diary.latest() == Instant { ticks: 90, acts: 3 } and marks(diary) == [10, 50]
}

test "a change in the middle of a drag drops the rest of it, and all that followed" {
  var diary = two_changes()
  diary.begin_change(start_of(diary.script, 15), :turn(4.0))
  expect diary.script.map(act => act.deed) == [Deed.turn(1.0), Deed.turn(4.0)]
  expect diary.end == 15 and marks(diary) == [10, 15]

  diary.begin_change(start_of(diary.script, 10), :turn(5.0))
  expect marks(diary) == [10] and diary.script[0].deed == :turn(5.0)
}

test "changes are taken back in the order that they were made, each with the years that it dropped" {
  var diary = two_changes()
  diary.begin_change(start_of(diary.script, 5), :turn(4.0))
  pass_ticks(edit diary, 200)
  for (end, ticks) in [(90, [10, 20, 50].list()), (50, [10, 20].list()), (10, List<Int>())] {
    diary = diary.taken_back()
    expect diary.end == end and diary.script.map(act => Int(act.ticks)) == ticks
  }

  expect diary.changes.is_empty() and diary.taken_back() == diary
}
