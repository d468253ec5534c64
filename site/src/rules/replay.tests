import vectors { vec2 }
import ./world { are_same }

// A jetty at a season's first instant, and then a drag that crosses into the next season.
const acts: List<Act> = [
  Act { ticks: 90, deed: :jetty(vec2(60.0, 88.0), vec2(60.0, 68.0)) },
  Act { ticks: 175, deed: :turn(300.0) },
  Act { ticks: 175, deed: :turn(20.0) },
  Act { ticks: 185, deed: :turn(330.0) },
]

// The plain way, which starts from bare rock each time.
fn grown_afresh(coast: Coast, script: [Act], to: Instant) -> World {
  var world = World(coast)
  for act in script[..to.acts] {
    while world.ticks < act.ticks { world.tick() }
    act.deed.apply(edit world) catch _ { panic("a refused deed is in the script") }
  }

  while world.ticks < to.ticks { world.tick() }
  world
}

// Returns the effort.
fn go_to(edit replay: Replay, ticks: Size, acts_done: Size) -> Int {
  goal = Instant { ticks, acts: acts_done }
  var effort = 0
  while replay.instant() != goal { effort += replay.step_toward(goal) }
  expect are_same(replay.world(), grown_afresh(:strand, replay.script, goal))
  effort
}

test "any instant can be reached from any other, however few stops are kept" {
  set_time_limit(120s)
  most_stops = each(1, 2, 800)
  var replay = Replay(:strand, acts, most_stops: most_stops)
  for (ticks, acts_done) in [(275, 4), (90, 0), (175, 2), (90, 1), (0, 0), (190, 4), (280, 4)] {
    _ = go_to(edit replay, ticks, acts_done)
  }

  expect replay.stops.size == min(most_stops, 4)
}

test "a season's stop, and the furthest instant, are each a single step away" {
  set_time_limit(120s)
  var replay = Replay(:strand, acts)
  _ = go_to(edit replay, 280, 4)
  for (ticks, acts_done) in [(90, 0), (270, 4), (0, 0), (180, 3), (280, 4)] {
    expect go_to(edit replay, ticks, acts_done) <= survey_effort
  }
}

test "a branch keeps nothing of the future that it left" {
  set_time_limit(120s)
  var replay = Replay(:strand, acts)
  _ = go_to(edit replay, 280, 4)
  _ = go_to(edit replay, each(0, 80, 90), 0)
  replay.branch(Instant { ticks: 85, acts: 0 }, [Act { ticks: 85, deed: :turn(10.0) }])
  for ticks in [200, 90, 180] { _ = go_to(edit replay, ticks, 1) }
}

test "the coast can grow on out of sight" {
  var replay = Replay(:strand, acts)
  _ = go_to(edit replay, 20, 0)
  for _ in 0..100 { _ = replay.step_ahead() }
  expect go_to(edit replay, 20, 0) == 0 and go_to(edit replay, 119, 1) == 0
}
