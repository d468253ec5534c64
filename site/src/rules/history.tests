import json
import vectors { vec2 }
import ./coasts { Coast }
import ./grid
import ./effect { Effect, hectares }
import ./weather
import ./world { BargeRefusal, RiverRefusal, are_same }

const jetty = Deed.jetty(vec2(80.0, 88.0), vec2(80.0, 68.0))
const river_at_sea = Deed.river([vec2(60.0, 30.0), vec2(90.0, 30.0)])

fn season_of(year: Int, quarter: weather.Quarter) -> Int { (year - 1) * 4 + Int(quarter) }

fn spring(year: Int) -> Int { season_of(year, :spring) }

fn settle(edit history: History) { history.catch_up(Int.max_value()) }

fn play_to(edit history: History, season: Int) {
  while history.world().season() < season { history.step() }
}

fn left_alone(coast: Coast, seasons: Int) -> History {
  var history = History(Diary(coast))
  play_to(edit history, seasons)
  history
}

fn change(edit history: History, deed: Deed) {
  history.end_change()
  history.act(deed)
}

fn reloaded(history: History) -> History {
  History(Diary.read(json.encode(history.diary)) else panic("the diary can't be read"))
}

fn figures(history: History) -> [Int; 4] {
  budget = history.world().shore.budget().in_cubic_meters()
  [budget.supplied, budget.in_ridges, budget.in_transit, budget.lost]
}

test "Hook Bay's earlier years come back, and its lagoon closes in the summer of year 12" {
  set_time_limit(240s)
  var history = left_alone(:bay, spring(16))
  for _ in 0..40 { history.step() }
  (as_left, diary_as_left) = (copy history.world(), copy history.diary)

  history.go_to(season_of(12, :summer))
  expect history.world().waves.waters.lagoons == 0
  history.go_to(history.stop() + 1)
  expect history.world().waves.waters.lagoons == 1

  history.go_to(spring(4))
  expect figures(history) == [504_000, 427_848, 65_633, 10_519]
  place = vec2(92.0, 78.5)
  expect history.world().season_at(place) is none and as_left.season_at(place) is not none
  expect history.world().shore.ground.fullness(place) == 0.0

  history.go_to(history.last_stop())
  expect are_same(history.world(), as_left) and history.diary == diary_as_left
}

// The figures after each tick, up to the start of a season.
fn figures_on_the_way(edit history: History, season: Int) -> List<[Int; 4]> {
  var found = List<[Int; 4]>()
  while history.world().season() < season {
    is_tick = not history.is_act_due()
    history.step()
    if is_tick { found.push(figures(history)) }
  }

  found
}

test "a replay of ten years has the first time's figures at every tick" {
  set_time_limit(240s)
  var history = History(Diary(:strand))
  var first_time = figures_on_the_way(edit history, 3)
  for k in 0..2 * ticks_per_season {
    if k % 7 == 0 { history.act(:turn(F64(k * 2))) }
    history.step()
    first_time.push(figures(history))
  }

  change(edit history, :headland(vec2(100.0, 70.0), vec2(104.0, 80.0)))
  first_time += figures_on_the_way(edit history, 9)
  change(edit history, :river([vec2(120.0, 115.0), vec2(120.0, 80.0)]))
  first_time += figures_on_the_way(edit history, spring(10))
  as_left = copy history.diary

  history.go_to(0)
  expect figures_on_the_way(edit history, spring(10)) == first_time
  expect history.diary == as_left and as_left.first_acts().map(act => act.ticks) == [270, 450, 810]
}

test "a change in the past drops the later years, and Take back brings them back" {
  set_time_limit(240s)
  var history = left_alone(:strand, spring(12))
  as_left = copy history.world()
  history.go_to(spring(5))
  expect history.act(river_at_sea) fails RiverRefusal.all_at_sea
  expect history.last_stop() == spring(12) + 1 and history.diary.changes.is_empty()

  change(edit history, jetty)
  expect history.last_stop() == spring(5) + 1 and history.stop() == history.last_stop()
  history.go_to(spring(5))
  expect history.world().jetties.is_empty()
  history.go_to(history.last_stop())
  expect history.world().jetties.size == 1

  play_to(edit history, spring(7))
  history.take_back()
  expect not history.is_behind() and history.stop() == spring(5)
  expect history.world().season() == spring(5) and history.world().jetties.is_empty()
  history.go_to(history.last_stop())
  expect are_same(history.world(), as_left)
}

test "once every change is taken back, the coast grows as if she'd touched nothing" {
  set_time_limit(240s)
  var history = left_alone(:bay, spring(7))
  bare = copy history.world().shore.ground.rock
  change(edit history, :headland(vec2(130.0, 40.0), vec2(130.0, 40.0)))
  history.end_change()
  for bearing in [10.0, 90.0, 200.0] { history.act(:turn(bearing)) }

  history.take_back()
  expect history.world().swell == 281.0 and history.world().shore.ground.rock != bare
  history.take_back()
  expect history.world().shore.ground.rock == bare and history.diary.changes.is_empty()
  play_to(edit history, spring(11))
  expect figures(history)[..2] == [1_672_200, 1_540_427]
}

fn compared_at(edit history: History, stop: Int) -> (Text, Text) {
  history.go_to(stop)
  settle(edit history)
  other = history.other_world() else panic("Compare is off")
  effect = Effect.between(history.world().shore.ground, other.shore.ground)
  (hectares(effect.gained), hectares(effect.forgone))
}

test "a jetty gains land to its west, and forgoes about as much to its east" {
  set_time_limit(240s)
  var history = left_alone(:strand, spring(12))
  history.go_to(spring(5))
  change(edit history, jetty)
  play_to(edit history, spring(11) + 1)
  if each(false, true) { history = reloaded(history) }

  history.set_comparing(true)
  expect compared_at(edit history, spring(4)) == ("0.0 ha", "0.0 ha")
  expect compared_at(edit history, spring(7)) == ("8.8 ha", "7.8 ha")
  expect compared_at(edit history, spring(11)) == ("15.6 ha", "15.4 ha")

  other = history.other_world() else panic("Compare is off")
  var west = 0, east = 0
  for cell in 0..grid.cell_count {
    (is_mine, is_other) =
      (history.world().shore.ground.is_land(cell), other.shore.ground.is_land(cell))
    if is_mine and not is_other and cell % grid.width < 78 { west += 1 }
    if is_other and not is_mine and cell % grid.width > 80 { east += 1 }
  }

  expect west > 250 and east > 360
}

test "rock on either coast is neither gained nor forgone" {
  var history = left_alone(:strand, 2)
  change(edit history, :headland(vec2(100.0, 40.0), vec2(100.0, 40.0)))
  history.go_to(1)
  change(edit history, :headland(vec2(140.0, 40.0), vec2(140.0, 40.0)))
  history.set_comparing(true)
  play_to(edit history, 3)

  // The other coast has the island that hers has dropped.
  other = history.other_world() else panic("Compare hasn't kept up")
  expect other.shore.ground.is_rock(grid.cell_at(100, 40))
  expect Effect.between(history.world().shore.ground, other.shore.ground)
    is Effect { gained: 0..=20, forgone: 0..=20 }
}

test "two barges are two changes, which last through a reload and can be taken back" {
  set_time_limit(240s)
  var history = left_alone(:bay, spring(8))
  history.go_to(spring(7))
  expect history.act(:barge(vec2(28.0, 47.0))) fails BargeRefusal.on_land
  expect history.last_stop() == spring(8) + 1 and history.diary.changes.is_empty()

  change(edit history, :barge(vec2(130.0, 40.0)))

  // The supply is 1,066,087.488 m³, which is rounded up.
  expect figures(history) == [1_066_088, 963_520, 76_922, 25_646]
  history.set_comparing(true)
  expect compared_at(edit history, history.last_stop()) == ("2.1 ha", "0.0 ha")
  history.set_comparing(false)
  change(edit history, :barge(vec2(136.0, 40.0)))
  play_to(edit history, spring(12))
  expect history.world().season_at(vec2(130.0, 40.0)) == spring(7)

  as_left = copy history.world()
  history = reloaded(history)
  settle(edit history)
  expect are_same(history.world(), as_left)
  for (stop, fullness) in [(spring(7), 0.0), (spring(7) + 1, 1.0)] {
    history.go_to(stop)
    ground = history.world().shore.ground
    expect [130.0, 136.0].all(x => ground.fullness(vec2(x, 40.0)) == fullness)
  }

  for _ in 0..2 { history.take_back() }
  settle(edit history)
  expect history.world().season() == spring(7) and figures(history)[0] == 1_011_600
}

test "a bank off Long Strand joins the beach, and gains more land than it forgoes" {
  set_time_limit(240s)
  var history = left_alone(:strand, spring(6))
  history.go_to(spring(5))
  liters = history.world().shore.supplied
  change(edit history, :barge(vec2(80.0, 80.0)))
  expect (history.world().shore.supplied - liters + 500) / 1000 == 48_278

  play_to(edit history, spring(7) + 1)
  history.set_comparing(true)
  expect compared_at(edit history, spring(7)) == ("5.4 ha", "2.8 ha")
  expect every y in 78..100 { history.world().shore.ground.is_land(grid.cell_at(80, y)) }
}

// ## A plain model

// It keeps every event, with none for a tick, and a whole copy of itself from before each change.
// `shown` counts the events that have happened on the coast that's shown.
data Tape { events: List<Deed?> = [], shown: Int = 0 }
data Model { tape: Tape = Tape {}, earlier: List<Tape> = [], is_changing: Bool = false }

fn Tape.world(self) -> World {
  var world = World(:strand)
  for event in @events[..@shown] {
    match event {
      some(deed) => deed.apply(edit world) catch _ { panic("it was allowed before") }
      none => world.tick()
    }
  }

  world
}

fn ticks_in(events: [Deed?]) -> Int { events.count(event => event is none) }

fn Model.step(edit self) {
  if @tape.shown == @tape.events.size { @tape.events.push(none) }
  @tape.shown += 1
}

fn Model.go_to(edit self, season: Int) {
  (@tape.shown, @is_changing) = (0, false)
  while @tape.shown < @tape.events.size and ticks_in(@tape.events[..@tape.shown]) < season * 90 {
    @tape.shown += 1
  }
}

fn Model.act(edit self, deed: Deed) {
  if not replace(edit @is_changing, true) {
    @earlier.push(@tape)
  } else if deed is :turn(_) and @tape.events[@tape.shown - 1] is some(:turn(_)) {
    // While no time passes, a drag is one turn.
    @tape.shown -= 1
  }

  @tape.events.truncate(@tape.shown)
  @tape.events.push(deed)
  @tape.shown += 1
}

// The tape that Take back would bring back, played to the moment that's shown.
fn Model.other(self) -> Tape {
  var other = @earlier.last() else panic("there's no change")
  other.shown = min(other.shown, @tape.shown)
  while ticks_in(other.events[..other.shown]) < ticks_in(@tape.events[..@tape.shown]) {
    if other.shown == other.events.size { other.events.push(none) }
    other.shown += 1
  }

  other
}

fn Model.take_back(edit self) {
  @tape = @earlier.pop() else return
  @is_changing = false
}

type Move =
  | play(Steps)
  | go_to(Stop)
  | begin(Tool)
  | drag_on(Tool)
  | take_back
  | compare
  | reload
  | idle

type Steps = u8 where it <= 100
type Stop = u8 where it <= 3
type Tool = turn(u8) | wall(u8) | island(u8) | river(u8) | refused_river | barge(u8)
type Moves = List<Move> where it.size <= 8

fn Tool.deed(self) -> Deed {
  match self {
    :turn(steps) => :turn(F64(steps % 24) * 15.0)
    :wall(x) => :jetty(vec2(F64(x) + 30.0, 88.0), vec2(F64(x) + 30.0, 68.0))
    :island(x) => :headland(vec2(F64(x), 66.0), vec2(F64(x), 66.0))
    :river(x) => :river([vec2(F64(x % 190), 118.0)])
    :refused_river => river_at_sea
    :barge(x) => :barge(vec2(F64(x), 80.0))
  }
}

fn make_move(edit history: History, edit model: Model, move: Move) {
  match move {
    :play(steps) => for _ in 0..steps {
      history.step()
      model.step()
    }
    :go_to(stop) => {
      history.go_to(stop)
      model.go_to(stop)
    }
    :begin(tool) | :drag_on(tool) => {
      if move is :begin(_) {
        history.end_change()
        model.is_changing = false
      }

      history.act(tool.deed()) catch _ { return }
      model.act(tool.deed())
    }
    :take_back => {
      history.take_back()
      model.take_back()
    }
    :compare => history.set_comparing(not history.is_comparing)
    :reload => {
      history = reloaded(history)
      (model.tape.shown, model.is_changing) = (model.tape.events.size, false)
    }
    :idle => history.catch_up(50)
  }
}

fn check_against_model(moves: [Move]) {
  var history = History(Diary(:strand)), model = Model {}
  for move in moves {
    make_move(edit history, edit model, move)
    while not history.is_at_goal() or history.is_other_behind() { history.catch_up(1) }
    expect are_same(history.world(), model.tape.world())
    expect history.diary.end == ticks_in(model.tape.events)
    expect history.diary.changes.size == model.earlier.size
    if history.other_world() is some(other) { expect are_same(other, model.other().world()) }
  }

  settle(edit history)
  history.go_to(history.last_stop())
  expect are_same(history.world(), Tape { ..model.tape, shown: model.tape.events.size }.world())
}

test "whatever she does, the coast that's shown is the one that a plain model grows" (
  moves: Moves,
) {
  set_time_limit(240s)
  check_against_model(moves)
}

test "changes that drop one another are taken back in turn, even after a reload" {
  set_time_limit(240s)
  drag: List<Move> = [:play(80), :begin(:turn(2)), :play(20), :drag_on(:turn(20)), :play(95)]
  inside_it: List<Move> = [:compare, :go_to(1), :play(3), :begin(:wall(9)), :play(100), :play(100)]
  before_it: List<Move> = [:go_to(0), :begin(:island(40)), :go_to(0), :begin(:river(60))]
  back: List<Move> = [:take_back, :take_back, :idle, :take_back, :play(100), :take_back]
  check_against_model(drag + inside_it + before_it + [each(Move.idle, Move.reload)] + back)
}

// ## Drags

// How long she waits for the coast, in the time that a tick takes.
fn wait_for(edit history: History) -> Int {
  var effort = 0
  while not history.is_at_goal() { effort += history.mine.step_toward(history.goal()) }
  effort
}

type Bearings = List<u8> where 1 <= it.size <= 6

test "after any history, a drag in a pause is followed at once, and costs later what one turn does" (
  moves: Moves,
  bearings: Bearings,
) {
  set_time_limit(240s)
  var before = History(Diary(:strand)), model = Model {}
  for move in moves {
    make_move(edit before, edit model, move)
    _ = wait_for(edit before)
  }

  before.end_change()
  var dragged = copy before
  for bearing in bearings {
    dragged.act(:turn(F64(bearing)))
    expect wait_for(edit dragged) == 0 and dragged.world().swell == F64(bearing)
  }

  change(edit before, :turn(dragged.world().swell))
  var after_drag = reloaded(dragged), after_turn = reloaded(before)
  expect wait_for(edit after_drag) == wait_for(edit after_turn)
  expect are_same(after_drag.world(), dragged.world())
}

// Between two surveys, sand may close a river's mouth. The next turn then decides where it cuts
// out.
test "a turn that's replaced leaves no bend in a river" {
  var history = History(Diary(:strand))
  loop {
    history.step()
    expect history.world().season() < 4
    var east = copy history.world(), west = copy history.world()
    east.turn_swell(270.0)
    west.turn_swell(90.0)
    if east.rivers == west.rivers { continue }

    for bearing in [270.0, 90.0] { history.act(:turn(bearing)) }
    expect are_same(history.world(), west)
    return
  }
}

// ## What earlier versions kept

fn figures_of_kept(acts: Str, end: Int) -> [Int; 4] {
  text = `{"coast":"strand","script":[`
    + acts
    + `],"end":`
    + "{end}"
    + `,"changes":[{"from":{"ticks":0,"acts":0},"dropped":[],"earlier_end":0}]}`
  var history = History(Diary.read(text) else panic("the diary can't be read"))
  settle(edit history)
  figures(history)
}

// Before drags were thinned, each move was a turn of its own. The figures are that version's.
test "a history that an earlier version kept has the same figures, unless it has a jetty" {
  set_time_limit(240s)
  acts = List.filled_by(
    300,
    k => `{"ticks":` + "{k / 2}" + `,"deed":{"turn":` + "{270 + k % 7 * 15}" + `}}`,
  )
  island = `{"ticks":150,"deed":{"headland":[{"x":130,"y":50},{"x":140,"y":50}]}}`
  wall = `{"ticks":0,"deed":{"jetty":[{"x":120,"y":60},{"x":150,"y":40}]}}`
  expect figures_of_kept("{acts.join(",")},{island}", 450) == [221_400, 124_109, 89_102, 8_189]
  expect figures_of_kept(wall, 1800)[0] == 859_500
}
