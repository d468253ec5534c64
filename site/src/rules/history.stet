// A coast with its history: the instant that's shown, and what the walker can do from there.
import ./diary { Act, Deed, Diary, Instant }
import ./replay { Replay, is_grown }
import ./world { World, ticks_per_season }

// The other coast may take this many steps for each of hers, since it has acts that hers has
// dropped.
const other_pace = 3

// `chosen` is the instant to show, or none for the latest. `mine` grows the diary's coast, and
// `other` the one that Take back would bring back. Those two only save work, and may lag behind.
// `is_changing` is true while the next act would belong to the latest change.
pub type History {
  pub readonly diary: Diary,
  pub readonly chosen: Instant? = none,
  pub readonly is_changing: Bool = false,
  pub readonly is_comparing: Bool = false,
  mine: Replay,
  other: Replay? = none,
}
  claim @mine.follows(@diary.coast, @diary.script)
  claim if @other is some(other) {
    not @diary.changes.is_empty() and other.follows(@diary.coast, @diary.earlier_script())
  }
  claim if @is_changing { @chosen is none and not @diary.changes.is_empty() }
  // Looking back and comparing never alter the history. `step` says that a replay doesn't.
  claim every pub method except [step, act, take_back] { identical(@diary, old @diary) }

// It has still to catch up with whatever is in the diary.
pub fn History.new(take diary: Diary) -> History {
  History { diary, mine: Replay(diary.coast, diary.script) }
}

pub fn History.world(self) -> read World {
  // However it was reached, it's the very world that the diary grows by that instant.
  claim if @is_at_goal() {
    result.ticks == @goal().ticks and is_grown(result, @diary.coast, @diary.script, @goal().acts)
  }

  @mine.world()
}

pub fn History.goal(self) -> Instant { @chosen else @diary.latest() }

pub fn History.is_at_goal(self) -> Bool { @mine.instant() == @goal() }

// The last season that has been grown so far.
pub fn History.furthest_season(self) -> Int { @mine.furthest().ticks / ticks_per_season }

// ## Catching up

pub fn History.is_behind(self) -> Bool {
  not @is_at_goal() or @is_other_behind() or @mine.furthest() != @diary.latest()
}

// Works for about as long as `effort` ticks take. What's to be shown comes first.
pub fn History.catch_up(edit self, effort: Int) {
  var left = effort
  while left > 0 and @is_behind() {
    left -= if not @is_at_goal() {
      @mine.step_toward(@goal())
    } else if @is_other_behind() {
      @step_other()
    } else {
      @mine.step_ahead()
    }
  }
}

// This is enough for a stop, or the next instant of a replay.
fn History.follow_goal(edit self) {
  @mine.step_toward(@goal())
  for _ in 0..other_pace {
    if @is_at_goal() and @is_other_behind() { _ = @step_other() }
  }
}

// ## The timeline

// The seasons' stops are numbered from 0, and this one follows them.
pub fn History.last_stop(self) -> Int { @diary.end / ticks_per_season + 1 }

// Partway through a season, this is that season's stop.
pub fn History.stop(self) -> Int {
  if @chosen is some(instant) { instant.ticks / ticks_per_season } else { @last_stop() }
}

// Choosing a stop past either end chooses that end.
pub fn History.go_to(edit self, stop: Int) {
  @is_changing = false
  @chosen = if stop < @last_stop() {
    diary.start_of(@diary.script, max(stop, 0) * ticks_per_season)
  } else {
    none
  }

  @follow_goal()
}

pub fn History.is_act_due(self) -> Bool { diary.act_due(@diary.script, @goal()) is not none }

// Replays the next act if that's due, and otherwise lets a tick pass.
pub fn History.step(edit self) {
  claim if old @goal() != old @diary.latest() { identical(@diary, old @diary) }
  claim identical(@diary.script, old @diary.script)
    and identical(@diary.changes, old @diary.changes)

  now = @goal()
  if now == @diary.latest() { @diary.add_tick() }
  @choose(
    if diary.act_due(@diary.script, now) is none {
      Instant { ..now, ticks: now.ticks + 1 }
    } else {
      Instant { ..now, acts: now.acts + 1 }
    }
  )
}

fn History.choose(edit self, instant: Instant) {
  proved require not @is_changing or instant == @diary.latest()

  @chosen = if instant == @diary.latest() { none } else { instant }
  @follow_goal()
}

// ## Changes

// The next act will begin a new change.
pub fn History.end_change(edit self) { @is_changing = false }

// Fails if the coast refuses the deed.
pub fn History.act(edit self, deed: Deed) {
  require @is_at_goal()
  spec made = Act { ticks: old @goal().ticks, deed }

  // All that came before it stays, but for a turn that this one replaces. diary.stet has that rule,
  // and this spells it out again so as to check it.
  spec replaces_turn = old @is_changing
    and deed is :turn(_)
    and (old @diary.script).last() is some(last)
    and last.deed is :turn(_)
    and last.ticks == made.ticks
  spec kept = old @goal().acts - (if replaces_turn { 1 } else { 0 })
  claim if fails { identical(self, old self) }
  claim if succeeds {
    identical(@diary.script, (old @diary.script)[..kept] + [made]) and @diary.end == made.ticks
  }

  // Take back then gives the history that there was before the change's first act.
  claim if succeeds {
    identical(
      @diary.taken_back(),
      if old @is_changing { old @diary.taken_back() } else { old @diary },
    )
  }

  claim if succeeds and not old @is_changing { @diary.changes.last()?.from == old @goal() }

  deed.check_allowed(@world())
  var fork = @goal()
  if @is_changing {
    fork = @diary.continue_change(deed)
  } else {
    (@other, @is_changing) = (@mine, true)
    @diary.begin_change(fork, deed)
  }

  @mine.branch(fork, @diary.script, may_fork_again: @diary.can_replace_turn())
  @chosen = none
  @follow_goal()
}

pub fn History.take_back(edit self) {
  claim identical(@diary, old @diary.taken_back())
  claim if old @diary.changes.last() is some(change) { @goal() == change.from }

  change = @diary.changes.last() else return
  from = change.from
  @mine = @take_other(from)
  (@diary, @is_changing) = (@diary.taken_back(), false)
  if @diary.changes.is_empty() { @is_comparing = false }

  // Compare may have grown it further than it had ever been.
  @mine.branch(@diary.latest(), @diary.script)
  @choose(from)
}

// The two coasts are the same up to the `fork`, where the latest change began.
fn History.take_other(edit self, fork: Instant) -> Replay {
  proved require @diary.changes.last()?.from == fork
  claim result.follows(@diary.coast, @diary.earlier_script())

  if @other.take() is some(other) { return other }

  var other = @mine
  other.branch(fork, @diary.taken_back().script)
  other
}

// ## Compare

pub fn History.set_comparing(edit self, is_on: Bool) {
  @is_comparing = is_on and not @diary.changes.is_empty()
  @follow_goal()
}

// The coast that Take back would bring back, at the moment that's shown, once Compare has grown it.
pub fn History.other_world(self) -> read World? {
  claim if result is some(world) {
    world.ticks == @goal().ticks and any acts in 0..=@diary.earlier_script().size {
      is_grown(world, @diary.coast, @diary.earlier_script(), acts)
    }
  }

  (other, change) = (try @other, try @diary.changes.last())
  is_ready = @is_comparing and @is_at_goal() and other.instant() == @match_goal(other, change.from)
  if is_ready { other.world() } else { none }
}

fn History.is_other_behind(self) -> Bool { @is_comparing and @other_world() is none }

// The instant of the other coast that's as old as hers. In its last tick, it has had only the acts
// that both coasts have.
fn History.match_goal(self, other: Replay, fork: Instant) -> Instant {
  (goal, start) = (@goal(), diary.start_of(other.script, @goal().ticks))
  Instant { ..start, acts: max(start.acts, min(goal.acts, fork.acts)) }
}

// Returns the effort.
fn History.step_other(edit self) -> Int {
  fork = @diary.changes.last()?.from else panic("there's no change to compare")
  var other = @take_other(fork)
  effort = other.step_toward(@match_goal(other, fork))
  @other = other
  effort
}
