// Turns the swell. While time runs, it holds back most of a drag's turns, since a reload has to
// work out the waves again for each one.
import ./changes
import ./play
import ./rules/grid { Point }

// While time runs, the waves follow a drag only once in this many ticks.
const ticks_per_turn = 12

// The bearing that she has turned the swell to, until the waves follow. It belongs to the change
// that's under way, and only waits while time runs. `follow_aim` says what keeps that so.
var turn_due: F64? = none
tested claim @turn_due is none or (play.history.is_changing and play.speed != :paused)

pub live aim = @turn_due else play.world.swell

// Turns the swell so that it travels this way.
pub fn send_swell(heading: Point) { turn_swell((-heading.x).atan2(heading.y).to_degrees()) }

pub fn turn_swell(degrees: F64) {
  bearing = degrees - (degrees / 360.0).floor() * 360.0
  if play.speed != :paused and is_too_soon_to_turn() {
    @turn_due = bearing
  } else {
    @turn_due = none
    changes.make(:turn(bearing))
  }
}

// A turn in the same tick as the last costs nothing, since it takes that one's place.
fn is_too_soon_to_turn() -> Bool {
  ticks = play.history.diary.ticks_since_turn() else return false
  play.history.is_changing and 0 < ticks < ticks_per_turn
}

// Has the waves follow her at once. It does nothing if no turn is due, so it's always safe to call.
//
// A new action must call it before it sets the speed, ends the change, goes to another moment or
// swaps the history. Otherwise the turn would be lost, or become a change of its own. Only
// play.stet can do those things, and its functions for them already call this.
//
// A new control that steers should call it as she lets go, so that the waves don't lag behind her.
// Leaving the page counts as letting go.
pub fn follow_aim() {
  bearing = @turn_due.take() else return
  play.record(:turn(bearing)) catch _ { panic("a turn is never refused") }
}

// This is called as time passes, so that the waves follow even if she holds still.
pub fn follow_aim_if_due() {
  if not is_too_soon_to_turn() { follow_aim() }
}

// Take back calls this in place of `follow_aim`, since the turn goes with the rest of its change.
pub fn drop_aim() { @turn_due = none }
