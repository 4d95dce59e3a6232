// A rhythm is a list of actions, each of which starts when the one before it ends.

import ./difficulty { Ticks }
import ./movement { Footing, Strength, Tick }

// The hero keeps running through a rest, which is a breather on level ground under open sky. On
// its first tick, the hero takes up the curve's speed.
pub type Move = run | jump(Leap) | rest

pub data Leap {
  strength: Strength,
  // How far the landing is above the takeoff. It's negative for a drop.
  rise: Int,
  // Ticks to add to the narrowest window that the difficulty allows, as far as the arc has room.
  extra_slack: Tick,
}

// A jump is pressed on its action's first tick. The hero runs for whatever time is left.
pub data Action { move: Move, ticks: Ticks, has_ceiling: Bool = false }
  where not (has_ceiling and move is :rest), "a rest can't have a ceiling"

pub fn Action.run(ticks: Ticks, has_ceiling: Bool = false) -> Action {
  Action { move: :run, ticks, has_ceiling }
}

pub fn Action.jump(
  ticks: Ticks,
  rise: Int = 0,
  strength: Strength = :full,
  extra_slack: Tick = 0,
  has_ceiling: Bool = false,
) -> Action {
  Action { move: :jump(Leap { strength, rise, extra_slack }), ticks, has_ceiling }
}

pub fn Action.rest(ticks: Ticks) -> Action { Action { move: :rest, ticks } }

// An action at its place in a course.
pub data Cue { start: Footing, action: Action }
