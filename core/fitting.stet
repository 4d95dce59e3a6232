// What it means for a curve or a rhythm to fit a hero. Only claims use these terms.

import ./arc { Arc }
import ./constraints { Constraints }
import ./gaps { can_jump_at, window_within }
import ./movement { Footing, Hero, Strength, max_length, max_tick }
import ./rhythm { Action, Leap }

// Whether a full, level jump has room for every window that the curve asks for, and can keep to the
// gap limit at every speed, and no speed is over max_length.
pub spec fn is_playable(constraints: Constraints) -> Bool {
  hero = constraints.hero
  every point in constraints.curve.points {
    point.difficulty.min_window <= widest_window(hero, :full, 0)
      and point.difficulty.speed_for(hero) <= max_length
      and can_jump_at(constraints, point.difficulty.speed_for(hero))
  }
}

// Whether a course that has got as far as `end` can go on from there.
pub spec fn can_go_on(constraints: Constraints, end: Footing) -> Bool {
  is_playable(constraints) and can_jump_at(constraints, end.arrival_speed) and end.is_in_reach()
}

// How the hero comes up to an action, which is all that the action's fit depends on.
pub spec data Approach {
  // The action's first tick.
  tick: Int,
  speed: Int,
  // The tick since which the hero is sure to have been on the ground at that speed.
  settled: Int,
}

// Whether action can come next.
pub spec fn fits(constraints: Constraints, approach: Approach, action: Action) -> Bool {
  end = approach.tick + action.ticks
  if approach.tick < 0 or end > max_tick { return false }
  :jump(leap) = action.move else return true
  can_take_off(constraints, approach, leap) and landing_tick(constraints, approach, leap) <= end
}

// How the hero comes up to whatever follows action.
pub spec fn next_approach(
  constraints: Constraints,
  approach: Approach,
  action: Action,
) -> Approach {
  next = Approach { ..approach, tick: approach.tick + action.ticks }
  if not (0 <= approach.tick <= max_tick) { return next }
  match action.move {
    :run => next
    :jump(leap) => Approach { ..next, settled: landing_tick(constraints, approach, leap) }
    :rest => {
      speed = constraints.curve.at(approach.tick).speed_for(constraints.hero)
      if speed == approach.speed {
        next
      } else {
        Approach { ..next, speed, settled: approach.tick }
      }
    }
  }
}

// Whether the jump's arc has room for the window that it needs, and there's a run-up before that.
pub spec fn can_take_off(constraints: Constraints, approach: Approach, leap: Leap) -> Bool {
  require 0 <= approach.tick <= max_tick

  min_window = constraints.curve.at(approach.tick).min_window
  window = window_for(constraints, approach, leap)
  run_up = approach.tick - (window - 1) / 2 - approach.settled
  min_window <= window <= widest_window(constraints.hero, leap.strength, leap.rise)
    and run_up * approach.speed >= constraints.hero.width
}

// When the hero has landed from the latest press.
pub spec fn landing_tick(constraints: Constraints, approach: Approach, leap: Leap) -> Int {
  require 0 <= approach.tick <= max_tick

  window = window_for(constraints, approach, leap)
  approach.tick + window / 2 + air_ticks(constraints.hero, leap.strength, leap.rise)
}

// The window that a jump needs. For the sake of its gap, that may be more than its arc has room
// for.
spec fn window_for(constraints: Constraints, approach: Approach, leap: Leap) -> Int {
  require 0 <= approach.tick <= max_tick

  hero = constraints.hero
  min_window = constraints.curve.at(approach.tick).min_window
  asked = min(min_window + leap.extra_slack, widest_window(hero, leap.strength, leap.rise))
  limit = constraints.gap_limit else return asked
  max(asked, window_within(hero, air_ticks(hero, leap.strength, leap.rise), approach.speed, limit))
}

// These two are 0 for a jump that has no arc.

pub spec fn widest_window(hero: Hero, strength: Strength, rise: Int) -> Int {
  if Arc(hero, strength, rise) returns arc { arc.widest_window() } else { 0 }
}

spec fn air_ticks(hero: Hero, strength: Strength, rise: Int) -> Int {
  if Arc(hero, strength, rise) returns arc { arc.ticks() } else { 0 }
}
