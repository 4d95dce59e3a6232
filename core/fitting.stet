// What it means for a curve or a rhythm to fit a hero. Only claims use these terms.

import ./arc { Arc }
import ./difficulty { Curve }
import ./movement { Hero, Strength, Tick, max_length, max_tick }
import ./rhythm { Action, Leap }

// Whether a full, level jump has room for every window that the curve asks for, and no speed is
// over the limit.
pub spec fn is_playable(hero: Hero, curve: Curve) -> Bool {
  every point in curve.points {
    point.difficulty.min_window <= widest_window(hero, :full, 0)
      and point.difficulty.speed_for(hero) <= max_length
  }
}

// Whether action can start at this tick, when the hero has been running at this speed since the
// tick `settled`.
pub spec fn fits(
  hero: Hero,
  curve: Curve,
  action: Action,
  tick: Int,
  speed: Int,
  settled: Int,
) -> Bool {
  if tick < 0 or tick + action.ticks > max_tick { return false }
  :jump(leap) = action.move else return true
  window = window_for(hero, curve, leap, tick)
  run_up = tick - (window - 1) / 2 - settled
  window >= curve.at(tick).min_window
    and run_up * speed >= hero.width
    and settled_after(hero, curve, action, tick, speed, settled) <= tick + action.ticks
}

pub spec fn speed_after(hero: Hero, curve: Curve, action: Action, tick: Int, speed: Int) -> Int {
  if action.move is :rest and 0 <= tick <= max_tick {
    curve.at(tick).speed_for(hero)
  } else {
    speed
  }
}

// The tick since which the hero is sure to have been on the ground at one speed, once action is
// over.
pub spec fn settled_after(
  hero: Hero,
  curve: Curve,
  action: Action,
  tick: Int,
  speed: Int,
  settled: Int,
) -> Int {
  if not (0 <= tick <= max_tick) { return settled }
  if speed_after(hero, curve, action, tick, speed) != speed { return tick }
  :jump(leap) = action.move else return settled
  tick + window_for(hero, curve, leap, tick) / 2 + air_ticks(hero, leap.strength, leap.rise)
}

spec fn window_for(hero: Hero, curve: Curve, leap: Leap, tick: Tick) -> Int {
  min(curve.at(tick).min_window + leap.extra_slack, widest_window(hero, leap.strength, leap.rise))
}

// These two are 0 for a jump that has no arc.

pub spec fn widest_window(hero: Hero, strength: Strength, rise: Int) -> Int {
  if Arc(hero, strength, rise) returns arc { arc.widest_window() } else { 0 }
}

spec fn air_ticks(hero: Hero, strength: Strength, rise: Int) -> Int {
  if Arc(hero, strength, rise) returns arc { arc.ticks() } else { 0 }
}
