// The gap limit. A jump keeps to it by having a wider window, which brings its edges closer.

import ./arc { Arc }
import ./constraints { Constraints }
import ./jump { Jump, gap_width }
import ./movement { Hero, Length }
import ./rhythm { Cue, Leap }

// Widens a window by the fewest ticks that bring its gap within limit. The caller has to see that
// the arc has room for that.
pub fn widen_for_limit(arc: Arc, speed: Length, window: Int, limit: Length) -> Int {
  proved require 1 <= window <= arc.ticks()
  claim result == max(window, window_within(arc.hero, arc.ticks(), speed, limit))

  proof excess_gives_window(arc, speed, window, limit)
  excess = gap_width(arc, speed, window) - limit
  if excess > 0 { window + excess.ceil_div(speed) } else { window }
}

// The terms that claims use.

// Whether the limit leaves room for a level jump at this speed.
pub spec fn can_jump_at(constraints: Constraints, speed: Int) -> Bool {
  limit = constraints.gap_limit else return true
  level_gap(constraints.hero, speed) <= limit
}

// The narrowest gap that a level jump can have.
pub spec fn level_gap(hero: Hero, speed: Int) -> Int { max(hero.width, 2 * speed - hero.width) }

// The narrowest window that keeps a jump's gap within limit.
pub spec fn window_within(hero: Hero, arc_ticks: Int, speed: Int, limit: Length) -> Int {
  if speed < 1 { return 0 }

  // The most ticks that there can be from the latest press until the landing from the earliest.
  crossing = (limit - hero.width + 2 * min(hero.width, speed)).floor_div(speed)
  arc_ticks + 1 - crossing
}

pub spec fn keeps_to_limit(jumps: [Jump], gap_limit: Length?) -> Bool {
  every jump in jumps { is_within_limit(jump, gap_limit) }
}

pub spec fn is_within_limit(jump: Jump, gap_limit: Length?) -> Bool {
  limit = gap_limit else return true
  jump.gap() <= limit
}

pub spec fn widens_only_as_needed(jumps: [Jump], cues: [Cue], constraints: Constraints) -> Bool {
  every cue in cues {
    every jump in jumps {
      if jump.tick == cue.start.tick and cue.action.move is :jump(leap) {
        has_least_window(jump, leap, constraints)
      }
    }
  }
}

// Whether the window is the one that the curve and the leap ask for, or else is wider, and with one
// tick less the gap would be over the limit.
pub spec fn has_least_window(jump: Jump, leap: Leap, constraints: Constraints) -> Bool {
  min_window = constraints.curve.at(jump.tick).min_window
  asked = min(min_window + leap.extra_slack, jump.arc.widest_window())
  jump.window() == asked
    or (jump.window() > asked
      and constraints.gap_limit is some(limit)
      and jump.gap() + jump.start.arrival_speed > limit)
}

// How far a gap is over the limit says how many ticks its window lacks.
pub proof fn excess_gives_window(arc: Arc, speed: Length, window: Int, limit: Length) {
  spec excess = gap_width(arc, speed, window) - limit
  spec needed = window_within(arc.hero, arc.ticks(), speed, limit)

  require 1 <= window <= arc.ticks()

  claim (excess > 0) == (window < needed)
  claim if excess > 0 { window + excess.ceil_div(speed) == needed }
}
