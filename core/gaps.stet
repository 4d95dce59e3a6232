// What it means for a section's jumps to keep to a gap limit. Only claims use these terms.

import ./arc { Arc }
import ./constraints { Constraints }
import ./jump { Jump, gap_width }
import ./movement { Hero, Length, Strength }
import ./rhythm { Cue, Leap }

pub spec fn keeps_to_limit(jumps: [Jump], gap_limit: Length?) -> Bool {
  every jump in jumps { is_within_limit(jump, gap_limit) }
}

pub spec fn is_within_limit(jump: Jump, gap_limit: Length?) -> Bool {
  limit = gap_limit else return true
  jump.gap() <= limit
}

pub spec fn widens_only_as_needed(jumps: [Jump], cues: [Cue], constraints: Constraints) -> Bool {
  every cue in cues {
    every jump in jumps {
      if jump.tick == cue.start.tick and cue.action.move is :jump(leap) {
        has_least_window(jump, leap, constraints)
      }
    }
  }
}

// Whether the window is the one that the curve and the leap ask for, or else is wider, and with one
// tick less the gap would be over the limit.
pub spec fn has_least_window(jump: Jump, leap: Leap, constraints: Constraints) -> Bool {
  min_window = constraints.curve.at(jump.tick).min_window
  asked = min(min_window + leap.extra_slack, jump.arc.widest_window())
  jump.window() == asked
    or (jump.window() > asked
      and constraints.gap_limit is some(limit)
      and jump.gap() + jump.start.arrival_speed > limit)
}

// Whether each climb from height 0 or above is matched by a drop that can keep to the limit.
pub spec fn climbs_can_be_undone(jumps: [Jump], gap_limit: Length?) -> Bool {
  every jump in jumps {
    (arc, start) = (jump.arc, jump.start)
    start.y < 0 or allows_drop(arc.hero, gap_limit, arc.strength, arc.rise(), start.arrival_speed)
  }
}

// Whether a drop of this depth, if there is one, has a narrowest gap that's within the limit.
pub spec fn allows_drop(
  hero: Hero,
  gap_limit: Length?,
  strength: Strength,
  depth: Int,
  speed: Length,
) -> Bool {
  limit = gap_limit else return true
  if depth > 0 and Arc(hero, strength, -depth) returns drop {
    gap_width(drop, speed, drop.widest_window()) <= limit
  } else {
    true
  }
}
