// What it means for a section's jumps to keep to a gap limit. Only claims use these terms.

import ./difficulty { Curve }
import ./jump { Jump }
import ./movement { Length }
import ./rhythm { Cue, Leap }

pub spec fn keeps_to_limit(jumps: [Jump], gap_limit: Length?) -> Bool {
  every jump in jumps { is_within_limit(jump, gap_limit) }
}

pub spec fn is_within_limit(jump: Jump, gap_limit: Length?) -> Bool {
  limit = gap_limit else return true
  jump.gap() <= limit
}

pub spec fn widens_only_as_needed(
  jumps: [Jump],
  cues: [Cue],
  curve: Curve,
  gap_limit: Length?,
) -> Bool {
  every cue in cues {
    every jump in jumps {
      if jump.tick == cue.start.tick and cue.action.move is :jump(leap) {
        has_least_window(jump, leap, curve, gap_limit)
      }
    }
  }
}

// Whether the window is the one that the curve and the leap ask for, or else is wider, and with one
// tick less the gap would be over the limit.
pub spec fn has_least_window(jump: Jump, leap: Leap, curve: Curve, gap_limit: Length?) -> Bool {
  asked = min(curve.at(jump.tick).min_window + leap.extra_slack, jump.arc.widest_window())
  jump.window() == asked
    or (jump.window() > asked
      and gap_limit is some(limit)
      and jump.gap() + jump.start.arrival_speed > limit)
}
