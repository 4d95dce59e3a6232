// A grown phrase has no one-way climb. That's a climb from height 0 or above, where the gap limit
// would refuse a drop of the same size, strength and speed. Such climbs would leave the ground
// stuck at the top of its relief. One that starts in a pit needs no way back.

import ./arc { Arc }
import ./constraints { Constraints }
import ./jump { Jump, gap_width, narrowest_drop_gap }
import ./movement { Footing, Length }

pub fn is_one_way_climb(constraints: Constraints, start: Footing, rise: Int) -> Bool {
  limit = constraints.gap_limit else return false
  rise > 0
    and start.y >= 0
    and narrowest_drop_gap(constraints.hero, start.arrival_speed, rise) > limit
}

// The terms that claims use.

// This goes by each drop's real arc, so that it checks the shortcut that is_one_way_climb takes.
pub spec fn has_no_one_way_climb(jumps: [Jump], gap_limit: Length?) -> Bool {
  limit = gap_limit else return true
  every jump in jumps {
    (arc, start) = (jump.arc, jump.start)
    if arc.rise() > 0 and start.y >= 0 and Arc(arc.hero, arc.strength, -arc.rise()) returns drop {
      gap_width(drop, start.arrival_speed, drop.widest_window()) <= limit
    }
  }
}
