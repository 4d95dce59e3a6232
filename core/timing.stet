// What it means for a section's jumps, ground and speeds to follow its rhythm. Only claims use
// these terms.

import ./constraints { Constraints }
import ./jump { Jump }
import ./movement { Footing }
import ./rhythm { Cue }
import ./section { run_start }
import ./speeds { SpeedChange, is_on_track, speed_on }

pub spec fn follows_rhythm(start: Footing, jumps: [Jump], cues: [Cue], end: Footing) -> Bool {
  is_unbroken(start, cues, end)
    and keeps_time(jumps, cues)
    and (every cue in cues {
      every jump in jumps { agrees_with(jump, cue) }
    })
    and every cue in cues { is_on_ground(cue.start, start, jumps) }
}

// Whether the first cue is at start, and each one leads to the next, or the last of them to end.
spec fn is_unbroken(start: Footing, cues: [Cue], end: Footing) -> Bool {
  (cues.first()?.start else end) == start and every index, cue in cues {
    next = cues.get(index + 1)?.start else end
    rise = if cue.action.move is :jump(leap) { leap.rise } else { 0 }
    next.tick == cue.start.tick + cue.action.ticks
      and next.x == cue.start.x + cue.action.ticks * next.arrival_speed
      and next.y == cue.start.y + rise
      and start.tick <= cue.start.tick
      and next.tick <= end.tick
  }
}

// Whether the presses are on just the ticks where the rhythm's jumps start.
spec fn keeps_time(jumps: [Jump], cues: [Cue]) -> Bool {
  jumps.map(jump => jump.tick)
    == cues.filter(cue => cue.action.move is :jump(_)).map(cue => cue.start.tick)
}

// A jump that's pressed on a cue is the one that it asks for, and lands before the cue is over.
// Any other has landed before the cue, or is pressed after it.
spec fn agrees_with(jump: Jump, cue: Cue) -> Bool {
  cue_end = cue.start.tick + cue.action.ticks
  if jump.tick == cue.start.tick {
    cue.action.move is :jump(leap)
      and jump.arc.strength == leap.strength
      and jump.start.y == cue.start.y
      and jump.end.y == cue.start.y + leap.rise
      and jump.end.tick <= cue_end
  } else {
    jump.end.tick <= cue.start.tick or jump.tick >= cue_end
  }
}

// Whether footing has the height of the platform that the hero is on at its tick.
pub spec fn is_on_ground(footing: Footing, start: Footing, jumps: [Jump]) -> Bool {
  every index in 0..=jumps.size {
    landing = run_start(start, jumps, index)
    footing.tick < landing.tick
      or (index < jumps.size and footing.tick > jumps[index].tick)
      or footing.y == landing.y
  }
}

// Whether the speed changes only on the first tick of a rest, and every rest has the curve's speed
// for that tick.
pub spec fn keeps_pace(
  constraints: Constraints,
  start: Footing,
  changes: [SpeedChange],
  cues: [Cue],
) -> Bool {
  (every change in changes {
    any cue in cues { cue.start.tick == change.tick and cue.action.move is :rest }
  })
    and every cue in cues {
      tick = cue.start.tick
      cue.action.move is not :rest
        or speed_on(start, changes, tick) == constraints.curve.at(tick).speed_for(constraints.hero)
    }
}

pub spec fn cues_are_on_track(start: Footing, changes: [SpeedChange], cues: [Cue]) -> Bool {
  every cue in cues { is_on_track(cue.start, start, changes) }
}
