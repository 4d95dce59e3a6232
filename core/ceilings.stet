// Ceilings, which hang just above the hero's route.

part proofs/ceilings

import ./jump { ground_is_clear }
import ./movement { Rect }
import ./rhythm { Cue }
import ./section { Piece, Section, jumps_are_in_order, run_is_clear_of, run_start, slab_thickness }
import ./speeds { is_on_track, landing_is_on_track, moves_right, position_on, start_is_on_track }
import ./timing { cues_are_on_track, follows_rhythm }

// Puts a ceiling over each of the section's actions that asks for one.
pub fn add_ceilings(edit section: Section) {
  proved require follows_rhythm(section.start, section.jumps, section.cues, section.end)
  proved require cues_are_on_track(section.start, section.speed_changes, section.cues)
  claim section.has_same_route(old section)
  claim never panics

  for index in 0..section.cues.size {
    rect = ceiling_over(section, section.cues[index]) else continue
    section.place(Piece { kind: :ceiling, rect }) catch _ {
      panic("a ceiling is shaped to clear the route")
    }
  }
}

fn ceiling_over(section: Section, cue: Cue) -> Rect? {
  proved require follows_rhythm(section.start, section.jumps, section.cues, section.end)
  proved require section.cues.has(cue)
    and is_on_track(cue.start, section.start, section.speed_changes)
  claim if result is some(rect) { section.spans(rect) and section.is_clear_of(rect) }

  if not cue.action.has_ceiling { return none }
  hero = section.hero
  left = cue.start.x
  var right = section.x_at(cue.start.tick + cue.action.ticks), highest_feet: Int = cue.start.y

  proof jumps_are_in_order(section)
  proof cue_is_inside(section, cue)

  // This is the cue's own jump, or else the one that its run leads up to.
  upcoming = section.jumps.partition_point(jump => jump.tick < cue.start.tick)
  if section.jumps.get(upcoming) is some(jump) {
    if jump.tick == cue.start.tick {
      right = jump.right()
      highest_feet += jump.arc.peak()
    } else {
      right = min(right, jump.left())
    }
  }

  // A short run may be all run-up, which leaves no room for a low ceiling.
  if right <= left { return none }
  headroom = hero.height / 4
  bottom = highest_feet + hero.height + headroom
  rect = Rect { left, right, bottom, top: bottom + slab_thickness(hero) }
  proof ceiling_is_clear(section, cue, upcoming, rect)
  rect
}
