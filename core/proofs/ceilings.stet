// Why a ceiling is never in the hero's way.

part of ceilings

// Rect is within the cue's ticks, above the hero's head, and clear of the first jump that isn't
// pressed before the cue. Every other jump is then wholly to one side of it.
proof fn ceiling_is_clear(section: Section, cue: Cue, upcoming: Size, rect: Rect) {
  spec hero = section.hero
  spec jumps = section.jumps

  require follows_rhythm(section.start, jumps, section.cues, section.end) and section.cues.has(cue)
  require is_on_track(cue.start, section.start, section.speed_changes)
  require upcoming <= jumps.size
    and every index, jump in jumps { (index < upcoming) == (jump.tick < cue.start.tick) }
  require rect.left == cue.start.x and rect.bottom >= cue.start.y + hero.height
  require if jumps.get(upcoming) is some(jump) {
    rect.right <= jump.left() or (rect.right <= jump.right() and jump.is_under(rect))
  }

  claim section.is_clear_of(rect)

  jumps_are_in_order(section)
  prove every index in 0..upcoming { jumps[index].end.tick <= cue.start.tick }
  prove every index in 0..upcoming { jumps[index].end.x <= cue.start.x } by {
    landing_is_on_track(section.start, section.speed_changes, jumps, section.end, index + 1)
    moves_right(section.start, section.speed_changes, jumps[index].end.tick, cue.start.tick)
  }

  prove every index, jump in jumps { jump.is_clear_of(rect) } by {
    if index != upcoming or not jump.is_under(rect) { ground_is_clear(jump, rect) }
  }

  prove every index in 0..=jumps.size {
    run_is_clear_of(hero, section.start, section.end, jumps, index, rect)
  } by {
    if index < upcoming {
      prove jumps[index].start.x <= rect.left
    } else if index > upcoming + 1 or (index > upcoming and not jumps[upcoming].is_under(rect)) {
      prove rect.right <= jumps[index - 1].end.x - hero.width
    } else if index > upcoming {
      prove rect.bottom >= jumps[upcoming].end.y + hero.height
    }
  }
}

proof fn cue_is_inside(section: Section, cue: Cue) {
  spec (start, changes) = (section.start, section.speed_changes)
  spec cue_end = cue.start.tick + cue.action.ticks

  require follows_rhythm(start, section.jumps, section.cues, section.end) and section.cues.has(cue)
  require is_on_track(cue.start, start, changes)

  claim start.tick <= cue.start.tick and cue_end <= section.end.tick
  claim start.x <= cue.start.x and position_on(start, changes, cue_end) <= section.end.x

  start_is_on_track(start, changes)
  moves_right(start, changes, start.tick, cue.start.tick)
  moves_right(start, changes, cue_end, section.end.tick)
}
