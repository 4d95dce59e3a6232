// Why a layout's speeds and heights stay right as it grows.

part of layout

// Since it settled, the hero has run in a straight line to the layout's end.
proof fn opening_is_on_track(layout: Layout, opening: Int) {
  spec (start, changes, end) = (layout.start, layout.speed_changes, layout.end)
  spec landing = run_start(start, layout.jumps, layout.jumps.size)
  spec x = end.x - (end.tick - opening) * end.arrival_speed

  require layout.settled() + run_up_ticks(layout.constraints.hero, end.arrival_speed)
    <= opening
    <= end.tick

  claim landing.tick < opening
    and landing.x + layout.constraints.hero.width <= x <= opening * max_length
  claim position_on(start, changes, opening) == x
  claim speed_on(start, changes, opening - 1) == end.arrival_speed
  claim every change in changes { change.tick < opening }

  settled = layout.settled()
  landing_is_on_track(start, changes, layout.jumps, end, layout.jumps.size)
  moves_right(start, changes, landing.tick, settled)
  runs_through(start, changes, end, settled)
  runs_through(start, changes, end, opening)
}

proof fn runs_on(layout: Layout, tick: Tick) {
  spec (start, changes, end) = (layout.start, layout.speed_changes, layout.end)

  require tick > end.tick

  claim speed_on(start, changes, end.tick) == end.arrival_speed
  claim is_on_track(end.run_until(tick), start, changes)
}

proof fn change_keeps_pace(layout: Layout, change: SpeedChange, cue: Cue) {
  spec (start, before, seam) = (layout.start, layout.speed_changes, layout.end)
  spec changes = before + [change]
  spec end = Footing { ..seam, arrival_speed: change.speed }.run_until(seam.tick + cue.action.ticks)

  require cue.start == seam
    and cue.action.move is :rest
    and seam.tick + cue.action.ticks <= max_tick
  require change.tick == seam.tick and change.x == seam.x and change.speed != seam.arrival_speed
  require change.speed == layout.constraints.curve.at(seam.tick).speed_for(layout.constraints.hero)

  claim follows_speeds(start, changes, layout.jumps, end)
  claim cues_are_on_track(start, changes, layout.cues + [cue])
  claim keeps_pace(layout.constraints, start, changes, layout.cues + [cue])

  tracks_join(start, before, seam, [change])

  // All that's been laid out comes before the change.
  prove every earlier in layout.cues { earlier.start.tick < seam.tick }

  // So the change doesn't move it.
  prove every earlier in layout.cues { is_on_track(earlier.start, start, changes) } by {
    stays_on_track(start, before, seam, [change], earlier.start)
  }
}

proof fn end_is_on_ground(layout: Layout) {
  claim is_on_ground(layout.end, layout.start, layout.jumps)
}

proof fn cues_stay_on_ground(layout: Layout, jump: Jump) {
  spec jumps = layout.jumps + [jump]

  require jump.tick == layout.end.tick

  claim is_on_ground(layout.end, layout.start, jumps)
  claim every cue in layout.cues { is_on_ground(cue.start, layout.start, jumps) }

  end_is_on_ground(layout)
}
