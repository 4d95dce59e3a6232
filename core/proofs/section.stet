// Why well-timed inputs cross a section.

part of section

spec fn Section.is_platform(self, index: Size, rect: Rect) -> Bool {
  index <= @jumps.size
    and rect.top == run_start(@start, @jumps, index).y
    and rect.left == (if index == 0 { @left() } else { @jumps[index - 1].landing_edge() })
    and rect.right == (if index == @jumps.size { @right() } else { @jumps[index].takeoff_edge() })
}

// Whether solids begins with the platforms, and has nothing in the hero's way.
spec fn Section.is_passable(self, solids: [Rect]) -> Bool {
  solids.size > @jumps.size
    and (every index in 0..=@jumps.size { @is_platform(index, solids[index]) })
    and every solid in solids { @is_clear_of(solid) }
}

// Whether the hero is where it should be at this tick, in run `index` or the jump after it.
spec fn Section.is_on_leg(self, index: Size, presses: [Int], tick: Int, pose: Pose) -> Bool {
  from = run_start(@start, @jumps, index)
  if index == @jumps.size or tick < @jumps[index].start.tick {
    tick >= from.tick
      and pose.x == position_on(@start, @speed_changes, tick)
      and pose.is_standing(from.y)
  } else {
    tick < @jumps[index].end.tick and @jumps[index].has_pose(presses[index], tick, pose)
  }
}

spec fn Section.is_on_course(self, presses: [Int], tick: Int, pose: Pose) -> Bool {
  any index in 0..=@jumps.size { @is_on_leg(index, presses, tick, pose) }
}

proof fn runs_are_in_order(section: Section, earlier: Size, later: Size) {
  require earlier <= later <= section.jumps.size
  claim {
    from = run_start(section.start, section.jumps, earlier)
    to = run_start(section.start, section.jumps, later)
    from.tick <= to.tick and from.x <= to.x
  }

  decreases later

  if earlier < later { runs_are_in_order(section, earlier, later - 1) }
}

internal proof fn jumps_are_in_order(section: Section) {
  spec jumps = section.jumps

  claim section.start.x < section.end.x by {
    start_is_on_track(section.start, section.speed_changes)
    moves_right(section.start, section.speed_changes, section.start.tick, section.end.tick)
  }

  claim every index, jump in jumps {
    section.start.tick < jump.start.tick <= jump.latest < jump.end.tick <= section.end.tick
      and section.left() <= jump.left() < jump.takeoff_edge()
      and jump.takeoff_edge() <= jump.landing_edge() < jump.right() <= section.right()
  } by {
    runs_are_in_order(section, index + 1, jumps.size)
  }

  claim every later, jump in jumps {
    every earlier in 0..later {
      jumps[earlier].end.tick < jump.start.tick and jumps[earlier].right() <= jump.left()
    }
  } by {
    runs_are_in_order(section, earlier + 1, later)
  }
}

proof fn platform_is_clear(section: Section, index: Size, platform: Rect) {
  require section.is_platform(index, platform)
  claim section.is_clear_of(platform)

  jumps_are_in_order(section)
  prove every jump in section.jumps { jump.is_clear_of(platform) } by {
    ground_is_clear(jump, platform)
  }
}

proof fn step_stays_on_course(
  section: Section,
  solids: [Rect],
  inputs: [Input],
  presses: [Int],
  at: Size,
  pose: Pose,
) {
  spec tick = section.start.tick + at

  require section.is_passable(solids)
    and section.is_well_timed(inputs, presses)
    and at < inputs.size
    and pose.is_within(2 * max_tick)
  require section.is_on_course(presses, tick, pose)

  claim section.hero.step(solids, pose, inputs[at], section.speed_at(tick)) is some(next)
    and section.is_on_course(presses, tick + 1, next)

  legs = range_list(0, section.jumps.size + 1)
  if legs.first_where(index => section.is_on_leg(index, presses, tick, pose)) is some(index) {
    step_stays_on_leg(section, solids, inputs, presses, at, pose, index)
  }
}

proof fn step_stays_on_leg(
  section: Section,
  solids: [Rect],
  inputs: [Input],
  presses: [Int],
  at: Size,
  pose: Pose,
  index: Size,
) {
  spec tick = section.start.tick + at

  require section.is_passable(solids)
    and section.is_well_timed(inputs, presses)
    and at < inputs.size
    and pose.is_within(2 * max_tick)
  require index <= section.jumps.size and section.is_on_leg(index, presses, tick, pose)

  claim section.hero.step(solids, pose, inputs[at], section.speed_at(tick)) is some(next)
    and (section.is_on_leg(index, presses, tick + 1, next)
      or index < section.jumps.size and section.is_on_leg(index + 1, presses, tick + 1, next))

  jumps_are_in_order(section)
  prove section.is_platform(index, solids[index])
  (start, changes) = (section.start, section.speed_changes)
  speed = section.speed_at(tick)
  moves_by_its_speed(start, changes, tick)
  if index == section.jumps.size or tick < section.jumps[index].start.tick {
    (from, to) = (run_start(start, section.jumps, index), section.run_end(index))
    landing_is_on_track(start, changes, section.jumps, section.end, index)
    prove is_on_track(to, start, changes)
    moves_right(start, changes, from.tick, tick)
    moves_right(start, changes, tick + 1, to.tick)
    prove from.x <= pose.x and pose.x + speed <= to.x
    prove inputs[at] == :run
    prove every solid in solids {
      run_is_clear_of(section.hero, section.start, section.end, section.jumps, index, solid)
    }

    prove section.hero.is_clear(solids, pose.x, speed, pose.y, pose.y)
    prove section.hero.is_over(solids[index], pose.x + speed)
  } else {
    runs_steadily(start, changes, section.jumps[index].start.tick, tick + 1)
    prove speed == section.jumps[index].start.arrival_speed
    landing_is_on_track(start, changes, section.jumps, section.end, index + 1)
    prove section.is_platform(index + 1, solids[index + 1])
    step_follows_arc(section.jumps[index], solids, index, presses[index], tick, pose, inputs[at])
  }
}

spec fn is_clear_when_joined(first: Section, second: Section, rect: Rect) -> Bool {
  jumps = first.jumps + second.jumps
  (every jump in jumps { jump.is_clear_of(rect) }) and every index in 0..=jumps.size {
    run_is_clear_of(first.hero, first.start, second.end, jumps, index, rect)
  }
}

proof fn piece_stays_clear(first: Section, second: Section, piece: Piece) {
  require first.hero == second.hero and first.end == second.start
  require first.pieces.has(piece) or second.pieces.has(piece)
  claim first.start.x <= piece.rect.left and piece.rect.right <= second.end.x
  claim is_clear_when_joined(first, second, piece.rect)

  jumps_are_in_order(first)
  jumps_are_in_order(second)
  (hero, rect, seam) = (first.hero, piece.rect, first.jumps.size)
  jumps = first.jumps + second.jumps

  // The other section's jumps are wholly to one side of the piece.
  prove every jump in jumps { jump.is_clear_of(rect) }

  prove every index in 0..=jumps.size {
    run_is_clear_of(hero, first.start, second.end, jumps, index, rect)
  } by {
    if first.pieces.has(piece) {
      if index > seam {
        prove rect.right <= second.jumps[index - seam - 1].end.x - hero.width
      }
    } else if index >= seam {
      prove run_is_clear_of(hero, second.start, second.end, second.jumps, index - seam, rect)
    } else {
      prove rect.left >= first.jumps[index].start.x
    }
  }
}

proof fn speeds_join(first: Section, second: Section) {
  spec (start, seam) = (first.start, first.end)
  spec (before, after) = (first.speed_changes, second.speed_changes)

  require seam == second.start

  claim follows_speeds(start, before + after, first.jumps + second.jumps, second.end)

  jumps_are_in_order(first)
  jumps_are_in_order(second)
  tracks_join(start, before, seam, after)
  stays_on_track(start, before, seam, after, second.end)

  // Each jump is wholly on one side of the seam, so the other section's changes don't move it.
  prove every jump in first.jumps + second.jumps { is_on_track(jump.start, start, before + after) }
}
