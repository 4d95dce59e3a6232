// The package's laws that are about several calls. This file is only here for its proofs.
import random { Rng }

import ./hopscotch { Action, Course, Jump, Length, Section, Tick }
import ./core/movement { max_tick }
import ./core/speeds { moves_by_its_speed, runs_steadily, takes_up_its_changes }

pub fn supplied_inputs_reach_the_end(section: Section) -> Bool {
  claim result

  section.replay(section.inputs()) == section.hero.pose_at(section.end)
}

// The slack that a caller reads is the window that the other claims are about.
pub fn slack_spans_the_window(jump: Jump) -> Bool {
  claim result

  jump.tick - jump.early_slack() == jump.start.tick
    and jump.tick + jump.late_slack() == jump.latest
    and jump.earliest() == jump.start.tick
    and jump.window() == jump.early_slack() + 1 + jump.late_slack()
}

// With the first law, this covers a course of any number of sections.
pub fn joining_sections_joins_their_inputs(edit section: Section, next: Section) -> Bool {
  claim if succeeds { result }

  inputs = section.inputs() + next.inputs()
  section.append(next)
  section.inputs() == inputs
}

pub fn hero_moves_by_each_ticks_speed(section: Section, tick: Tick) -> Bool {
  require section.start.tick <= tick < max_tick
  claim result

  proof moves_by_its_speed(section.start, section.speed_changes, tick)
  section.x_at(section.start.tick) == section.start.x
    and section.x_at(tick + 1) == section.x_at(tick) + section.speed_at(tick)
    and section.x_at(section.end.tick) == section.end.x
}

// Before a section's first tick, the speed is the one that it was made to follow.
pub fn just_the_real_changes_are_listed(section: Section, tick: Tick) -> Bool {
  require tick >= section.start.tick
  claim result

  proof takes_up_its_changes(section.start, section.speed_changes, tick)
  speed = section.speed_at(tick)
  before = if tick == section.start.tick {
    section.start.arrival_speed
  } else {
    section.speed_at(tick - 1)
  }

  match section.speed_changes.first_where(change => change.tick == tick) {
    some(change) => speed != before and change.speed == speed and change.x == section.x_at(tick)
    none => speed == before
  }
}

// However a jump is timed, the player has one speed to judge it by and to land with.
pub fn speed_holds_through_a_jump(section: Section, jump: Jump, tick: Tick) -> Bool {
  require section.jumps.has(jump) and jump.earliest() <= tick < jump.end.tick
  claim result

  proof runs_steadily(section.start, section.speed_changes, jump.start.tick, tick + 1)
  section.speed_at(tick) == section.speed_at(jump.earliest() - 1)
}

pub fn last_speed_holds_past_the_end(section: Section, tick: Int) -> Bool {
  require tick >= section.end.tick
  claim result

  section.speed_at(tick) == section.speed_at(section.end.tick - 1)
}

// The limit holds for the platforms that a game draws, and not just for the jumps' own edges.
pub fn built_gaps_are_within_the_limit(
  edit course: Course,
  rhythm: [Action],
  limit: Length,
) -> Section {
  require course.gap_limit == limit
  claim if succeeds { has_no_gap_over(result, limit) }

  course.build(rhythm)
}

pub fn grown_gaps_are_within_the_limit(
  edit course: Course,
  edit rng: Rng,
  limit: Length,
) -> Section {
  require course.gap_limit == limit
  claim if succeeds { has_no_gap_over(result, limit) }

  course.grow(edit rng)
}

spec fn has_no_gap_over(section: Section, limit: Length) -> Bool {
  platforms = section.platforms()
  every index in 1..platforms.size { platforms[index].left - platforms[index - 1].right <= limit }
}
