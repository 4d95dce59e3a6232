// The package's laws that are about several calls. This file is only here for its proofs.
import ./hopscotch { Jump, Section }

pub fn supplied_inputs_reach_the_end(section: Section) -> Bool {
  claim result

  section.replay(section.inputs()) == section.hero.pose_at(section.end)
}

// The slack that a caller reads is the window that the other claims are about.
pub fn slack_spans_the_window(jump: Jump) -> Bool {
  claim result

  jump.tick - jump.early_slack() == jump.start.tick
    and jump.tick + jump.late_slack() == jump.latest
    and jump.earliest() == jump.start.tick
    and jump.window() == jump.early_slack() + 1 + jump.late_slack()
}

// With the first law, this covers a course of any number of sections.
pub fn joining_sections_joins_their_inputs(edit section: Section, next: Section) -> Bool {
  claim if succeeds { result }

  inputs = section.inputs() + next.inputs()
  section.append(next)
  section.inputs() == inputs
}
