// The package's laws that are about several calls. This file is only here for its proofs.
import ./hopscotch { Section }

pub fn supplied_inputs_reach_the_end(section: Section) -> Bool {
  claim result

  section.replay(section.inputs()) == section.hero.pose_at(section.end)
}

// With the law above, this covers a course of any number of sections.
pub fn joining_sections_joins_their_inputs(edit section: Section, next: Section) -> Bool {
  claim if succeeds { result }

  inputs = section.inputs() + next.inputs()
  section.append(next)
  section.inputs() == inputs
}
