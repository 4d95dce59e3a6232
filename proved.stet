// The package's laws that are about several calls. This file is only here for its proofs.
import ./hopscotch { Section }

pub fn supplied_inputs_reach_the_end(section: Section) -> Bool {
  claim result

  section.replay(section.inputs()) == section.hero.pose_at(section.end)
}
