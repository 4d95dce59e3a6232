// Ways to grow, play, measure and check sections, which the tests share.
import codec
import random
import sha256
import sim

import ./course { Course }
import ./movement { Input, Pose, Rect }
import ./section { Section }

// The course's next `count` sections.
pub fn grown(take course: Course, seed: Int, count: Int) -> List<Section> {
  var rng = random.new(seed), sections = List<Section>()
  for _ in 0..count { sections.push(course.grow(edit rng)) }
  sections
}

// The same, for each of the seeds 1 to 20.
pub fn grown_from_seeds(course: Course, count: Int) -> List<List<Section>> {
  List.filled_by(20, index => grown(course, index + 1, count))
}

pub fn joined(sections: [Section]) -> Section {
  var whole = sections[0]
  for section in sections[1..] { whole.append(section) }
  whole
}

// Inputs that press each of the section's jumps on the tick that's given for it.
pub fn pressing(section: Section, presses: [Int]) -> List<Input> {
  var inputs = List.filled(section.end.tick - section.start.tick, Input.run)
  for index, jump in section.jumps { inputs[presses[index] - section.start.tick] = jump.input() }
  inputs
}

pub fn earliest_presses(section: Section) -> List<Int> {
  section.jumps.map(jump => Int(jump.earliest()))
}

pub fn latest_presses(section: Section) -> List<Int> { section.jumps.map(jump => Int(jump.latest)) }

// A press from anywhere in each window.
pub fn random_presses(section: Section) -> List<Int> {
  section.jumps.map(jump => jump.earliest() + Sim.below(jump.window()))
}

// Plays inputs a tick at a time from the section's first, as a game would and without `replay`.
// Returns every pose from `start` on, or none if the hero crashes.
pub fn poses_through(
  section: Section,
  solids: [Rect],
  start: Pose,
  inputs: [Input],
) -> List<Pose>? {
  var poses: List<Pose> = [start]
  for at, input in inputs {
    speed = section.speed_at(section.start.tick + at)
    poses.push(try section.hero.step(solids, poses[at], input, speed))
  }

  poses
}

// The last of those poses, for inputs that mustn't crash.
pub fn stepped(section: Section, solids: [Rect], start: Pose, inputs: [Input]) -> Pose {
  poses = poses_through(section, solids, start, inputs) else panic("crashed")
  poses[inputs.size]
}

// The left and right of each platform.
pub fn spans(section: Section) -> List<(Int, Int)> {
  section.platforms().map(platform => (platform.left, platform.right))
}

// The width of each gap.
pub fn gaps(section: Section) -> List<Int> {
  platforms = section.platforms()
  List.filled_by(platforms.size - 1, index => platforms[index + 1].left - platforms[index].right)
}

pub fn digest(sections: [Section]) -> Text {
  var record = ""
  for section in sections {
    record.add("{section.solids()} {section.cues.map(cue => cue.action)}")
    record.add("{section.jumps.map(jump => (jump.earliest(), jump.tick, jump.latest))}")
  }

  codec.hex(sha256.sha256(record))
}

pub fn expect_earliest_and_latest_get_across(section: Section) {
  for presses in [earliest_presses(section), latest_presses(section)] {
    expect section.replay(pressing(section, presses)) == section.hero.pose_at(section.end)
  }
}

// Moves each press to every tick from the landing before it to its own, and leaves it out too.
// The other jumps are pressed anywhere in their windows.
pub fn expect_only_windows_get_across(section: Section) {
  start = section.start.tick
  presses = random_presses(section)
  inputs = pressing(section, presses)

  goal = section.hero.pose_at(section.end)
  var landed: Int = start
  for index, jump in section.jumps {
    var others = copy inputs
    others[presses[index] - start] = :run
    expect section.replay(others) != goal

    for press in landed..jump.end.tick {
      var moved = copy others
      moved[press - start] = jump.input()
      expect (section.replay(moved) == goal) == (jump.earliest() <= press <= jump.latest)
    }

    landed = presses[index] + jump.arc.ticks()
  }
}
