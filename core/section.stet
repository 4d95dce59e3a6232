// A stretch of course, with the inputs that cross it.
//
// The hero's route alternates between runs and jumps. Run i is on platform i, and leads up to jump
// i or to the section's end. The platforms aren't stored, since they follow from the jumps.

import ./jump { Jump }
import ./movement { Footing, Hero, Input, Pose, Rect, Tick }

pub type Section {
  pub readonly hero: Hero,
  pub readonly start: Footing,
  pub readonly end: Footing,
  pub readonly jumps: List<Jump>,
}
  claim @start.tick < @end.tick and is_route(@hero, @start, @jumps)
  claim @end.y == run_start(@start, @jumps, @jumps.size).y
  claim @end.tick >= run_start(@start, @jumps, @jumps.size).tick

internal fn Section.new(
  hero: Hero,
  start: Footing,
  take jumps: List<Jump>,
  end_tick: Tick,
) -> Section {
  proved require is_route(hero, start, jumps)
  proved require start.tick < end_tick and run_start(start, jumps, jumps.size).tick <= end_tick

  end = Footing { tick: end_tick, y: run_start(start, jumps, jumps.size).y }
  Section { hero, start, end, jumps }
}

// The shortest run before a jump's window. It brings the whole body onto the platform, so that no
// arc reaches back into another jump or another section.
pub fn run_up_ticks(hero: Hero) -> Int { hero.width.ceil_div(hero.run_speed) }

internal fn run_start(start: Footing, jumps: [Jump], index: Size) -> Footing {
  require index <= jumps.size

  if index == 0 { start } else { jumps[index - 1].end }
}

fn Section.run_end(self, index: Size) -> Footing {
  if index < @jumps.size { @jumps[index].start } else { @end }
}

// All of a section lies between its left and its right, where the next one begins.
pub fn Section.left(self) -> Int { @hero.x_at(@start.tick) }

pub fn Section.right(self) -> Int { @hero.x_at(@end.tick) }

// The ground that the hero runs on, from left to right. There's a gap after each but the last.
pub fn Section.platforms(self) -> List<Rect> {
  List.filled_by(@jumps.size + 1, index => @platform(index))
}

fn Section.platform(self, index: Size) -> Rect {
  require index <= @jumps.size

  top = run_start(@start, @jumps, index).y
  Rect {
    left: if index == 0 { @left() } else { @jumps[index - 1].landing_edge() },
    right: if index == @jumps.size { @right() } else { @jumps[index].takeoff_edge() },
    bottom: top - @hero.height.ceil_div(2),
    top,
  }
}

// Everything that the hero could land on or crash into.
pub fn Section.solids(self) -> List<Rect> { @platforms() }

// The inputs that complete the section, one for each tick from its start.
pub fn Section.inputs(self) -> List<Input> {
  var inputs = List.filled(@end.tick - @start.tick, Input.run)
  for jump in @jumps { inputs[jump.tick - @start.tick] = jump.input() }
  inputs
}

// Plays inputs from the section's start. Returns where they leave the hero, or none if it crashes.
pub fn Section.replay(self, inputs: [Input]) -> Pose? {
  solids = @solids()
  var pose = @hero.pose_at(@start)
  for input in inputs { pose = try @hero.step(solids, pose, input) }
  pose
}

// The terms that claims use.

// Whether each jump takes off from the ground that the last one landed on, after a run-up.
internal spec fn is_route(hero: Hero, start: Footing, jumps: [Jump]) -> Bool {
  every index, jump in jumps {
    landing = if index == 0 { start } else { jumps[index - 1].end }
    jump.arc.hero == hero
      and jump.start.y == landing.y
      and jump.start.tick >= landing.tick + run_up_ticks(hero)
  }
}
