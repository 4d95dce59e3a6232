// A stretch of course, with the inputs that cross it.
//
// The hero's route alternates between runs and jumps. Run i is on platform i, and leads up to jump
// i or to the section's end. The platforms aren't stored, since they follow from the jumps.

part proofs/section

import ./jump { Jump, edges_are_in_order, ground_is_clear, step_follows_arc }
import ./movement { Footing, Hero, Input, Pose, Rect, Tick }

pub type Section {
  pub readonly hero: Hero,
  pub readonly start: Footing,
  pub readonly end: Footing,
  pub readonly jumps: List<Jump>,
}
  claim @start.tick < @end.tick and is_route(@hero, @start, @jumps)
  claim @end.y == run_start(@start, @jumps, @jumps.size).y
  claim @end.tick >= run_start(@start, @jumps, @jumps.size).tick

internal fn Section.new(
  hero: Hero,
  start: Footing,
  take jumps: List<Jump>,
  end_tick: Tick,
) -> Section {
  proved require is_route(hero, start, jumps)
  proved require start.tick < end_tick and run_start(start, jumps, jumps.size).tick <= end_tick

  end = Footing { tick: end_tick, y: run_start(start, jumps, jumps.size).y }
  Section { hero, start, end, jumps }
}

// The shortest run before a jump's window. It brings the whole body onto the platform, so that no
// arc reaches back into another jump or another section.
pub fn run_up_ticks(hero: Hero) -> Int { hero.width.ceil_div(hero.run_speed) }

internal fn run_start(start: Footing, jumps: [Jump], index: Size) -> Footing {
  require index <= jumps.size

  if index == 0 { start } else { jumps[index - 1].end }
}

fn Section.run_end(self, index: Size) -> Footing {
  if index < @jumps.size { @jumps[index].start } else { @end }
}

// All of a section lies between its left and its right, where the next one begins.
pub fn Section.left(self) -> Int { @hero.x_at(@start.tick) }

pub fn Section.right(self) -> Int { @hero.x_at(@end.tick) }

// The ground that the hero runs on, from left to right. There's a gap after each but the last.
pub fn Section.platforms(self) -> List<Rect> {
  claim result.size == @jumps.size + 1
    and every index, platform in result { @is_platform(index, platform) }

  List.filled_by(@jumps.size + 1, index => @platform(index))
}

fn Section.platform(self, index: Size) -> Rect {
  require index <= @jumps.size
  claim @is_platform(index, result)

  top = run_start(@start, @jumps, index).y
  Rect {
    left: if index == 0 { @left() } else { @jumps[index - 1].landing_edge() },
    right: if index == @jumps.size { @right() } else { @jumps[index].takeoff_edge() },
    bottom: top - @hero.height.ceil_div(2),
    top,
  }
}

// Everything that the hero could land on or crash into.
pub fn Section.solids(self) -> List<Rect> {
  claim @is_passable(result)

  platforms = @platforms()
  prove every index, platform in platforms { @is_clear_of(platform) } by {
    platform_is_clear(self, index, platform)
  }

  platforms
}

// The inputs that complete the section, one for each tick from its start.
pub fn Section.inputs(self) -> List<Input> {
  claim @is_well_timed(result, @jumps.map(jump => Int(jump.tick)))

  proof jumps_are_in_order(self)
  var inputs = List.filled(@end.tick - @start.tick, Input.run)
  for index, jump in @jumps {
    invariant inputs.size == @end.tick - @start.tick
    invariant every done in @jumps[..index] { inputs[done.tick - @start.tick] == done.input() }
    invariant every at, input in inputs {
      input == :run or any done in @jumps { done.tick == @start.tick + at }
    }

    inputs[jump.tick - @start.tick] = jump.input()
  }

  inputs
}

// Plays inputs from the section's start. Returns where they leave the hero, or none if it crashes.
pub fn Section.replay(self, inputs: [Input]) -> Pose? {
  // Pressing each jump anywhere in its window reaches the end.
  claim every presses: List<Int> {
    if @is_well_timed(inputs, presses) { result == @hero.pose_at(@end) }
  }

  solids = @solids()
  var pose = @hero.pose_at(@start)
  for at, input in inputs {
    invariant every presses: List<Int> {
      if @is_well_timed(inputs, presses) { @is_on_course(presses, @start.tick + at, pose) }
    }

    next = @hero.step(solids, pose, input)
    prove every presses: List<Int> {
      if @is_well_timed(inputs, presses) {
        next is some(moved) and @is_on_course(presses, @start.tick + at + 1, moved)
      }
    } by {
      step_stays_on_course(self, solids, inputs, presses, at, pose)
    }

    pose = try next
  }

  pose
}

// The terms that claims use.

// Whether each jump takes off from the ground that the last one landed on, after a run-up.
internal spec fn is_route(hero: Hero, start: Footing, jumps: [Jump]) -> Bool {
  every index, jump in jumps {
    landing = if index == 0 { start } else { jumps[index - 1].end }
    jump.arc.hero == hero
      and jump.start.y == landing.y
      and jump.start.tick >= landing.tick + run_up_ticks(hero)
  }
}

// Whether inputs press each jump once, at a tick of its window that presses gives, and otherwise
// run.
pub spec fn Section.is_well_timed(self, inputs: [Input], presses: [Int]) -> Bool {
  inputs.size == @end.tick - @start.tick
    and presses.size == @jumps.size
    and (every at, input in inputs { input == :run or presses.has(@start.tick + at) })
    and every index, jump in @jumps {
      jump.start.tick <= presses[index] <= jump.latest
        and inputs.get(presses[index] - @start.tick) == jump.input()
    }
}

// Whether the hero's body stays out of rect, however its jumps are timed within their windows.
pub spec fn Section.is_clear_of(self, rect: Rect) -> Bool {
  (every jump in @jumps { jump.is_clear_of(rect) })
    and every index in 0..=@jumps.size { @run_is_clear_of(index, rect) }
}

spec fn Section.run_is_clear_of(self, index: Size, rect: Rect) -> Bool {
  from = run_start(@start, @jumps, index)
  rect.right <= from.tick * @hero.run_speed - @hero.width
    or rect.left >= @run_end(index).tick * @hero.run_speed
    or rect.top <= from.y
    or rect.bottom >= from.y + @hero.height
}
