// Grows the start of an endless course, plants trees along it, draws it and then plays it.
// Its one argument is a seed, which can be left out.
import hopscotch { Course, Curve, CurvePoint, Difficulty, Hero, Piece, Rect, Section }
import random

import ./picture { draw }

// The units are sixteenths of a pixel, and there are 60 ticks in a second.
const hero = Hero {
  run_speed: 48,
  jump_speed: 128,
  hop_speed: 90,
  gravity: 7,
  max_fall_speed: 160,
  width: 160,
  height: 256,
}

const easy = Difficulty { min_window: 16, beat: 24, jump_percent: 50 }

const hard = Difficulty {
  min_window: 4,
  beat: 12,
  jump_percent: 80,
  ceiling_percent: 50,
  relief: 1600,
}

fn main() -> u8 {
  seed = read_seed() else {
    Log.line("usage: demo [SEED]")
    return 2
  }

  curve =
    Curve([CurvePoint { tick: 0, difficulty: easy }, CurvePoint { tick: 1200, difficulty: hard }])
  var course = Course(hero, curve), rng = random.new(seed)
  var pose = hero.pose_at(course.end)
  for number in 1..=6 {
    var section = course.grow(edit rng)
    plant_trees(edit section)
    Console.print("Section {number}, from tick {section.start.tick}\n{draw(section)}")
    for jump in section.jumps {
      slack = "{jump.early_slack()} early or {jump.late_slack()} late"
      Console.print("  {jump.input()} at tick {jump.tick}, up to {slack}")
    }

    solids = section.solids()
    for at, input in section.inputs() {
      speed = section.speed_at(section.start.tick + at)
      pose = hero.step(solids, pose, input, speed) else panic("the supplied inputs never crash")
    }

    Console.print("  Those inputs take the hero to ({pose.x}, {pose.y}).\n")
  }

  0
}

fn read_seed() -> Int? {
  match Env.args() {
    [] => 1
    [seed] => seed.to_int()
    else => none
  }
}

// Plants a tree in every other gap, and cuts it down until the section accepts it.
fn plant_trees(edit section: Section) {
  for index in 0..section.jumps.size by 2 {
    jump = section.jumps[index]
    left = (jump.takeoff_edge() + jump.landing_edge()) / 2
    bottom = min(jump.start.y, jump.end.y) - hero.height / 2
    for size in reverse 1..6 {
      rect = Rect { left, right: left + 16, bottom, top: bottom + size * hero.height }
      section.place(Piece { kind: :decoration, rect }) catch _ { continue }
      break
    }
  }
}
