// Checks that the time to make a section hardly depends on how many points its curve has. It's a
// script because a test's clock is simulated, and its limit on steps doesn't count copying.

import hopscotch { Action, Course, Curve, CurvePoint, Difficulty, Hero }
import random

const hero = Hero {
  run_speed: 48,
  jump_speed: 128,
  hop_speed: 90,
  gravity: 7,
  width: 160,
  height: 256,
}

const hard = Difficulty {
  min_window: 4,
  beat: 12,
  jump_percent: 80,
  ceiling_percent: 50,
  relief: 1600,
}

const bar = [Action.run(30), Action.jump(60), Action.rest(12)]

const hour = 216_000
const most_slowdown = 5

type Job = grow | build

fn time_sections(take course: Course, job: Job) -> Duration {
  var rng = random.new(1)
  start = Clock.monotonic()
  for _ in 0..2000 {
    match job {
      :grow => _ = course.grow(edit rng)
      :build => _ = course.build(bar)
    }
  }

  Clock.monotonic() - start
}

// A busy machine can slow any one run, so this compares the best of several.
fn keeps_up(fine: Course, coarse: Course, job: Job) -> Bool {
  var fine_time = time_sections(fine, job), coarse_time = time_sections(coarse, job)
  for _ in 0..4 {
    fine_time = min(fine_time, time_sections(fine, job))
    coarse_time = min(coarse_time, time_sections(coarse, job))
  }

  Console.print(
    "{job}: {fine_time} with {fine.curve.points.size} points, {coarse_time} with {coarse.curve.points.size}"
  )
  fine_time <= coarse_time * most_slowdown
}

fn main() -> u8 {
  fine = Course(hero, Curve(List.filled_by(hour, tick => CurvePoint { tick, difficulty: hard })))
  coarse = Course(hero, Curve.steady(hard))
  var status: u8 = 0
  for job in Job.all {
    if not keeps_up(fine, coarse, job) { status = 1 }
  }

  status
}
