// Checks that the time to make a section hardly depends on how many points its curve has. It's a
// script because a test's clock is simulated, and its limit on steps doesn't count copying.

import hopscotch { Action, Course, Curve, CurvePoint, Difficulty, Hero, Length }
import random

const hero = Hero {
  run_speed: 48,
  jump_speed: 128,
  hop_speed: 90,
  gravity: 7,
  width: 160,
  height: 256,
}

const hard = Difficulty {
  min_window: 4,
  beat: 12,
  jump_percent: 80,
  ceiling_percent: 50,
  relief: 1600,
}

const bar = [Action.run(30), Action.jump(60), Action.rest(12)]
const hour = 216_000
const most_slowdown = 5

data TooSlow {}

type Job = grow | build | refuse

// The course runs ahead of the curve's points, among them or past them.
type Place = before | among | past

fn time_sections(fresh: Course, job: Job) -> Duration {
  var course = copy fresh, rng = random.new(1)
  start = Clock.monotonic()
  for _ in 0..2000 {
    match job {
      :grow => _ = course.grow(edit rng)
      :build => _ = course.build(bar)
      :refuse => _ = course.build(bar + [Action.jump(1)]) catch _ {}
    }
  }

  Clock.monotonic() - start
}

// A busy machine can slow any one run, so this compares the best of several.
fn compare(title: Str, fine: Course, coarse: Course) {
  for job in Job.all {
    runs = List.filled_by(5, _ => (time_sections(fine, job), time_sections(coarse, job)))
    fine_time = runs.map(run => run.0).sorted()[0]
    coarse_time = runs.map(run => run.1).sorted()[0]
    Console.print("{job}, {title}: {fine_time}, against {coarse_time}")
    if fine_time > coarse_time * most_slowdown { fail TooSlow {} }
  }
}

// A course on a curve whose points all differ from their neighbors, over 10 hours.
fn course_on(points: Int, place: Place, gap_limit: Length?) -> Course {
  curve = Curve(List.filled_by(points, index => CurvePoint {
    tick: 10 * hour + 10 * hour * index / points,
    difficulty: Difficulty { ..hard, min_window: 4 + index % 2, pace: 250 + index % 51 },
  }))

  var course = Course(hero, curve, gap_limit)
  _ = course.build([
    Action.rest(match place {
      :before => 1
      :among => 12 * hour
      :past => 20 * hour
    }),
  ])
  course
}

fn main() {
  level = Curve(List.filled_by(hour, tick => CurvePoint { tick, difficulty: hard }))
  compare("level", Course(hero, level), Course(hero, Curve.steady(hard)))

  limits: List<Length?> = [none, 1000]
  for place in Place.all {
    for limit in limits {
      title = "{place} the points, {if limit is none { "no" } else { "a" }} limit"
      compare(title, course_on(hour, place, limit), course_on(2, place, limit))
    }
  }
}
