// Tests of what's refused, and in what words. The gap limit's refusals are in gaps.tests.
import random

import ./course { BadRhythm, Course, Unplayable }
import ./difficulty { Curve, CurvePoint, Difficulty }
import ./movement { Hero, max_tick }
import ./rhythm { Action }
import ./samples { frog, paced, rising, short_rhythm, steady_course }

// The words that a call is refused with, or none if it succeeds.
fn refusal_of<E: Shown>(call: fn() fails E) -> Text? {
  call() catch refusal { return "{refusal}" }
  none
}

test "a hero that can't keep to the whole curve is refused at the start" {
  curve = Curve([
    CurvePoint { tick: 0, difficulty: Difficulty { min_window: 7, beat: 4 } },
    CurvePoint { tick: max_tick, difficulty: Difficulty { min_window: 8, beat: 4 } },
  ])

  expect Course(frog, curve) fails :window_too_narrow(1, 7)
  expect Course(Hero { ..frog, jump_speed: 1_000_000 }, curve) fails :no_arc(:too_long)
}

test "the first point that's too fast is named, once the jump and every window have passed" {
  swift = Hero { ..frog, run_speed: 500_000_000 }
  expect Course(swift, rising()) succeeds
  expect Course(swift, paced([(0, 100), (20, 201)])) fails :too_fast(1)
  expect Course(swift, paced([(0, 100), (20, 201), (30, 1000)])) fails :too_fast(1)

  // The speed would be 10^9 and a fraction, which rounds up.
  expect Course(Hero { ..frog, run_speed: 980_392_157 }, paced([(0, 102)])) fails :too_fast(0)

  curve = Curve([
    CurvePoint { tick: 0, difficulty: Difficulty { min_window: 3, beat: 4, pace: 201 } },
    CurvePoint { tick: 20, difficulty: Difficulty { min_window: 8, beat: 4 } },
  ])

  expect Course(swift, curve) fails :window_too_narrow(1, 7)
  expect Course(Hero { ..swift, jump_speed: 1_000_000 }, curve) fails :no_arc(:too_long)
}

test "a rhythm that the hero can't follow is refused with the reason, and changes nothing" {
  var course = steady_course()
  run = Action.run(4)
  expect course.build([]) fails :empty
  expect course.build([Action.jump(20)]) fails :misfit(0, :short_run_up(3))
  expect course.build([run, Action.jump(8)]) fails :misfit(1, :still_in_air(1))
  expect course.build([run, Action.jump(11), Action.jump(9)]) fails :misfit(2, :short_run_up(1))
  expect course.build([run, Action.jump(20, rise: 12)]) fails :misfit(1, :window_too_narrow(2))
  expect course.build([run, Action.jump(20, rise: Int.max_value())]) fails :misfit(
    1,
    :no_arc(:too_high),
  )
  expect course.build([run, Action.jump(20, rise: Int.min_value())]) fails :misfit(
    1,
    :no_arc(:too_long),
  )
  expect course.build([run, Action.rest(max_tick)]) fails :misfit(1, :end_of_world)
  expect course == steady_course()

  // This is the tightest rhythm that does fit.
  expect course.build([Action.run(3), Action.jump(12), Action.jump(9)]).jumps.size == 2
}

test "a refusal's message says what to change" {
  refusals: List<BadRhythm> = [
    :empty,
    :misfit(0, :short_run_up(1)),
    :misfit(1, :still_in_air(2)),
    :misfit(2, :window_too_narrow(3)),
    :misfit(3, :no_arc(:too_high)),
    :misfit(4, :gap_too_wide(16)),
  ]

  expect refusals.map(refusal => "{refusal}") == [
    "the rhythm has no actions",
    "action 0 doesn't fit: the run before the jump is 1 tick too short",
    "action 1 doesn't fit: the jump ends 2 ticks before the hero is sure to have landed",
    "action 2 doesn't fit: the difficulty asks for a wider window than this jump's 3 ticks",
    "action 3 doesn't fit: the hero can't jump that high",
    "action 4 doesn't fit: the jump's narrowest gap is 16, which is over the limit",
  ]

  expect "{Unplayable.window_too_narrow(1, 7)}"
    == "the hero's widest window is 7, and point 1 of the curve asks for more"
  expect "{Unplayable.too_fast(1)}" == "point 1 of the curve asks for a speed of over 1000000000"
  expect "{Unplayable.gap_too_wide(1, 224)}"
    == "no jump fits the gap limit at point 1 of the curve, and the whole curve needs a limit of 224"
}

test "a curve with no points, or with two at one tick, is refused in plain words" {
  expect refusal_of(() => { _ = paced([]) }) == "the curve has no points"
  expect refusal_of(() => { _ = paced([(5, 100), (5, 100)]) })
    == "point 1 of the curve isn't later than the one before it"
}

test "a section that doesn't come next is refused in plain words" {
  var course = steady_course(), section = course.build(short_rhythm)
  expect refusal_of(() => section.append(copy section))
    == "the second section doesn't continue the first"
}

test "a course or a jump that would be too long is refused in plain words" {
  var course = steady_course()
  expect refusal_of(() => {
    _ = course.build([Action.run(4), Action.jump(20, rise: -(10.pow(18)))])
  }) == "action 1 doesn't fit: the hero would be in the air for more than 1000000 ticks"

  _ = course.build(short_rhythm)
  expect refusal_of(() => { _ = course.build([Action.rest(max_tick)]) })
    == "action 0 doesn't fit: the course would leave the range of ticks or heights"

  var slow = Course(frog, Curve.steady(Difficulty { min_window: 3, beat: max_tick }))
  var rng = random.new(1)
  expect refusal_of(() => { _ = slow.grow(edit rng) })
    == "the course would leave the range of ticks or heights"
}
