// Tests of how wide a jump's window is, and that just the presses inside it get across.
import random

import ./course { Course }
import ./difficulty { Curve, CurvePoint, Difficulty }
import ./helpers { expect_only_windows_get_across }
import ./rhythm { Action }
import ./samples { Sketches, SmallCourse, frog, steady_course, tightest_rhythm }

test "extra slack widens a window as far as the arc has room" {
  var course = steady_course()
  section =
    course.build([Action.run(9), Action.jump(20, extra_slack: 2), Action.jump(20, extra_slack: 50)])
  expect section.jumps.map(jump => jump.window()) == [5, 7]
}

test "each jump gets the window for its own tick, even where the curve eases" {
  var course = Course(frog, Curve([
    CurvePoint { tick: 10, difficulty: Difficulty { min_window: 1, beat: 4 } },
    CurvePoint { tick: 50, difficulty: Difficulty { min_window: 7, beat: 4 } },
  ]))

  section = course.build([Action.run(10), Action.jump(20), Action.jump(20), Action.jump(20)])
  expect section.jumps.map(jump => jump.window()) == [1, 4, 7]
}

test "a press outside its window misses, among a rhythm's other platforms and ceilings" (
  small: SmallCourse,
  sketches: Sketches,
) {
  var course = small.course()
  expect_only_windows_get_across(course.build(tightest_rhythm(course, sketches, _ => {})))
}

test "a press outside its window misses in a grown section" (small: SmallCourse, seed: Int) {
  var course = small.course(), rng = random.new(seed)
  expect_only_windows_get_across(course.grow(edit rng))
}
