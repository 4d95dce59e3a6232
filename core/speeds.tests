import ./course { Course }
import ./helpers { spans, stepped }
import ./movement { Input, Pose, Rect }
import ./rhythm { Action }
import ./samples { decoration, frog, paced, rising, steady_course }
import ./section { NotConsecutive, Section }

fn standing_at(x: Int) -> Pose { Pose { x, y: 0, vertical_speed: 0, is_grounded: true } }

fn quickening() -> Section {
  var course = Course(frog, rising())
  course.build([
    Action.run(4),
    Action.jump(10),
    Action.rest(4),
    Action.jump(10, has_ceiling: true),
    Action.rest(2),
  ])
}

test "a rest takes up the curve's speed, and the ground follows it" {
  section = quickening()
  expect section.speed_changes == [SpeedChange { tick: 14, x: 42, speed: 6 }]
  expect [0, 13, 14, 15, 30, 31].map(tick => (section.x_at(tick), section.speed_at(tick)))
    == [(0, 3), (39, 3), (42, 6), (48, 6), (138, 6), (144, 6)]
  expect spans(section) == [(0, 14), (30, 72), (104, 138)]
  expect section.pieces.map(piece => piece.rect)
    == [Rect { left: 66, right: 120, bottom: 22, top: 26 }]
  expect section.jumps.map(jump => (jump.tick, jump.early_slack(), jump.late_slack()))
    == [(4, 1, 1), (18, 1, 1)]
}

test "well-timed presses cross a change of speed, and the last speed holds past the end" {
  section = quickening()
  var inputs = List.filled(30, Input.run)
  inputs[each(3, 4, 5)] = :jump(:full)
  inputs[each(17, 18, 19)] = :jump(:full)
  expect section.replay(inputs) == standing_at(138)
  expect stepped(section, section.solids(), standing_at(0), inputs) == standing_at(138)

  inputs.push(:run)
  falling = Pose { x: 144, y: -2, vertical_speed: -2, is_grounded: false }
  expect section.replay(inputs) == falling
  expect stepped(section, section.solids(), standing_at(0), inputs) == falling
}

test "pieces have to leave clear where the hero really goes" {
  var section = quickening()
  section.place(decoration(86, 88, 0, 10))
  expect section.place(decoration(86, 88, 0, 11)) fails :obstructs_jump(1)
  section.place(decoration(136, 138, 8, 10))
  expect section.place(decoration(136, 139, 8, 10)) fails :outside_section
}

test "a speed holds until the next rest, across sections" {
  var course = Course(frog, rising())
  first = course.build([Action.run(4), Action.jump(10), Action.run(16)])
  expect first.speed_changes.is_empty() and (first.end.tick, first.end.x) == (30, 90)

  second = course.build([Action.run(4), Action.rest(3)])
  expect second.speed_at(30) == 3 and second.end.x == 120
  expect second.speed_changes == [SpeedChange { tick: 34, x: 102, speed: 6 }]
}

test "a run-up counts from a change of speed, and a refusal leaves the speed as it was" {
  var course = Course(frog, paced([(0, 200), (10, 30)]))
  (run, jump) = (Action.run(10), Action.jump(10))
  expect course.build([run, Action.rest(2), jump]) fails :misfit(2, :short_run_up(3))

  section = course.build([run, Action.rest(5), jump])
  expect section.speed_at(0) == 6
  expect section.speed_changes == [SpeedChange { tick: 10, x: 60, speed: 1 }]
  expect spans(section) == [(0, 63), (71, 75)]
}

test "only a rest that changes the speed asks for a new run-up" {
  rhythm = [Action.run(10), Action.rest(1), Action.jump(10)]
  var steady = steady_course(), course = Course(frog, rising())
  expect spans(steady.build(rhythm)) == [(0, 35), (51, 63)]
  expect course.build(rhythm) fails :misfit(2, :short_run_up(1))
}

test "of two changes before a jump, the later one sets its run-up" {
  var course = Course(frog, paced([(0, 100), (10, 30), (11, 200)]))
  section = course.build([Action.run(10), Action.rest(1), Action.rest(2), Action.jump(10)])
  expect section.speed_changes.map(change => change.speed) == [1, 6]
  expect section.replay(section.inputs()) == frog.pose_at(section.end)
}

test "sections join whatever their speeds, but not from another position" {
  var course = Course(frog, rising()), other = steady_course()
  var section = course.build([Action.run(4), Action.jump(10), Action.rest(4)])
  expect (section.end.tick, section.end.x) == (18, 66)

  _ = other.build([Action.run(18)])
  stranger = other.build([Action.run(2)])
  expect (stranger.start.tick, stranger.start.x, stranger.start.y) == (18, 54, 0)
  before = section
  expect section.append(stranger) fails NotConsecutive {}
  expect section == before

  section.append(course.build([Action.run(2), Action.jump(10), Action.rest(2)]))
  expect section.speed_changes == [SpeedChange { tick: 14, x: 42, speed: 6 }]
  expect spans(section) == [(0, 14), (30, 84), (116, 150)]
  expect section.replay(section.inputs()) == standing_at(150)
}

test "joining goes by the speed that a section was made to follow, and not its first" {
  // Both courses get to position 18 at tick 4, one at speed 6 and the other at speed 3.
  var course = Course(frog, paced([(0, 100), (2, 200), (4, 100)]))
  var other = Course(frog, paced([(0, 200), (2, 100), (4, 200)]))
  var section = course.build([Action.run(2), Action.rest(2)])
  expect other.build([Action.run(2), Action.rest(2)]).end.x == section.end.x

  stranger = other.build([Action.rest(1)])
  expect stranger.speed_at(4) == section.speed_at(4)
  expect section.append(stranger) fails NotConsecutive {}

  section.append(course.build([Action.rest(1)]))
  expect section.speed_changes
    == [SpeedChange { tick: 2, x: 6, speed: 6 }, SpeedChange { tick: 4, x: 18, speed: 3 }]
}
