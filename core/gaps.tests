// Tests of a course's gap limit.
import ./course { Course }
import ./movement { Input, Length, Pose, Rect }
import ./rhythm { Action }
import ./samples { frog, paced, rising, spans }
import ./section { Piece, Section }

fn limited(gap_limit: Length?) -> Course { Course(frog, paced([(0, 100)]), gap_limit) }

fn built(gap_limit: Length?, rhythm: [Action]) -> Section {
  var course = limited(gap_limit)
  course.build(rhythm)
}

// Each jump's press, early slack and late slack.
fn timings(section: Section) -> List<(Int, Int, Int)> {
  section.jumps.map(jump => (Int(jump.tick), jump.early_slack(), jump.late_slack()))
}

test "a window is widened by the fewest ticks that bring its gap within the limit" {
  rhythm = [Action.run(10), Action.jump(14)]
  expect timings(built(none, rhythm)) == [(10, 1, 1)]
  expect spans(built(none, rhythm)) == [(0, 32), (48, 72)]
  expect built(16, rhythm) == built(none, rhythm)

  expect timings(built(15, rhythm)) == [(10, 1, 2)]
  expect spans(built(15, rhythm)) == [(0, 35), (48, 72)]

  expect timings(built(10, rhythm)) == [(10, 2, 2)]
  expect spans(built(10, rhythm)) == [(0, 35), (45, 72)]
}

test "a jump that extra slack has brought within the limit keeps its window" {
  rhythm = [Action.run(10), Action.jump(14, extra_slack: 3)]
  section = built(10, rhythm)
  expect section == built(none, rhythm)
  expect section.jumps[0].window() == 6
  expect spans(section) == [(0, 38), (45, 72)]
}

test "a widened window needs its own run-up and time to land" {
  (early, brief) = ([Action.run(3), Action.jump(10)], [Action.run(4), Action.jump(9)])
  expect built(none, early) succeeds
  expect built(none, brief) succeeds
  expect built(10, early) fails :misfit(1, :short_run_up(1))
  expect built(10, brief) fails :misfit(1, :still_in_air(1))
}

test "each gap is measured at the speed in force, and its ceiling follows the wider window" {
  var course = Course(frog, rising(), gap_limit: 16)
  section = course.build([
    Action.run(4),
    Action.jump(10),
    Action.rest(4),
    Action.jump(12, has_ceiling: true),
    Action.rest(2),
  ])

  expect section.speed_changes.map(change => (change.tick, change.speed)) == [(14, 6)]
  expect timings(section) == [(4, 1, 1), (18, 2, 3)]
  expect spans(section) == [(0, 14), (30, 84), (98, 150)]
  expect section.pieces.map(piece => piece.rect)
    == [Rect { left: 66, right: 132, bottom: 22, top: 26 }]

  var inputs = List.filled(32, Input.run)
  inputs[each(3..=5)] = :jump(:full)
  inputs[each(16..=21)] = :jump(:full)
  expect section.replay(inputs) == Pose { x: 150, y: 0, vertical_speed: 0, is_grounded: true }
}

test "a piece has to leave clear the presses that the limit added" {
  // Only a press at tick 12 has the hero's head this high so far along.
  block = Piece { kind: :decoration, rect: Rect { left: 50, right: 51, bottom: 19, top: 30 } }
  rhythm = [Action.run(10), Action.jump(14)]
  var plain = built(none, rhythm), widened = built(15, rhythm)
  expect plain.place(block) succeeds
  expect widened.place(block) fails :obstructs_jump(0)
}

test "sections join whatever their limits" {
  rhythm = [Action.run(10), Action.jump(14)]
  var section = built(10, rhythm), unlimited = limited(none)
  _ = unlimited.build(rhythm)
  section.append(unlimited.build(rhythm))
  expect spans(section) == [(0, 35), (45, 104), (120, 144)]
}
