import ./course { Course }
import ./difficulty { Curve, Difficulty }
import ./rhythm { Action }
import ./samples { frog }

fn built(rhythm: [Action]) -> Section {
  var course = Course(frog, Curve.steady(Difficulty { min_window: 3, beat: 4 }))
  course.build(rhythm)
}

test "a run's ceiling stops where the hero might take off" {
  section =
    built([Action.run(10, has_ceiling: true), Action.jump(10), Action.run(5, has_ceiling: true)])
  expect section.pieces.map(piece => piece.rect) == [
    Rect { left: 0, right: 23, bottom: 10, top: 14 },
    Rect { left: 60, right: 75, bottom: 10, top: 14 },
  ]
}

test "a run that's all run-up gets no ceiling" {
  expect built([Action.rest(9), Action.run(2, has_ceiling: true), Action.jump(10)]).pieces
    .is_empty()
}

test "a hop's ceiling is too low for a full jump" {
  section = built([Action.run(4), Action.jump(12, strength: :hop, has_ceiling: true)])
  expect section.pieces
    == [Piece { kind: :ceiling, rect: Rect { left: 12, right: 33, bottom: 16, top: 20 } }]

  var inputs = section.inputs()
  expect section.replay(inputs) == frog.pose_at(section.end)
  inputs[4] = :jump(:full)
  expect section.replay(inputs) is none
}
