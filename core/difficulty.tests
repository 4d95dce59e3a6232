fn point(tick: Tick, min_window: Ticks) -> CurvePoint {
  CurvePoint { tick, difficulty: Difficulty { min_window, beat: 10 } }
}

test "a curve rounds up between its points, and is level beyond them" {
  curve = Curve([point(10, 9), point(20, 4), point(30, 6)])
  expect [0, 10, 11, 12, 20, 21, 30, 99].map(tick => curve.at(tick).min_window)
    == [9, 9, 9, 8, 4, 5, 6, 6]
}

test "every setting is blended" {
  easy = Difficulty { min_window: 10, beat: 30, jump_percent: 40 }
  hard = Difficulty {
    min_window: 2,
    beat: 10,
    jump_percent: 100,
    ceiling_percent: 50,
    relief: 64,
    pace: 51,
  }

  curve =
    Curve([CurvePoint { tick: 0, difficulty: easy }, CurvePoint { tick: 8, difficulty: hard }])
  expect curve.at(4) == Difficulty {
    min_window: 6,
    beat: 20,
    jump_percent: 70,
    ceiling_percent: 25,
    relief: 32,
    pace: 76,
  }
}

test "the points have to be in order, with no ties" {
  expect Curve([]) fails :no_points
  expect Curve([point(5, 1), point(5, 2)]) fails :out_of_order(1)
  expect Curve([point(5, 1), point(9, 1), point(7, 1)]) fails :out_of_order(2)
}

test "the longest and steepest line doesn't overflow" {
  expect Curve([point(0, max_tick), point(max_tick, 1)]).at(max_tick - 1).min_window == 2
}
