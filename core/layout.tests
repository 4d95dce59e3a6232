// Compares `build` with a plain model of README.md and NOTES.md. They share only `Curve.at`.
import ./course { BadRhythm, Course }
import ./movement { Strength, max_tick }
import ./samples { LimitedCourse, Sketches, Small, SmallCourse, built, tightest_rhythm }

// The heights that the feet pass, from 0 until they're falling below rise.
fn flight(hero: Hero, first_speed: Int, rise: Int) -> List<Int> {
  var heights: List<Int> = [0]
  var y = 0, speed = first_speed
  while speed >= 0 or y + speed >= rise {
    y += speed
    heights.push(y)
    speed = max(speed - hero.gravity, -hero.max_fall_speed)
  }

  heights
}

// The earliest press has to clear the takeoff, and the latest has to clear the landing. A hero
// that runs off the edge has to be below the landing when it gets there.
fn has_room(hero: Hero, heights: [Int], rise: Int, window: Int) -> Bool {
  fall = flight(hero, -min(hero.gravity, hero.max_fall_speed), rise)
  window + (if rise > 0 { 0 } else { fall.size }) <= heights.size
    and heights.first_items(window).all(height => height >= 0)
    and heights.last_items(window).all(height => height >= rise)
}

// The edges of a gap, for a jump that's pressed at x. The takeoff is just under the heels at the
// latest press, and the landing just under the toes from the earliest.
fn edges(hero: Hero, x: Int, run_speed: Int, air_ticks: Int, window: Int) -> (Int, Int) {
  foothold = min(hero.width, run_speed)
  late = window / 2
  early = window - 1 - late
  heels = x + late * run_speed - hero.width
  toes = x + (air_ticks - early) * run_speed
  (heels + foothold, toes - foothold)
}

data ModelJump { earliest: Int, press: Int, latest: Int, strength: Strength, landing: (Int, Int) }

data Built {
  jumps: List<ModelJump>,
  // The left and right of each gap.
  gaps: List<(Int, Int)>,
  // The tick, the position and the new speed.
  changes: List<(Int, Int, Int)>,
  // The position and the speed on each tick, and at the end.
  ticks: List<(Int, Int)>,
  end: (Int, Int),
}

type Outcome = built(Built) | refused(BadRhythm)

fn modeled(course: Course, rhythm: [Action]) -> Outcome {
  hero = course.hero
  var tick: Int = course.end.tick, y: Int = course.end.y
  var x: Int = course.end.x, run_speed: Int = course.end.arrival_speed
  var run_up_start = tick, jumps = List<ModelJump>(), gaps = List<(Int, Int)>()
  var changes = List<(Int, Int, Int)>(), ticks = List<(Int, Int)>()
  for index, action in rhythm {
    if tick + action.ticks > max_tick { return :refused(:misfit(index, :end_of_world)) }
    if action.move == :rest {
      wanted = (hero.run_speed * course.curve.at(tick).pace + 99) / 100
      if wanted != run_speed {
        changes.push((tick, x, wanted))
        run_speed = wanted
        run_up_start = tick
      }
    }

    for _ in 0..action.ticks {
      ticks.push((x, run_speed))
      x += run_speed
    }

    if action.move is :jump(leap) {
      speed = if leap.strength == :hop { hero.hop_speed } else { hero.jump_speed }
      heights = flight(hero, speed, leap.rise)
      if heights.all(height => height < leap.rise) {
        return :refused(:misfit(index, :no_arc(:too_high)))
      }

      var widest = 0
      while has_room(hero, heights, leap.rise, widest + 1) { widest += 1 }
      narrowest = course.curve.at(tick).min_window
      if widest < narrowest { return :refused(:misfit(index, :window_too_narrow(widest))) }

      var window = min(narrowest + leap.extra_slack, widest)
      press_x = ticks[tick - course.end.tick].0
      loop {
        (left, right) = edges(hero, press_x, run_speed, heights.size, window)
        if course.gap_limit is some(limit) and right - left > limit {
          if window == widest { return :refused(:misfit(index, :gap_too_wide(right - left))) }
          window += 1
        } else {
          gaps.push((left, right))
          break
        }
      }

      latest = tick + window / 2
      earliest = latest - window + 1
      var ready = run_up_start
      while (ready - run_up_start) * run_speed < hero.width { ready += 1 }
      if earliest < ready {
        return :refused(:misfit(index, :short_run_up(ready - earliest)))
      }

      landed = latest + heights.size
      if landed > max_tick { return :refused(:misfit(index, :end_of_world)) }
      overrun = landed - tick - action.ticks
      if overrun > 0 { return :refused(:misfit(index, :still_in_air(overrun))) }

      run_up_start = landed
      y += leap.rise
      jumps.push(ModelJump {
        earliest,
        press: tick,
        latest,
        strength: leap.strength,
        landing: (landed, y),
      })
    }

    tick += action.ticks
  }

  :built(Built { jumps, gaps, changes, ticks: ticks + [(x, run_speed)], end: (tick, y) })
}

fn observed(course: Course, rhythm: [Action]) -> Outcome {
  var after = copy course
  section = after.build(rhythm) catch refusal {
    expect after == course
    return :refused(refusal)
  }

  jumps = section.jumps.map(jump => ModelJump {
    earliest: jump.tick - jump.early_slack(),
    press: jump.tick,
    latest: jump.tick + jump.late_slack(),
    strength: jump.arc.strength,
    landing: (jump.end.tick, jump.end.y),
  })

  (start, end, platforms) = (section.start, section.end, section.platforms())
  expect (end.x, end.arrival_speed) == (section.x_at(end.tick), section.speed_at(end.tick))
  :built(Built {
    jumps,
    gaps: List.filled_by(jumps.size, index => (platforms[index].right, platforms[index + 1].left)),
    changes: section.speed_changes.map(change => (Int(change.tick), change.x, Int(change.speed))),
    ticks: List.filled_by(end.tick - start.tick + 1, at => {
      (section.x_at(start.tick + at), Int(section.speed_at(start.tick + at)))
    }),
    end: (end.tick, end.y),
  })
}

fn compare_with_model(course: Course, sketches: Sketches) -> List<Action> {
  tightest_rhythm(course, sketches, rhythm => {
    expect observed(course, rhythm) == modeled(course, rhythm)
  })
}

test "rhythms are built and refused as the model says" (
  small: SmallCourse,
  rhythms: [Sketches; 2],
) {
  var course = small.course()
  for sketches in rhythms { _ = course.build(compare_with_model(course, sketches)) }
}

test "rhythms under a gap limit are built and refused as the model says" (
  limited: LimitedCourse,
  rhythms: [Sketches; 2],
) {
  var course = limited.course()
  for sketches in rhythms { _ = course.build(compare_with_model(course, sketches)) }
}

test "rhythms that run into the last tick are built and refused as the model says" (
  small: SmallCourse,
  sketches: Sketches,
  room: Small,
) {
  var course = small.course()
  _ = course.build([Action.rest(max_tick - 5 * room)])
  _ = compare_with_model(course, sketches)
}

test "a rhythm that's refused anywhere names its first misfit" (
  small: SmallCourse,
  sketches: Sketches,
) {
  course = small.course()
  rhythm = [Action.run(20)] + sketches.map(sketch => sketch.action())
  expect observed(course, rhythm) == modeled(course, rhythm)
}
