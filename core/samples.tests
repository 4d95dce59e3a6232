// Heroes, courses and rhythms that the tests share.
import ./arc { Arc, max_air_ticks }
import ./course { Course }
import ./difficulty { Curve, CurvePoint, Difficulty, Pace }
import ./movement { Footing, Height, Hero, Length, Rect, Strength, Tick, max_length }
import ./rhythm { Action }
import ./section { Piece, Section }

// Its full jump passes the heights 6, 10, 12, 12, 10, 6 and 0, and its hop 4, 6, 6, 4 and 0.
pub const frog = Hero { run_speed: 3, jump_speed: 6, hop_speed: 4, gravity: 2, width: 4, height: 8 }

// The hero from README.md, at 60 ticks a second, and the two ends of its first curve.
pub const runner = Hero {
  run_speed: 48,
  jump_speed: 128,
  hop_speed: 90,
  gravity: 7,
  width: 160,
  height: 256,
}

pub const easy = Difficulty { min_window: 12, beat: 24 }

pub const hard = Difficulty {
  min_window: 4,
  beat: 12,
  jump_percent: 80,
  ceiling_percent: 50,
  relief: 1600,
}

// README.md's first curve, ending at this pace.
pub fn ending_at(pace: Pace) -> Curve {
  Curve([
    CurvePoint { tick: 0, difficulty: easy },
    CurvePoint { tick: 3600, difficulty: Difficulty { ..hard, pace } },
  ])
}

// A difficulty at which the frog meets every kind of jump, and ceilings.
pub const busy = Difficulty {
  min_window: 2,
  beat: 4,
  jump_percent: 80,
  ceiling_percent: 40,
  relief: 20,
}

// It rises for one tick and then sinks by 1 on each, so its level jump is the longest allowed.
pub const balloon = Hero {
  ..frog,
  jump_speed: max_air_ticks - 2,
  hop_speed: max_air_ticks - 2,
  gravity: max_length,
  max_fall_speed: 1,
}

// A curve of ticks and paces, with a window of 3 and a beat of 4 throughout.
pub fn paced(points: [(Tick, Pace)]) -> Curve {
  Curve(points.map(((tick, pace)) => CurvePoint {
    tick,
    difficulty: Difficulty { min_window: 3, beat: 4, pace },
  }))
}

pub fn rising() -> Curve { paced([(0, 100), (20, 200)]) }

// A new course for the frog, with a window of 3, a beat of 4 and no change of pace.
pub fn steady_course(gap_limit: Length? = none) -> Course {
  Course(frog, Curve.steady(Difficulty { min_window: 3, beat: 4 }), gap_limit)
}

// That course's first section.
pub fn built(rhythm: [Action], gap_limit: Length? = none) -> Section {
  var course = steady_course(gap_limit)
  course.build(rhythm)
}

// Where a hero is at this tick, if it has kept to its run speed from the start.
pub fn steady_footing(hero: Hero, tick: Tick, y: Height = 0) -> Footing {
  Footing { tick, x: tick * hero.run_speed, y, arrival_speed: hero.run_speed }
}

// On the steady course, its platforms go from 0 to 14 and from 30 to 42.
pub const short_rhythm = [Action.run(4), Action.jump(10)]

pub fn decoration(left: Int, right: Int, bottom: Int, top: Int) -> Piece {
  Piece { kind: :decoration, rect: Rect { left, right, bottom, top } }
}

pub type Small = Int where 1 <= it <= 12
pub type Rise = Int where -20 <= it <= 20

// A hero to generate. Small numbers make edges meet exactly, which is where mistakes hide.
pub data SmallHero {
  run_speed: Small,
  speeds: (Small, Small),
  gravity: Small,
  max_fall_speed: Small,
  width: Small,
  height: Small,
}

pub fn SmallHero.hero(self) -> Hero {
  Hero {
    run_speed: @run_speed,
    jump_speed: max(@speeds.0, @speeds.1),
    hop_speed: min(@speeds.0, @speeds.1),
    gravity: @gravity,
    max_fall_speed: @max_fall_speed,
    width: @width,
    height: @height,
  }
}

pub type Digit = Int where 1 <= it <= 10
pub type Exponent = Int where 0 <= it <= 8

// A number of any size from 1 to max_length.
pub data Magnitude { digit: Digit, exponent: Exponent }

pub fn Magnitude.value(self) -> Int { @digit * 10.pow(@exponent) }

// Any size of hero, with jumps and run-ups that are short enough to replay.
pub fn hero_of(numbers: [Magnitude; 7]) -> Hero {
  n = numbers.map(number => number.value())
  jump_speed = max(n[0], n[1])
  Hero {
    jump_speed,
    hop_speed: min(n[0], n[1]),
    gravity: max(n[2], jump_speed / 30),
    max_fall_speed: max(n[3], jump_speed / 4),
    run_speed: n[4],
    width: min(n[5], 50 * n[4]),
    height: n[6],
  }
}

// A course to generate. Its window changes as it goes, up to the widest that its hero can manage,
// and so may its pace.
pub data SmallCourse { small: SmallHero, windows: [Small; 3], paces: [Pace; 3]? }

pub fn SmallCourse.course(self) -> Course {
  hero = @small.hero()
  widest = Arc(hero, :full, 0).widest_window()
  Course(hero, Curve(List.filled_by(3, index => CurvePoint {
    tick: 5 + 40 * index,
    difficulty: Difficulty {
      min_window: min(@windows[index], widest),
      beat: 1,
      ceiling_percent: 50,
      relief: 20,
      pace: if @paces is some(paces) { paces[index] } else { 100 },
    },
  })))
}

// The narrowest gap that README.md says a jump can have, at the curve's fastest point.
pub fn least_limit(hero: Hero, curve: Curve) -> Int {
  speed = curve.points.map(point => point.difficulty.speed_for(hero)).max() else panic("no points")
  max(hero.width, 2 * speed - hero.width)
}

// A course with a gap limit of a few ticks' travel at its first speed, or at a later one.
pub data LimitedCourse { small: SmallCourse, speed_tick: Small, travel: Slack, extra: Small }

pub fn LimitedCourse.wanted_limit(self) -> Length {
  free = @small.course()
  free.curve.at(8 * (@speed_tick - 1)).speed_for(free.hero) * @travel + @extra
}

// A limit that would be refused is raised just enough.
pub fn LimitedCourse.limit(self) -> Length {
  free = @small.course()
  max(@wanted_limit(), least_limit(free.hero, free.curve))
}

pub fn LimitedCourse.course(self) -> Course {
  free = @small.course()
  Course(free.hero, copy free.curve, @limit())
}

pub type Kind = run | rest | jump(Strength) | plunge(Strength)
pub type Slack = Int where 0 <= it <= 6

// This is narrower than a Rise, so that more of a rhythm's jumps can be made.
pub type GentleRise = Int where -12 <= it <= 12

// An action to generate. A plunge is a drop of many times the hero's height.
pub data Sketch { kind: Kind, ticks: Small, rise: GentleRise, slack: Slack, has_ceiling: Bool }

pub type Sketches = List<Sketch> where it.size <= 10

pub fn Sketch.action(self) -> Action {
  extra_slack = @slack.pow(@slack / 2 + 1)  // This is 0 to 1296, and often small.
  match @kind {
    :run => Action.run(@ticks, @has_ceiling)
    :rest => Action.rest(@ticks)
    :jump(strength) => Action.jump(@ticks, @rise, strength, extra_slack, @has_ceiling)
    :plunge(strength) => Action.jump(@ticks, 5 * @rise - 90, strength, extra_slack, @has_ceiling)
  }
}

// Makes a rhythm that the course accepts, by adding just the ticks that each refusal asks for.
// A jump that the hero can't make is left out. `on_try` sees each rhythm that's offered.
pub fn tightest_rhythm(course: Course, sketches: [Sketch], on_try: fn([Action])) -> List<Action> {
  var rhythm: List<Action> = [Action.run(1)]
  for sketch in sketches {
    var action = sketch.action()
    loop {
      on_try(rhythm + [action])
      var trial = copy course
      _ = trial.build(rhythm + [action]) catch refusal {
        match refusal {
          :misfit(_, :short_run_up(ticks)) => rhythm.push(Action.run(ticks, sketch.has_ceiling))
          :misfit(_, :still_in_air(ticks)) => action.ticks += ticks
          else => break
        }

        continue
      }

      rhythm.push(action)
      break
    }
  }

  rhythm
}
