// How hard the course is, and how that changes as the hero goes on.

import ./movement { Hero, Tick, max_length, max_tick }

// A length of time.
pub type Ticks = Int where 1 <= it <= max_tick
pub type Percent = Int where 0 <= it <= 100
pub type Relief = Int where 0 <= it <= max_length
pub type Pace = Int where 1 <= it <= 1000

// min_window and pace hold for every section. The rest only shape the phrases that are grown.
pub data Difficulty {
  // The fewest ticks that a jump's timing window may have.
  min_window: Ticks,
  // Each action lasts a whole number of beats, of this many ticks.
  beat: Ticks,
  // The chance that an action is a jump rather than a run. Above 0, each motif has at least one
  // jump, and a run is added before any jump that needs one, even at 100.
  jump_percent: Percent = 60,
  // The chance that a run or a jump has a ceiling.
  ceiling_percent: Percent = 0,
  // The ground wanders between height 0 and this.
  relief: Relief = 0,
  // The speed, as a percentage of the hero's run_speed. A course takes it up at its start, and on
  // the first tick of each rest.
  pace: Pace = 100,
}

// This may be more than a Length holds, and then a course refuses the curve.
pub fn Difficulty.speed_for(self, hero: Hero) -> Int {
  claim (result - 1) * 100 < hero.run_speed * @pace <= result * 100

  (hero.run_speed * @pace).ceil_div(100)
}

pub data CurvePoint { tick: Tick, difficulty: Difficulty }

pub type BadCurve = no_points | out_of_order(Size)

BadCurve is Shown {
  fn text(self) -> Text {
    match self {
      :no_points => "the curve has no points"
      :out_of_order(index) => "point {index} of the curve isn't later than the one before it"
    }
  }
}

// Straight lines join the points, and the curve is level before the first and after the last.
pub type Curve {
  pub readonly points: List<CurvePoint>,
  // The points' ticks again, packed so that searching a long curve seldom misses the cache.
  ticks: List<u32>,
}
  claim @ticks.size == @points.size
    and every index, point in @points { @ticks[index] == point.tick }
  claim @points.size >= 1
  claim every later, point in @points {
    every earlier in 0..later { @points[earlier].tick < point.tick }
  }

Curve is Equal

pub fn Curve.new(points: [CurvePoint]) -> Curve fails BadCurve {
  claim succeeds
    == (points.size > 0 and every at in 1..points.size { points[at - 1].tick < points[at].tick })
  claim if succeeds { result.points == points }

  if points.is_empty() { fail :no_points }
  for index in 1..points.size {
    if points[index].tick <= points[index - 1].tick { fail :out_of_order(index) }
  }

  Curve { points, ticks: points.map(point => u32(point.tick)) }
}

pub fn Curve.steady(difficulty: Difficulty) -> Curve {
  Curve { points: [CurvePoint { tick: 0, difficulty }], ticks: [0] }
}

pub fn Curve.at(self, tick: Tick) -> Difficulty {
  claim never panics
  claim any point in @points { result.min_window <= point.difficulty.min_window }
  claim any point in @points { result.pace <= point.difficulty.pace }
  claim every window: Int {
    @allows_window(tick, window) == (window >= result.min_window)
  }

  passed = @points_reached(tick)
  if passed == 0 { return @points[0].difficulty }
  before = @points[passed - 1]
  after = @points.get(passed) else return before.difficulty
  (from, to) = (before.difficulty, after.difficulty)
  (done, whole) = (tick - before.tick, after.tick - before.tick)
  Difficulty {
    min_window: blend(from.min_window, to.min_window, done, whole),
    beat: blend(from.beat, to.beat, done, whole),
    jump_percent: blend(from.jump_percent, to.jump_percent, done, whole),
    ceiling_percent: blend(from.ceiling_percent, to.ceiling_percent, done, whole),
    relief: blend(from.relief, to.relief, done, whole),
    pace: blend(from.pace, to.pace, done, whole),
  }
}

// How many of the points are at or before this tick.
fn Curve.points_reached(self, tick: Tick) -> Size {
  claim result <= @points.size
  claim result == 0 or @points[result - 1].tick <= tick
  claim result == @points.size or tick < @points[result].tick

  @ticks.partition_point(at => Int(at) <= tick)
}

// This rounds up, so that a window is never below the line.
fn blend(from: Int, to: Int, done: Tick, whole: Ticks) -> Int {
  claim (result - 1) * whole < from * (whole - done) + to * done <= result * whole

  weighted = i128(from) * (whole - done) + i128(to) * done
  Int((weighted + whole - 1).floor_div(whole))
}

// Whether a window of this many ticks is on or above the curve.
pub spec fn Curve.allows_window(self, tick: Int, window: Int) -> Bool {
  every index, point in @points {
    (index > 0 or tick >= point.tick or window >= point.difficulty.min_window)
      and if @points.get(index + 1) is some(next) {
        line = point.difficulty.min_window * (next.tick - tick)
          + next.difficulty.min_window * (tick - point.tick)
        not (point.tick <= tick < next.tick) or window * (next.tick - point.tick) >= line
      } else {
        tick < point.tick or window >= point.difficulty.min_window
      }
  }
}
