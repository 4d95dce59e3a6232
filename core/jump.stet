// A jump at its place in a course: when to press, and where the edges of its gap have to be.

import ./arc { Arc, speed_on_tick, ticks_to_fall }
import ./movement { Footing, Height, Hero, Input, Length, Pose, Rect, Strength, Tick, max_tick }

pub type Jump {
  pub readonly arc: Arc,
  // Where the window opens.
  pub readonly start: Footing,
  // The press in the supplied inputs, which is in the middle of the window.
  pub readonly tick: Tick,
  // The last tick of the window.
  pub readonly latest: Tick,
  // Where the hero is back on the ground, even after the latest press.
  pub readonly end: Footing,
}
  claim @start.tick <= @tick <= @latest and @arc.allows_window(@latest - @start.tick + 1)
  claim @end.tick == @latest + @arc.ticks() and @end.y == @start.y + @arc.rise()
  claim @end.x == @start.x + (@end.tick - @start.tick) * @start.arrival_speed
  claim @end.arrival_speed == @start.arrival_speed

// The ticks of a window that come before its middle. If there's an odd one over it goes after,
// since players press late more often than early.
pub fn ticks_before_press(window: Int) -> Int {
  require window >= 1

  (window - 1) / 2
}

// How far apart a jump's edges would be. Each tick that's added to its window takes off one tick's
// travel.
pub fn gap_width(arc: Arc, speed: Length, window: Int) -> Int {
  require 1 <= window <= arc.ticks()

  gap_crossed_in(arc.hero, speed, arc.ticks() - window)
}

// The gap of a drop at its widest window, where it's just too wide to cross by running off the
// edge. That's the same at either strength. It needs no arc, so a drop that's too long to have one
// still has an answer.
pub fn narrowest_drop_gap(hero: Hero, speed: Length, depth: Length) -> Int {
  claim every strength: Strength {
    if Arc(hero, strength, -depth) returns drop {
      result == gap_width(drop, speed, drop.widest_window())
    }
  }

  gap_crossed_in(hero, speed, ticks_to_fall(hero, -depth))
}

// The distance from takeoff_edge to landing_edge, if the arc is `ticks` longer than the window. A
// window's last press is window - 1 ticks after its first, so the hero's front travels for
// ticks + 1 between the latest takeoff and the earliest landing. The gap starts a width further
// back, at its heels, and then each edge reaches in under the body by a foothold.
fn gap_crossed_in(hero: Hero, speed: Length, ticks: Int) -> Int {
  (ticks + 1) * speed + hero.width - 2 * foothold(hero, speed)
}

// Returns none if the jump would end outside the range of a Footing.
internal fn Jump.new(take arc: Arc, start: Footing, window: Int) -> Jump? {
  require 1 <= window <= arc.widest_window()
  claim (result is none)
    == (start.tick + window - 1 + (old arc).ticks() > max_tick
      or Height.of(start.y + (old arc).rise()) is none)
  claim if result is some(jump) {
    jump.arc == old arc
      and jump.start == start
      and jump.window() == window
      and jump.gap() == gap_width(old arc, start.arrival_speed, window)
      and jump.tick == start.tick + ticks_before_press(window)
  }

  latest = try Tick.of(start.tick + window - 1)
  level = start.run_until(try Tick.of(latest + arc.ticks()))
  end = Footing { ..level, y: try Height.of(start.y + arc.rise()) }
  Jump { arc, start, tick: start.tick + ticks_before_press(window), latest, end }
}

pub fn Jump.input(self) -> Input { :jump(@arc.strength) }

// The first tick of the window.
pub fn Jump.earliest(self) -> Tick { @start.tick }

// The number of ticks on which a press is sure to get across.
pub fn Jump.window(self) -> Int { @latest - @earliest() + 1 }

pub fn Jump.early_slack(self) -> Int { @tick - @earliest() }

pub fn Jump.late_slack(self) -> Int { @latest - @tick }

// The hero has this speed from the window's opening until the jump's end.
fn Jump.speed(self) -> Length { @start.arrival_speed }

fn Jump.x_at(self, tick: Tick) -> Int { @start.x + (tick - @start.tick) * @speed() }

// The hero's body stays between left and right, from the window's opening until the jump's end.
pub fn Jump.left(self) -> Int { @start.x - @arc.hero.width }

pub fn Jump.right(self) -> Int { @end.x }

// The left edge of the gap, which is just under the hero's heels at the latest press.
pub fn Jump.takeoff_edge(self) -> Int {
  @x_at(@latest) - @arc.hero.width + foothold(@arc.hero, @speed())
}

// The right edge of the gap, which is just under its toes when it lands from the earliest press.
pub fn Jump.landing_edge(self) -> Int {
  @x_at(@start.tick + @arc.ticks()) - foothold(@arc.hero, @speed())
}

// How much of the body is on an edge. More than one tick's travel would widen the window.
fn foothold(hero: Hero, speed: Length) -> Int { min(hero.width, speed) }

// Whether some press in the window would bring the hero's body into rect.
pub fn Jump.is_obstructed_by(self, rect: Rect) -> Bool {
  claim result == not @is_clear_of(rect)

  // Each press follows the same arc, only later. So at each point of the arc, it's enough to try
  // the earliest press that has brought the hero as far as rect.
  hero = @arc.hero
  arrival = @start.tick + (rect.left.clamp(@start.x, @end.x) - @start.x) / @speed()
  for since_press in @start.tick - @latest..@end.tick - @start.tick {
    invariant every press in @start.tick..=@latest {
      every tick in @start.tick..min(@end.tick, press + since_press) {
        not @sweeps(rect, press, tick)
      }
    }

    tick = max(arrival, @start.tick + since_press)
    if tick >= @end.tick or tick - since_press > @latest { continue }
    from_y = @start.y + @arc.height_after(since_press)
    to_y = @start.y + @arc.height_after(since_press + 1)
    if hero.hits(rect, @x_at(tick), @speed(), from_y, to_y) {
      prove @sweeps(rect, tick - since_press, tick)
      return true
    }
  }

  false
}

// The terms that claims use.

spec fn Jump.position(self, tick: Int) -> Int {
  @start.x + (tick - @start.tick) * @start.arrival_speed
}

pub spec fn Jump.gap(self) -> Int { @landing_edge() - @takeoff_edge() }

spec fn Jump.height_at(self, press: Int, tick: Int) -> Int {
  @start.y + @arc.heights[max(0, min(tick - press, @arc.heights.size - 1))]
}

spec fn Jump.sweeps(self, rect: Rect, press: Int, tick: Int) -> Bool {
  x = @position(tick)
  @arc.hero.sweeps(rect, x, @speed(), @height_at(press, tick), @height_at(press, tick + 1))
}

pub spec fn Jump.is_clear_of(self, rect: Rect) -> Bool {
  every press in @start.tick..=@latest {
    every tick in @start.tick..@end.tick { not @sweeps(rect, press, tick) }
  }
}

// Whether the hero's head stays below rect, even at the peak.
pub spec fn Jump.is_under(self, rect: Rect) -> Bool {
  every height in @arc.heights { @start.y + height + @arc.hero.height <= rect.bottom }
}

// Whether pose is where a press puts the hero at this tick.
pub spec fn Jump.has_pose(self, press: Int, tick: Int, pose: Pose) -> Bool {
  pose.x == @position(tick)
    and if press < tick < press + @arc.ticks() {
      pose.is_flying(
        @height_at(press, tick),
        speed_on_tick(@arc.hero, @arc.strength, tick - press - 1),
      )
    } else {
      pose.is_standing(@height_at(press, tick))
    }
}

// Whether these platforms are under the hero whenever it's meant to be on the ground.
pub spec fn Jump.is_between(self, takeoff: Rect, landing: Rect) -> Bool {
  (takeoff.top, takeoff.right) == (@start.y, @takeoff_edge())
    and (landing.top, landing.left) == (@end.y, @landing_edge())
    and takeoff.left <= @start.x
    and landing.right >= @end.x
}

// No press hits the ground on either side of the gap, or anything before or after the jump.
pub proof fn ground_is_clear(jump: Jump, rect: Rect) {
  require rect.right <= jump.left()
    or (rect.right <= jump.takeoff_edge() and rect.top <= jump.start.y)
    or (rect.left >= jump.landing_edge() and rect.top <= jump.end.y)
    or rect.left >= jump.right()

  claim jump.is_clear_of(rect)
}

// The movement rules keep the hero on the arc, if nothing is in its way.
pub proof fn step_follows_arc(
  jump: Jump,
  solids: [Rect],
  takeoff: Size,
  press: Int,
  tick: Int,
  pose: Pose,
  input: Input,
) {
  require takeoff + 1 < solids.size and jump.is_between(solids[takeoff], solids[takeoff + 1])
  require every solid in solids { jump.is_clear_of(solid) }
  require jump.start.tick <= press <= jump.latest and jump.start.tick <= tick < jump.end.tick
  require input == if tick == press { jump.input() } else { :run }
  require jump.has_pose(press, tick, pose)
  claim jump.arc.hero.step(solids, pose, input, jump.speed()) is some(next)
    and jump.has_pose(press, tick + 1, next)

  prove every solid in solids { not jump.sweeps(solid, press, tick) }
  prove if tick < press {
    jump.arc.hero.is_over(solids[takeoff], pose.x + jump.speed())
  }
}
