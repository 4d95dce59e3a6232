// The movement rules. Time passes in ticks, x grows to the right and y grows upward.

// These limits keep every position inside an Int.
pub const max_length = 1_000_000_000
pub const max_tick = 4_000_000_000
const max_height = max_length * max_tick

// A pose has more room, so that a hero can fall off the longest course for as long again.
const max_position = 2 * max_height
const max_speed = max_length * max_length

// A size, a speed or an acceleration, in whatever unit the game uses.
pub type Length = Int where 1 <= it <= max_length
pub type Tick = Int where 0 <= it <= max_tick
pub type Height = Int where -max_height <= it <= max_height

pub data Hero {
  run_speed: Length,  // At a pace of 100. A section says what the speed is on each tick.
  jump_speed: Length,
  hop_speed: Length,  // For a hero with one kind of jump, this is jump_speed again.
  gravity: Length,
  max_fall_speed: Length = max_length,
  width: Length,
  height: Length,
} where hop_speed <= jump_speed

pub type Strength = hop | full

// What the player does on one tick. The hero runs on either way.
pub type Input = run | jump(Strength)

// Rectangles that only share an edge don't overlap.
pub data Rect { left: Int, right: Int, bottom: Int, top: Int } where left < right and bottom < top

// The hero between two ticks. x is the front of its body, and y is its feet.
pub data Pose { x: Int, y: Int, vertical_speed: Int, is_grounded: Bool }

// Whether a step from here stays inside an Int.
fn Pose.is_in_range(self) -> Bool {
  -max_position <= @x <= max_position
    and -max_position <= @y <= max_position
    and -max_speed <= @vertical_speed <= max_speed
}

// A tick at which the hero is on the ground, how far it has come and the height of that ground.
pub data Footing {
  tick: Tick,
  x: Int,
  y: Height,
  // The speed that brought the hero here. A rest that starts on this tick may change it.
  arrival_speed: Length,
} where 0 <= x <= tick * max_length

// Where the hero is at a later tick, if it runs on without changing its speed.
internal fn Footing.run_until(self, tick: Tick) -> Footing {
  proved require tick >= @tick

  Footing { ..self, tick, x: @x + (tick - @tick) * @arrival_speed }
}

pub fn Hero.pose_at(self, footing: Footing) -> Pose { standing(footing.x, footing.y) }

fn standing(x: Int, y: Int) -> Pose { Pose { x, y, vertical_speed: 0, is_grounded: true } }

pub fn Hero.launch_speed(self, strength: Strength) -> Length {
  match strength {
    :hop => @hop_speed
    :full => @jump_speed
  }
}

// Plays one tick: the hero moves forward by run_speed, and then up or down. It lands on the first
// top that its feet would sink into. Any other overlap with a solid is a crash, which returns none.
//
// run_speed is this tick's speed, from Section.speed_at. It isn't the hero's field of that name,
// which is its speed at a pace of 100.
pub fn Hero.step(self, solids: [Rect], pose: Pose, input: Input, run_speed: Length) -> Pose? {
  spec vertical_speed = @next_vertical_speed(pose, input)
  spec ahead = pose.x + run_speed

  require pose.is_in_range()
  claim never panics

  // It never passes through anything, however fast it moves.
  claim if result is some(next) {
    next.x == ahead and @is_clear(solids, pose.x, run_speed, pose.y, next.y)
  }

  // With nothing in the way it flies, and with only a floor in the way it lands.
  claim if @is_clear(solids, pose.x, run_speed, pose.y, pose.y + vertical_speed) {
    result is some(next) and next.is_flying(pose.y + vertical_speed, vertical_speed)
  }

  claim every floor in solids {
    if @is_over(floor, ahead)
        and pose.y + vertical_speed < floor.top <= pose.y
        and @is_clear(solids, pose.x, run_speed, pose.y, floor.top) {
      result is some(next) and next.is_standing(floor.top)
    }
  }

  // Anything else is a crash.
  claim if result is some(next) and not next.is_flying(pose.y + vertical_speed, vertical_speed) {
    any floor in solids {
      @is_over(floor, ahead)
        and pose.y + vertical_speed < floor.top <= pose.y
        and next.is_standing(floor.top)
    }
  }

  vertical_speed = @next_vertical_speed(pose, input)
  x = pose.x + run_speed
  free_y = pose.y + vertical_speed
  y = @stop_fall(solids, x, pose.y, free_y)
  if solids.any(solid => @hits(solid, pose.x, run_speed, pose.y, y)) { return none }
  if y == free_y { Pose { x, y, vertical_speed, is_grounded: false } } else { standing(x, y) }
}

fn Hero.next_vertical_speed(self, pose: Pose, input: Input) -> Int {
  proved require pose.is_in_range()

  if pose.is_grounded and input is :jump(strength) { return @launch_speed(strength) }
  max(pose.vertical_speed - @gravity, -@max_fall_speed)
}

// Returns the highest top that the feet would pass on their way down, or else to_y.
fn Hero.stop_fall(self, solids: [Rect], x: Int, from_y: Int, to_y: Int) -> Int {
  claim result == to_y
    or to_y < result <= from_y
      and any solid in solids { @is_over(solid, x) and solid.top == result }

  claim every solid in solids { not (@is_over(solid, x) and result < solid.top <= from_y) }

  var y = to_y
  for solid in solids {
    if solid.left < x and x - @width < solid.right and y < solid.top <= from_y { y = solid.top }
  }

  y
}

// Whether the body overlaps rect at any point of a tick that starts at (x, from_y) and ends at
// to_y.
internal fn Hero.hits(self, rect: Rect, x: Int, run_speed: Length, from_y: Int, to_y: Int) -> Bool {
  claim result == @sweeps(rect, x, run_speed, from_y, to_y)

  ahead = x + run_speed
  forward = Rect { left: x - @width, right: ahead, bottom: from_y, top: from_y + @height }
  vertical = Rect {
    left: ahead - @width,
    right: ahead,
    bottom: min(from_y, to_y),
    top: max(from_y, to_y) + @height,
  }

  rect.overlaps(forward) or rect.overlaps(vertical)
}

pub fn Rect.overlaps(self, other: Rect) -> Bool {
  @left < other.right and other.left < @right and @bottom < other.top and other.bottom < @top
}

// The terms that claims use.

// Whether the hero could have climbed or fallen to footing by its tick. So the ticks always run out
// before the heights do.
pub spec fn Footing.is_in_reach(self) -> Bool { -@tick * max_length <= @y <= @tick * max_length }

// Whether the hero could be at this pose within so many ticks of the origin.
pub spec fn Pose.is_within(self, ticks: Int) -> Bool {
  reach = ticks * max_length
  -reach <= @x <= reach and -reach <= @y <= reach and -max_length <= @vertical_speed <= max_length
}

pub spec fn Pose.is_standing(self, y: Int) -> Bool {
  @y == y and @vertical_speed == 0 and @is_grounded
}

pub spec fn Pose.is_flying(self, y: Int, speed: Int) -> Bool {
  @y == y and @vertical_speed == speed and not @is_grounded
}

pub spec fn Hero.is_over(self, rect: Rect, x: Int) -> Bool { rect.left < x < rect.right + @width }

pub spec fn Hero.sweeps(self, rect: Rect, x: Int, run_speed: Int, from_y: Int, to_y: Int) -> Bool {
  runs_into =
    rect.left - run_speed < x < rect.right + @width and rect.bottom - @height < from_y < rect.top

  rises_or_falls_into = @is_over(rect, x + run_speed)
    and rect.bottom - @height < max(from_y, to_y)
    and min(from_y, to_y) < rect.top

  runs_into or rises_or_falls_into
}

pub spec fn Hero.is_clear(
  self,
  solids: [Rect],
  x: Int,
  run_speed: Int,
  from_y: Int,
  to_y: Int,
) -> Bool {
  every solid in solids { not @sweeps(solid, x, run_speed, from_y, to_y) }
}

// A step needs only the solids that the body passes over, under or through.
pub proof fn far_solids_change_nothing(
  hero: Hero,
  solids: [Rect],
  nearby: [Rect],
  pose: Pose,
  input: Input,
  run_speed: Length,
) {
  require pose.is_in_range()
  require every solid in nearby { solids.has(solid) }
  require every solid in solids {
    solid.right <= pose.x - hero.width or solid.left >= pose.x + run_speed or nearby.has(solid)
  }

  claim hero.step(solids, pose, input, run_speed) returns _
  claim hero.step(solids, pose, input, run_speed) == hero.step(nearby, pose, input, run_speed)
}
