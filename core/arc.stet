// The path of one jump through the air, measured from where it takes off.

part proofs/arc

import ./movement { Hero, Strength, max_length }

// An arc stores a height for each tick. Without this limit, a hero with almost no gravity would
// fill the memory. It's over four hours at 60 ticks a second.
pub const max_air_ticks = 1_000_000

pub type NoArc = too_high | too_long

NoArc is Shown {
  fn text(self) -> Text {
    match self {
      :too_high => "the hero can't jump that high"
      :too_long => "the hero would be in the air for more than {max_air_ticks} ticks"
    }
  }
}

pub type Arc {
  pub readonly hero: Hero,
  pub readonly strength: Strength,
  // The height of the feet at takeoff, and then after each tick up to the landing.
  pub readonly heights: List<Int>,
}
  claim 3 <= @heights.size <= max_air_ticks + 1 and @heights[0] == 0
  claim every at, height in @heights { -at * max_length <= height <= at * max_length }
  claim is_free_flight(@hero, @strength, @heights, @heights.size - 1)

  // The last tick would take the feet below the landing, which stops them.
  claim {
    last = @heights.size - 2
    0 >= @heights[last + 1] - @heights[last] > speed_on_tick(@hero, @strength, last)
  }

// Works out a jump that lands `rise` above its takeoff, or below it if that's negative.
pub fn Arc.new(hero: Hero, strength: Strength, rise: Int) -> Arc fails NoArc {
  claim never panics
  claim terminates
  claim succeeds == can_land(hero, strength, rise)
  claim if succeeds {
    result.hero == hero and result.strength == strength and result.rise() == rise
  }

  var heights: List<Int> = [0]
  var y = 0, speed: Int = hero.launch_speed(strength)
  while speed >= 0 or y + speed >= rise {
    invariant 1 <= heights.size <= max_air_ticks
      and heights[0] == 0
      and heights[heights.size - 1] == y
    invariant speed == speed_on_tick(hero, strength, heights.size - 1)
    invariant every at, height in heights { -at * max_length <= height <= at * max_length }
    invariant y == free_height(hero, strength, heights.size - 1)
    invariant y >= rise
      or every ticks in 0..heights.size { free_height(hero, strength, ticks) < rise }
    decreases max_air_ticks - heights.size

    if heights.size == max_air_ticks { fail :too_long }
    y += speed
    heights.push(y)
    speed = max(speed - hero.gravity, -hero.max_fall_speed)
  }

  if y < rise { fail :too_high }
  heights.push(rise)
  Arc { hero, strength, heights }
}

// The number of ticks from the press until the hero can jump again.
pub fn Arc.ticks(self) -> Int { @heights.size - 1 }

pub fn Arc.rise(self) -> Int { @heights[@ticks()] }

pub fn Arc.peak(self) -> Int {
  claim @heights.has(result) and every height in @heights { height <= result }

  @heights.max() else panic("an arc has heights")
}

// The height this many ticks after the press. The hero runs level before the arc and after it.
pub fn Arc.height_after(self, ticks: Int) -> Int { @heights[ticks.clamp(0, @ticks())] }

// The most ticks that a window for this jump can have. The earliest press spends the arc's first
// ticks above the platform that it leaves, and the latest spends the last ones above the other.
// A wider window also means a narrower gap, which mustn't be one that needs no jump at all.
pub fn Arc.widest_window(self) -> Int {
  claim never panics
  claim terminates
  claim result >= 1 and @allows_window(result) and @needs_jump(result)
  claim not (@allows_window(result + 1) and @needs_jump(result + 1))
  claim if @rise() <= 0 { result == @ticks() - ticks_to_fall(@hero, @rise()) }

  proof jumping_beats_falling(self, @ticks() - 1)
  proof if @rise() <= 0 { drop_has_room(self) }
  airborne = @heights[..@ticks()]
  above_takeoff = airborne.find_where(height => height < 0) else airborne.size
  last_below_landing = airborne.find_last_where(height => height < @rise()) else -1
  above_landing = airborne.size - 1 - last_below_landing
  min(min(above_takeoff, above_landing), @ticks() - ticks_to_fall(@hero, @rise()))
}

// How long a hero that ran off an edge would take to drop below a landing at this rise.
pub fn ticks_to_fall(hero: Hero, rise: Int) -> Int {
  proved require rise >= -max_air_ticks * max_length
  claim 0 <= result <= max(1 - rise, 0)
  claim fall_height(hero, result) < rise
  claim every ticks in 0..result { fall_height(hero, ticks) >= rise }

  var ticks = 0, y = 0, speed = 0
  while y >= rise {
    invariant 0 <= ticks <= -y and y == fall_height(hero, ticks)
    invariant speed == min(ticks * hero.gravity, hero.max_fall_speed)
    decreases y - rise

    ticks += 1
    speed = min(speed + hero.gravity, hero.max_fall_speed)
    y -= speed
  }

  ticks
}

// The terms that claims use.

// Whether the jump gets as high as rise, and falls below it within the limit.
pub spec fn can_land(hero: Hero, strength: Strength, rise: Int) -> Bool {
  free_height(hero, strength, max_air_ticks) < rise
    and any ticks in 0..max_air_ticks { free_height(hero, strength, ticks) >= rise }
}

// The height of the feet this many ticks after a press, if there's nothing to land on.
spec fn free_height(hero: Hero, strength: Strength, ticks: Int) -> Int {
  if ticks <= 0 { return 0 }
  free_height(hero, strength, ticks - 1) + speed_on_tick(hero, strength, ticks - 1)
}

// The same, this many ticks after running off an edge.
spec fn fall_height(hero: Hero, ticks: Int) -> Int {
  if ticks <= 0 { return 0 }
  fall_height(hero, ticks - 1) - min(ticks * hero.gravity, hero.max_fall_speed)
}

// Whether a hero that ran off the edge of this window's gap would fall below the landing.
spec fn Arc.needs_jump(self, window: Int) -> Bool {
  fall_height(@hero, @heights.size - 1 - window) < @heights[@heights.size - 1]
}

pub spec fn Arc.allows_window(self, window: Int) -> Bool {
  ticks = @heights.size - 1
  window <= ticks and every at, height in @heights {
    (at >= window or height >= 0) and (at < ticks - window or height >= @heights[ticks])
  }
}

// The vertical speed on a tick of a jump, where the press is tick 0.
pub spec fn speed_on_tick(hero: Hero, strength: Strength, tick: Int) -> Int {
  max(hero.launch_speed(strength) - tick * hero.gravity, -hero.max_fall_speed)
}

// Whether only gravity acts between the first `count` heights.
spec fn is_free_flight(hero: Hero, strength: Strength, heights: [Int], count: Int) -> Bool {
  count <= heights.size and every at in 1..count {
    heights[at] == heights[at - 1] + speed_on_tick(hero, strength, at - 1)
  }
}

// A hop stays below a full jump, so it's back on level ground no later.
pub proof fn hop_lands_too(hero: Hero, strength: Strength) {
  require can_land(hero, :full, 0)
  claim can_land(hero, strength, 0)
}
