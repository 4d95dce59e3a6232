// The hero's speed and position at each tick, which follow from a start and the changes after it.

part proofs/speeds

import ./jump { Jump }
import ./movement { Footing, Length, Tick, max_length }

// On this tick the hero is at x, and it moves on from there at a new speed.
pub data SpeedChange { tick: Tick, x: Int, speed: Length } where 0 <= x <= tick * max_length

// Returns the last change at or before tick. If there's none, the start stands in for one.
pub fn change_in_force(start: Footing, changes: [SpeedChange], tick: Int) -> SpeedChange {
  proved require is_track(start, changes)
  claim result == in_force(start, changes, tick)

  passed = changes.partition_point(change => change.tick <= tick)
  proof last_passed_is_in_force(start, changes, passed, tick)
  if passed == 0 { setting_off(start) } else { changes[passed - 1] }
}

fn setting_off(start: Footing) -> SpeedChange {
  SpeedChange { tick: start.tick, x: start.x, speed: start.arrival_speed }
}

// The terms that claims use.

pub spec fn speed_on(start: Footing, changes: [SpeedChange], tick: Int) -> Length {
  in_force(start, changes, tick).speed
}

pub spec fn position_on(start: Footing, changes: [SpeedChange], tick: Int) -> Int {
  change = in_force(start, changes, tick)
  change.x + (tick - change.tick) * change.speed
}

spec fn in_force(start: Footing, changes: [SpeedChange], tick: Int) -> SpeedChange {
  last = changes.last() else return setting_off(start)
  if last.tick <= tick { last } else { in_force(start, changes[..changes.size - 1], tick) }
}

// Whether the changes are in order, and each is a real one, at the place that the hero has got to.
pub spec fn is_track(start: Footing, changes: [SpeedChange]) -> Bool {
  every index, change in changes {
    before = if index == 0 { setting_off(start) } else { changes[index - 1] }
    start.tick <= change.tick
      and (every earlier in 0..index { changes[earlier].tick < change.tick })
      and change.x == before.x + (change.tick - before.tick) * before.speed
      and change.speed != before.speed
  }
}

pub spec fn is_on_track(footing: Footing, start: Footing, changes: [SpeedChange]) -> Bool {
  footing.x == position_on(start, changes, footing.tick)
    and footing.arrival_speed == speed_on(start, changes, footing.tick - 1)
}

pub spec fn leads_to(start: Footing, changes: [SpeedChange], end: Footing) -> Bool {
  is_track(start, changes)
    and is_on_track(end, start, changes)
    and every change in changes { change.tick < end.tick }
}

// Whether the speed holds from the tick `from` until the hero gets to the tick `to`.
pub spec fn is_steady(changes: [SpeedChange], from: Int, to: Int) -> Bool {
  every change in changes { change.tick < from or change.tick >= to }
}

// Whether the changes take the hero to each jump and to the end, and none comes between the opening
// of a jump's window and the last landing from it.
pub spec fn follows_speeds(
  start: Footing,
  changes: [SpeedChange],
  jumps: [Jump],
  end: Footing,
) -> Bool {
  leads_to(start, changes, end) and every jump in jumps {
    is_on_track(jump.start, start, changes) and is_steady(changes, jump.start.tick, jump.end.tick)
  }
}
