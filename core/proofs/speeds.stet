// What follows from a list of changes about the hero's speed and position.

part of speeds

proof fn last_passed_is_in_force(start: Footing, changes: [SpeedChange], passed: Int, tick: Int) {
  require 0 <= passed <= changes.size
    and every index, change in changes { (index < passed) == (change.tick <= tick) }
  claim in_force(start, changes, tick)
    == if passed == 0 { setting_off(start) } else { changes[passed - 1] }
  decreases changes.size

  if passed < changes.size {
    last_passed_is_in_force(start, changes[..changes.size - 1], passed, tick)
  }
}

// On each tick the hero moves right by that tick's speed.
pub proof fn moves_by_its_speed(start: Footing, changes: [SpeedChange], tick: Int) {
  require is_track(start, changes)
  claim position_on(start, changes, tick + 1)
    == position_on(start, changes, tick) + speed_on(start, changes, tick)
  decreases changes.size

  if changes.last() is some(last) {
    earlier = changes[..changes.size - 1]
    if last.tick > tick + 1 { moves_by_its_speed(start, earlier, tick) }
  }
}

pub proof fn start_is_on_track(start: Footing, changes: [SpeedChange]) {
  require is_track(start, changes)
  claim is_on_track(start, start, changes)
}

pub proof fn moves_right(start: Footing, changes: [SpeedChange], from: Int, to: Int) {
  require is_track(start, changes) and from <= to
  claim position_on(start, changes, to) - position_on(start, changes, from) >= to - from
  decreases to - from

  if from < to {
    moves_right(start, changes, from, to - 1)
    moves_by_its_speed(start, changes, to - 1)
  }
}

proof fn stays_in_force(start: Footing, changes: [SpeedChange], from: Int, to: Int) {
  require from <= to and is_steady(changes, from, to)
  claim in_force(start, changes, to - 1) == in_force(start, changes, from - 1)
  decreases changes.size

  if changes.size > 0 { stays_in_force(start, changes[..changes.size - 1], from, to) }
}

pub proof fn runs_steadily(start: Footing, changes: [SpeedChange], from: Int, to: Int) {
  spec speed = speed_on(start, changes, from - 1)

  require is_track(start, changes) and from <= to and is_steady(changes, from, to)

  claim speed_on(start, changes, to - 1) == speed
  claim position_on(start, changes, to) == position_on(start, changes, from) + (to - from) * speed

  stays_in_force(start, changes, from, to)
  moves_by_its_speed(start, changes, from - 1)
  moves_by_its_speed(start, changes, to - 1)
}

// From the last change on, the hero runs in a straight line through its end.
pub proof fn runs_through(start: Footing, changes: [SpeedChange], end: Footing, tick: Int) {
  require is_track(start, changes) and is_on_track(end, start, changes)
  require every change in changes { change.tick < end.tick and change.tick <= tick }
  claim speed_on(start, changes, tick) == end.arrival_speed
  claim position_on(start, changes, tick) == end.x + (tick - end.tick) * end.arrival_speed
  claim if tick >= start.tick { 0 <= position_on(start, changes, tick) <= tick * max_length }
}

// Whether the hero goes at the same speed and from the same place by both lists, on this tick.
spec fn is_same_on(a: SpeedChange, b: SpeedChange, tick: Int) -> Bool {
  a.speed == b.speed and a.x + (tick - a.tick) * a.speed == b.x + (tick - b.tick) * b.speed
}

proof fn later_changes_wait(
  start: Footing,
  first: [SpeedChange],
  second: [SpeedChange],
  tick: Int,
) {
  require every change in second { change.tick > tick }
  claim in_force(start, first + second, tick) == in_force(start, first, tick)
  decreases second.size

  if second.size > 0 {
    later_changes_wait(start, first, second[..second.size - 1], tick)
  }
}

proof fn later_changes_take_over(
  start: Footing,
  first: [SpeedChange],
  seam: Footing,
  second: [SpeedChange],
  tick: Int,
) {
  require leads_to(start, first, seam) and tick >= seam.tick - 1
  claim is_same_on(in_force(start, first + second, tick), in_force(seam, second, tick), tick)
  decreases second.size

  if second.size > 0 {
    later_changes_take_over(start, first, seam, second[..second.size - 1], tick)
  }
}

// Joining two tracks makes a track, and moves nothing on either of them.
pub proof fn tracks_join(
  start: Footing,
  first: [SpeedChange],
  seam: Footing,
  second: [SpeedChange],
) {
  spec joined = first + second

  require leads_to(start, first, seam) and is_track(seam, second) and start.tick <= seam.tick

  claim is_track(start, joined)

  claim every tick: Int {
    if tick < seam.tick {
      speed_on(start, joined, tick) == speed_on(start, first, tick)
    }
  } by {
    later_changes_wait(start, first, second, tick)
  }
}

pub proof fn stays_on_track(
  start: Footing,
  first: [SpeedChange],
  seam: Footing,
  second: [SpeedChange],
  footing: Footing,
) {
  require leads_to(start, first, seam) and is_track(seam, second) and start.tick <= seam.tick
  require (footing.tick <= seam.tick and is_on_track(footing, start, first))
    or (footing.tick >= seam.tick and is_on_track(footing, seam, second))
  claim is_on_track(footing, start, first + second)

  tick = footing.tick
  if tick <= seam.tick and is_on_track(footing, start, first) {
    tracks_join(start, first, seam, second)
    later_changes_wait(start, first, second, tick - 1)
    moves_by_its_speed(start, first + second, tick - 1)
  } else {
    later_changes_take_over(start, first, seam, second, tick - 1)
    later_changes_take_over(start, first, seam, second, tick)
  }
}

pub proof fn landing_is_on_track(
  start: Footing,
  changes: [SpeedChange],
  jumps: [Jump],
  end: Footing,
  index: Size,
) {
  require follows_speeds(start, changes, jumps, end) and index <= jumps.size
  claim is_on_track(if index == 0 { start } else { jumps[index - 1].end }, start, changes)

  if index == 0 {
    start_is_on_track(start, changes)
  } else {
    runs_steadily(start, changes, jumps[index - 1].start.tick, jumps[index - 1].end.tick)
  }
}

pub proof fn takes_up_its_changes(start: Footing, changes: [SpeedChange], tick: Int) {
  spec speed = speed_on(start, changes, tick)
  spec before = speed_on(start, changes, tick - 1)

  require is_track(start, changes)

  claim speed == before or any change in changes { change.tick == tick }

  claim every index, change in changes {
    if change.tick == tick {
      speed != before and change.speed == speed and change.x == position_on(start, changes, tick)
    }
  } by {
    last_passed_is_in_force(start, changes, index + 1, tick)
  }
}
