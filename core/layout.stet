// Lays a rhythm out on the ground, an action at a time.

part proofs/layout

import ./arc { Arc, NoArc, max_air_ticks }
import ./ceilings { add_ceilings }
import ./constraints { Constraints }
import ./difficulty { Curve, Difficulty }
import ./fitting { Approach, can_go_on, can_take_off, fits, landing_tick, next_approach }
import ./gaps {
  excess_gives_window, has_least_window, is_within_limit, keeps_to_limit, widen_for_limit,
  widens_only_as_needed,
}
import ./jump { Jump, gap_width, ticks_before_press }
import ./movement { Footing, Hero, Length, Tick, max_length, max_tick }
import ./rhythm { Action, Cue, Leap }
import ./section { Section, is_route, is_run, run_start, run_up_ticks }
import ./speeds {
  SpeedChange, follows_speeds, is_on_track, is_steady, is_track, landing_is_on_track, moves_right,
  position_on, runs_through, speed_on, stays_on_track, tracks_join,
}
import ./timing { cues_are_on_track, follows_rhythm, is_on_ground, keeps_pace }

// Why an action can't come next.
pub type Misfit =
  | no_arc(NoArc)
  // The widest window that the arc has room for, in ticks.
  | window_too_narrow(widest: Int)
  // The narrowest gap that the jump could have.
  | gap_too_wide(narrowest: Int)
  | short_run_up(missing_ticks: Int)
  | still_in_air(missing_ticks: Int)
  | end_of_world

Misfit is Shown {
  fn text(self) -> Text {
    match self {
      :no_arc(reason) => "{reason}"
      :window_too_narrow(widest) => "the difficulty asks for a wider window than this jump's {widest.with_noun("tick", "ticks")}"
      :gap_too_wide(gap) => "the jump's narrowest gap is {gap}, which is over the limit"
      :short_run_up(missing) =>
        "the run before the jump is {missing.with_noun("tick", "ticks")} too short"
      :still_in_air(missing) =>
        "the jump ends {missing.with_noun("tick", "ticks")} before the hero is sure to have landed"
      :end_of_world => "the course would leave the range of ticks or heights"
    }
  }
}

pub type Layout {
  pub readonly constraints: Constraints,
  pub readonly start: Footing,
  pub readonly end: Footing,
  pub readonly jumps: List<Jump> = [],
  pub readonly cues: List<Cue> = [],
  pub readonly speed_changes: List<SpeedChange> = [],
}
  claim can_go_on(@constraints, @end)
  claim is_route(@constraints.hero, @start, @jumps) and keeps_to_curve(@jumps, @constraints.curve)
  claim keeps_to_limit(@jumps, @constraints.gap_limit)
  claim widens_only_as_needed(@jumps, @cues, @constraints)
  claim follows_rhythm(@start, @jumps, @cues, @end)
  claim follows_speeds(@start, @speed_changes, @jumps, @end)
  claim keeps_pace(@constraints, @start, @speed_changes, @cues)
  claim cues_are_on_track(@start, @speed_changes, @cues)
  claim every jump in @jumps { jump.end.tick <= @end.tick }
  claim is_run(run_start(@start, @jumps, @jumps.size), @end)
  claim @end.tick >= @start.tick + @cues.size

pub fn Layout.new(constraints: Constraints, start: Footing) -> Layout {
  proved require can_go_on(constraints, start)

  Layout { constraints, start, end: start }
}

// The difficulty where the layout starts.
pub fn Layout.difficulty(self) -> Difficulty { @constraints.curve.at(@start.tick) }

// The tick that the next jump's run-up counts from: the start, a landing or a change of speed.
pub fn Layout.settled(self) -> Tick {
  landed = run_start(@start, @jumps, @jumps.size).tick
  if @speed_changes.last() is some(change) { max(landed, change.tick) } else { landed }
}

pub fn Layout.add(edit self, action: Action) fails Misfit {
  spec before = old self

  claim @has_same_start(before)
  claim succeeds == fits(@constraints, before.approach(), action)
  claim if succeeds {
    @approach() == next_approach(@constraints, before.approach(), action)
  }

  claim if succeeds { @cues == before.cues + [Cue { start: before.end, action }] }
  claim if succeeds {
    if action.move is :jump(leap) {
      @jumps.last() is some(jump)
        and @jumps == before.jumps + [jump]
        and before.leads_into(jump, leap)
    } else {
      @jumps == before.jumps and @end.y == before.end.y
    }
  }

  claim if fails { self == before }
  claim if fails Misfit(misfit) { @is_mendable(action, misfit) }
  claim if fails :gap_too_wide(gap) { @constraints.gap_limit is some(limit) and gap > limit }

  cue = Cue { start: @end, action }
  end_tick = Tick.of(@end.tick + action.ticks) else fail :end_of_world
  proof runs_on(self, end_tick)
  proof end_is_on_ground(self)
  if action.move is :jump(leap) {
    jump = @fit(leap)
    if jump.end.tick > end_tick { fail :still_in_air(jump.end.tick - end_tick) }
    proof cues_stay_on_ground(self, jump)
    @end.y = jump.end.y
    @jumps.push(jump)
  } else if action.move is :rest {
    speed = @constraints.curve.at(@end.tick).speed_for(@constraints.hero)
    if speed != @end.arrival_speed {
      change = SpeedChange { tick: @end.tick, x: @end.x, speed }
      proof change_keeps_pace(self, change, cue)
      @speed_changes.push(change)
      @end.arrival_speed = speed
    }
  }

  @end = @end.run_until(end_tick)
  @cues.push(cue)
}

// Returns the jump that's pressed where the layout now ends.
fn Layout.fit(self, leap: Leap) -> Jump fails Misfit {
  spec landing = landing_tick(@constraints, @approach(), leap)

  claim succeeds == (can_take_off(@constraints, @approach(), leap) and landing <= max_tick)
  claim if succeeds {
    @leads_into(result, leap)
      and result.tick == @end.tick
      and result.end.tick == landing
      and result.start.x >= run_start(@start, @jumps, @jumps.size).x + @constraints.hero.width
      and result.end.x == @end.x + (result.end.tick - @end.tick) * @end.arrival_speed
      and is_on_track(result.start, @start, @speed_changes)
      and is_steady(@speed_changes, result.start.tick, result.end.tick)
      and result.start.tick >= @settled() + run_up_ticks(@constraints.hero, @end.arrival_speed)
      and @constraints.curve.allows_window(result.tick, result.window())
      and is_within_limit(result, @constraints.gap_limit)
      and has_least_window(result, leap, @constraints)
  }

  arc = Arc(@constraints.hero, leap.strength, leap.rise) catch reason { fail :no_arc(reason) }
  window = @choose_window(arc, leap.extra_slack)
  opening = @end.tick - ticks_before_press(window)
  ready = @settled() + run_up_ticks(@constraints.hero, @end.arrival_speed)
  if opening < ready { fail :short_run_up(ready - opening) }
  proof opening_is_on_track(self, opening)
  x = @end.x - (@end.tick - opening) * @end.arrival_speed
  Jump(arc, Footing { ..@end, tick: opening, x }, window) else fail :end_of_world
}

// The window of a jump that's pressed where the layout now ends. It's the one that the curve and
// the extra slack ask for, unless the gap limit needs a wider one.
fn Layout.choose_window(self, arc: Arc, extra_slack: Tick) -> Int fails Misfit {
  min_window = @constraints.curve.at(@end.tick).min_window
  widest_window = arc.widest_window()
  if widest_window < min_window { fail :window_too_narrow(widest_window) }
  asked = min(min_window + extra_slack, widest_window)

  limit = @constraints.gap_limit else return asked
  speed = @end.arrival_speed
  proof excess_gives_window(arc, speed, widest_window, limit)
  narrowest_gap = gap_width(arc, speed, widest_window)
  if narrowest_gap > limit { fail :gap_too_wide(narrowest_gap) }
  widen_for_limit(arc, speed, asked, limit)
}

pub fn Layout.finish(self) -> Section {
  require not @cues.is_empty()
  claim result.hero == @constraints.hero and result.start == @start and result.end == @end
  claim result.jumps == @jumps and result.cues == @cues and result.speed_changes == @speed_changes

  var section =
    Section(@constraints.hero, @start, copy @jumps, @end, copy @cues, copy @speed_changes)
  add_ceilings(edit section)
  section
}

// The terms that claims use.

// How the hero comes up to the next action.
pub spec fn Layout.approach(self) -> Approach {
  Approach { tick: @end.tick, speed: @end.arrival_speed, settled: @settled() }
}

// Whether jump is the one that leap asks for, from the height and the speed that the layout ends
// at.
spec fn Layout.leads_into(self, jump: Jump, leap: Leap) -> Bool {
  (jump.arc.hero, jump.arc.strength, jump.arc.rise())
      == (@constraints.hero, leap.strength, leap.rise)
    and (jump.start.y, jump.start.arrival_speed) == (@end.y, @end.arrival_speed)
}

// The most ticks from a press until the hero is sure to have landed: half a window, and an arc.
pub const max_jump_ticks = max_air_ticks / 2 + max_air_ticks

// What a refusal means to a caller that mends the action and offers it again. A full, level jump
// always suits the window and the limit, a refusal that asks for time asks for a limited amount,
// and the world only ends near the last tick.
pub spec fn Layout.is_mendable(self, action: Action, misfit: Misfit) -> Bool {
  match misfit {
    :no_arc(_) | :window_too_narrow(_) | :gap_too_wide(_) =>
      action.move is :jump(leap) and (leap.rise != 0 or leap.strength == :hop)
    :short_run_up(missing) => 1 <= missing <= @ready_for_any_jump() - @end.tick
    :still_in_air(missing) => 1 <= missing <= max_jump_ticks - action.ticks
    :end_of_world => @end.tick + max(action.ticks, max_jump_ticks) > max_tick
  }
}

// A press on this tick or later has its run-up, even with the early half of the widest window.
spec fn Layout.ready_for_any_jump(self) -> Int {
  @settled() + run_up_ticks(@constraints.hero, @end.arrival_speed) + max_air_ticks / 2
}

// Whether the layouts start at the same place, under the same constraints.
pub spec fn Layout.has_same_start(self, other: Layout) -> Bool {
  @constraints == other.constraints and @start == other.start
}

// Whether no window is narrower than the curve allows at the tick of its jump.
pub spec fn keeps_to_curve(jumps: [Jump], curve: Curve) -> Bool {
  every jump in jumps {
    curve.allows_window(jump.tick, jump.latest - jump.start.tick + 1)
  }
}
