// A stretch of course, with the inputs that cross it.
//
// The hero's route alternates between runs and jumps. Run i is on platform i, and leads up to jump
// i or to the section's end. The platforms aren't stored, since they follow from the jumps.

part proofs/section

import ./jump { Jump, ground_is_clear, step_follows_arc }
import ./movement {
  Footing, Hero, Input, Length, Pose, Rect, Tick, far_solids_change_nothing, max_tick,
}
import ./rhythm { Cue }
import ./speeds {
  SpeedChange, change_in_force, follows_speeds, is_on_track, landing_is_on_track,
  moves_by_its_speed, moves_right, position_on, runs_steadily, speed_on, start_is_on_track,
  stays_on_track, tracks_join,
}
import ./sweep { Sweep }

// The kind is only for drawing. Every piece counts as solid, so a game is free to make it so.
pub type PieceKind = platform | ceiling | decoration

// Something that's added around the route, once the route is fixed.
pub data Piece { kind: PieceKind, rect: Rect }

// A number is an index into the section's platforms or its jumps.
pub type Rejection = outside_section | obstructs_run(Size) | obstructs_jump(Size)

Rejection is Shown {
  fn text(self) -> Text {
    match self {
      :outside_section => "the piece reaches outside the section"
      :obstructs_run(index) => "the piece obstructs the run on platform {index}"
      :obstructs_jump(index) => "the piece obstructs jump {index}"
    }
  }
}

// The sections are for different heroes, or the second doesn't start where the first ends, or it
// was made to follow another speed than the first ends with.
pub data NotConsecutive {}

NotConsecutive is Shown {
  fn text(self) -> Text { "the second section doesn't continue the first" }
}

pub type Section {
  pub readonly hero: Hero,
  pub readonly start: Footing,
  pub readonly end: Footing,
  // The rhythm that it was built from.
  pub readonly cues: List<Cue>,
  pub readonly jumps: List<Jump>,
  // One for each rest that really changes the speed. The first may be on the section's first tick.
  pub readonly speed_changes: List<SpeedChange>,
  pub readonly pieces: List<Piece> = [],
}
  claim @start.tick < @end.tick and is_route(@hero, @start, @jumps)
  claim is_run(run_start(@start, @jumps, @jumps.size), @end)
  claim follows_speeds(@start, @speed_changes, @jumps, @end)
  claim every piece in @pieces { @spans(piece.rect) and @is_clear_of(piece.rect) }

internal fn Section.new(
  hero: Hero,
  start: Footing,
  take jumps: List<Jump>,
  end: Footing,
  take cues: List<Cue> = [],
  take speed_changes: List<SpeedChange> = [],
) -> Section {
  proved require is_route(hero, start, jumps)
  proved require start.tick < end.tick and is_run(run_start(start, jumps, jumps.size), end)
  proved require follows_speeds(start, speed_changes, jumps, end)

  Section { hero, start, end, cues, jumps, speed_changes }
}

// The shortest run before a jump's window. It brings the whole body onto the platform, so that no
// arc reaches back into another jump or another section.
pub fn run_up_ticks(hero: Hero, speed: Length) -> Int { hero.width.ceil_div(speed) }

// How thick the platforms and ceilings are.
pub fn slab_thickness(hero: Hero) -> Int { hero.height.ceil_div(2) }

internal fn run_start(start: Footing, jumps: [Jump], index: Size) -> Footing {
  require index <= jumps.size

  if index == 0 { start } else { jumps[index - 1].end }
}

fn Section.run_end(self, index: Size) -> Footing {
  if index < @jumps.size { @jumps[index].start } else { @end }
}

// All of a section lies between its left and its right, where the next one begins.
pub fn Section.left(self) -> Int { @start.x }

pub fn Section.right(self) -> Int { @end.x }

// How far the hero moves on this tick. At and past the section's end, its last speed holds.
pub fn Section.speed_at(self, tick: Int) -> Length {
  require tick >= @start.tick
  claim result == speed_on(@start, @speed_changes, tick)

  change_in_force(@start, @speed_changes, tick).speed
}

// Where the front of the hero's body is at this tick, before it moves.
pub fn Section.x_at(self, tick: Tick) -> Int {
  require tick >= @start.tick
  claim result == position_on(@start, @speed_changes, tick)

  change = change_in_force(@start, @speed_changes, tick)
  change.x + (tick - change.tick) * change.speed
}

// The ground that the hero runs on, from left to right. There's a gap after each but the last.
pub fn Section.platforms(self) -> List<Rect> {
  claim result.size == @jumps.size + 1
    and every index, platform in result { @is_platform(index, platform) }

  List.filled_by(@jumps.size + 1, index => @platform(index))
}

fn Section.platform(self, index: Size) -> Rect {
  require index <= @jumps.size
  claim @is_platform(index, result)

  proof jumps_are_in_order(self)
  top = run_start(@start, @jumps, index).y
  Rect {
    left: if index == 0 { @left() } else { @jumps[index - 1].landing_edge() },
    right: if index == @jumps.size { @right() } else { @jumps[index].takeoff_edge() },
    bottom: top - slab_thickness(@hero),
    top,
  }
}

// Everything that the hero could land on or crash into.
pub fn Section.solids(self) -> List<Rect> {
  claim @is_passable(result)
  claim result[@jumps.size + 1..] == @pieces.map(piece => piece.rect)

  platforms = @platforms()
  prove every index, platform in platforms { @is_clear_of(platform) } by {
    platform_is_clear(self, index, platform)
  }

  platforms + @pieces.map(piece => piece.rect)
}

// The inputs that complete the section, one for each tick from its start.
pub fn Section.inputs(self) -> List<Input> {
  claim @is_well_timed(result, @jumps.map(jump => Int(jump.tick)))

  proof jumps_are_in_order(self)
  var inputs = List.filled(@end.tick - @start.tick, Input.run)
  for jump in @jumps {
    invariant inputs.size == @end.tick - @start.tick

    inputs[jump.tick - @start.tick] = jump.input()
  }

  inputs
}

// Plays inputs from the section's start. Returns where they leave the hero, or none if it crashes.
pub fn Section.replay(self, inputs: [Input]) -> Pose? {
  // No course is longer, and with more inputs a falling hero could leave the range of a pose.
  require inputs.size <= max_tick
  claim never panics

  // Whatever the inputs, it does what a game would that gave every solid to each step.
  claim result == @played(@solids(), inputs)

  // Pressing each jump anywhere in its window reaches the end.
  claim every presses: List<Int> {
    if @is_well_timed(inputs, presses) { result == @hero.pose_at(@end) }
  }

  solids = @solids()
  var pose = @hero.pose_at(@start), sweep = Sweep(solids)

  // Whatever the presses, the hero starts on the first run.
  prove every presses: List<Int> { @is_on_leg(0, presses, @start.tick, pose) } by {
    jumps_are_in_order(self)
    start_is_on_track(@start, @speed_changes)
  }

  for at, input in inputs {
    invariant @played(solids, inputs[..at]) == pose
    invariant pose.is_within(max_tick + at)
    invariant every presses: List<Int> {
      if @is_well_timed(inputs, presses) { @is_on_course(presses, @start.tick + at, pose) }
    }

    speed = @speed_at(@start.tick + at)

    // Each step gets only the solids beside it, so that a long section is no slower for each tick.
    sweep.move_to(pose.x - @hero.width, pose.x + speed)
    next = @hero.step(sweep.nearby, pose, input, speed)
    proof far_solids_change_nothing(@hero, solids, sweep.nearby, pose, input, speed)
    prove every presses: List<Int> {
      if @is_well_timed(inputs, presses) {
        next is some(moved) and @is_on_course(presses, @start.tick + at + 1, moved)
      }
    } by {
      step_stays_on_course(self, solids, inputs, presses, at, pose)
    }

    pose = try next
  }

  pose
}

// Joins on the section that comes next. The two platforms at the seam become one.
pub fn Section.append(edit self, next: Section) fails NotConsecutive {
  claim succeeds == (next.hero == old @hero and next.start == old @end)
  claim if fails { self == old self }
  claim if succeeds {
    @hero == old @hero
      and @start == old @start
      and @end == next.end
      and @cues == old @cues + next.cues
      and @jumps == old @jumps + next.jumps
      and @speed_changes == old @speed_changes + next.speed_changes
      and @pieces == old @pieces + next.pieces
  }

  if next.hero != @hero or next.start != @end { fail NotConsecutive {} }
  prove every piece in @pieces + next.pieces {
    @start.x <= piece.rect.left
      and piece.rect.right <= next.end.x
      and is_clear_when_joined(self, next, piece.rect)
  } by {
    piece_stays_clear(self, next, piece)
  }

  proof speeds_join(self, next)
  @end = next.end
  @cues.extend(next.cues)
  @jumps.extend(next.jumps)
  @speed_changes.extend(next.speed_changes)
  @pieces.extend(next.pieces)
}

// Adds a piece, unless the hero could hit it with its jumps timed anywhere in their windows. It has
// to be inside the section, where it can't obstruct the sections on either side.
pub fn Section.place(edit self, piece: Piece) fails Rejection {
  claim succeeds == ((old self).spans(piece.rect) and (old self).is_clear_of(piece.rect))
  claim @pieces == if succeeds { old @pieces + [piece] } else { old @pieces }
  claim @has_same_route(old self)

  if piece.rect.left < @left() or piece.rect.right > @right() { fail :outside_section }
  if @find_obstruction(piece.rect) is some(rejection) { fail rejection }
  @pieces.push(piece)
}

// Only the runs and jumps beside rect are looked at, so a long section is no slower to add to.
fn Section.find_obstruction(self, rect: Rect) -> Rejection? {
  claim (result is none) == @is_clear_of(rect)

  proof jumps_are_in_order(self)
  first = @jumps.partition_point(jump => jump.right() <= rect.left)
  last = @jumps.partition_point(jump => jump.left() < rect.right)
  for index in first..last + 1 {
    invariant every done in 0..index { run_is_clear_of(@hero, @start, @end, @jumps, done, rect) }

    if @run_area(index).overlaps(rect) { return :obstructs_run(index) }
  }

  for index in first..last {
    invariant every done in first..index { @jumps[done].is_clear_of(rect) }

    if @jumps[index].is_obstructed_by(rect) { return :obstructs_jump(index) }
  }

  prove every index, jump in @jumps { jump.is_clear_of(rect) } by {
    if not (first <= index < last) { ground_is_clear(jump, rect) }
  }

  none
}

// The space that the hero's body passes through on a run.
fn Section.run_area(self, index: Size) -> Rect {
  from = run_start(@start, @jumps, index)
  Rect {
    left: from.x - @hero.width,
    right: @run_end(index).x,
    bottom: from.y,
    top: from.y + @hero.height,
  }
}

// The terms that claims use.

// Where the movement rules take the hero from the section's start, or none if it crashes.
spec fn Section.played(self, solids: [Rect], inputs: [Input]) -> Pose? {
  require inputs.size <= max_tick
  claim if result is some(pose) { pose.is_within(max_tick + inputs.size) }

  last = inputs.last() else return @hero.pose_at(@start)
  before = try @played(solids, inputs[..inputs.size - 1])
  @hero.step(solids, before, last, @speed_at(@start.tick + inputs.size - 1))
}

// Whether each jump takes off from the ground that the last one landed on, after a run-up.
internal spec fn is_route(hero: Hero, start: Footing, jumps: [Jump]) -> Bool {
  every index, jump in jumps {
    landing = if index == 0 { start } else { jumps[index - 1].end }
    jump.arc.hero == hero
      and is_run(landing, jump.start)
      and jump.start.tick > landing.tick
      and jump.start.x >= landing.x + hero.width
  }
}

internal spec fn is_run(from: Footing, to: Footing) -> Bool {
  from.tick <= to.tick and from.x <= to.x and from.y == to.y
}

// Whether inputs press each jump once, at a tick of its window that presses gives, and otherwise
// run.
pub spec fn Section.is_well_timed(self, inputs: [Input], presses: [Int]) -> Bool {
  inputs.size == @end.tick - @start.tick
    and presses.size == @jumps.size
    and (every at, input in inputs { input == :run or presses.has(@start.tick + at) })
    and every index, jump in @jumps {
      jump.start.tick <= presses[index] <= jump.latest
        and inputs.get(presses[index] - @start.tick) == jump.input()
    }
}

// Whether the sections are the same, apart from their pieces.
pub spec fn Section.has_same_route(self, other: Section) -> Bool {
  @hero == other.hero
    and @start == other.start
    and @end == other.end
    and @cues == other.cues
    and @jumps == other.jumps
    and @speed_changes == other.speed_changes
}

pub spec fn Section.spans(self, rect: Rect) -> Bool {
  @start.x <= rect.left and rect.right <= @end.x
}

// Whether the hero's body stays out of rect, however its jumps are timed within their windows.
pub spec fn Section.is_clear_of(self, rect: Rect) -> Bool {
  (every jump in @jumps { jump.is_clear_of(rect) })
    and every index in 0..=@jumps.size { run_is_clear_of(@hero, @start, @end, @jumps, index, rect) }
}

internal spec fn run_is_clear_of(
  hero: Hero,
  start: Footing,
  end: Footing,
  jumps: [Jump],
  index: Int,
  rect: Rect,
) -> Bool {
  from = jumps.get(index - 1)?.end else start
  to = jumps.get(index)?.start else end
  rect.right <= from.x - hero.width
    or rect.left >= to.x
    or rect.top <= from.y
    or rect.bottom >= from.y + hero.height
}
