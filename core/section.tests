import sim
import ./arc { Arc }
import ./course { Course }
import ./helpers {
  earliest_presses, latest_presses, poses_through, pressing, random_presses, spans, stepped,
}
import ./movement { Strength }
import ./rhythm { Action }
import ./samples {
  Rise, Sketches, Small, SmallCourse, SmallHero, built, decoration, frog, short_rhythm,
  steady_course, steady_footing, tightest_rhythm,
}

// A jump to generate. Its rise and window are cut down to what the hero can do.
data Wish { strength: Strength, rise: Rise, window: Small, run: Small }

fn section_of(hero: Hero, start: Footing, wishes: [Wish], last_run: Int) -> Section {
  var jumps = List<Jump>(), landing = start
  for wish in wishes {
    arc = Arc(hero, wish.strength, min(wish.rise, Arc(hero, wish.strength, 0).peak()))
    opening =
      landing.run_until(landing.tick + run_up_ticks(hero, start.arrival_speed) + wish.run - 1)
    jump = Jump(arc, opening, min(wish.window, arc.widest_window())) else panic("it's in range")
    landing = jump.end
    jumps.push(jump)
  }

  Section(hero, start, jumps, landing.run_until(landing.tick + last_run))
}

fn origin(hero: Hero) -> Footing { steady_footing(hero, 0) }

fn step_up() -> Section {
  section_of(frog, origin(frog), [Wish { strength: :full, rise: 7, window: 3, run: 2 }], 2)
}

test "a section has a platform on each side of a jump, and an input for each tick" {
  section = step_up()
  expect section.platforms() == [
    Rect { left: 0, right: 14, bottom: -4, top: 0 },
    Rect { left: 24, right: 39, bottom: 3, top: 7 },
  ]

  expect section.inputs()
    == List.filled_by(13, tick => if tick == 4 { Input.jump(:full) } else { :run })
}

test "a hero that never jumps doesn't reach the end" {
  expect step_up().replay(List.filled(13, Input.run))?.is_grounded == false
}

test "the supplied inputs reach the end" (small: SmallHero, wishes: List<Wish>, last_run: Small) {
  section = section_of(small.hero(), steady_footing(small.hero(), 5, -3), wishes, last_run)
  expect section.replay(section.inputs()) == section.hero.pose_at(section.end)
}

test "presses anywhere in the windows reach the end" (small: SmallHero, wishes: List<Wish>) {
  section = section_of(small.hero(), origin(small.hero()), wishes, 1)
  inputs = pressing(section, random_presses(section))
  expect section.replay(inputs) == section.hero.pose_at(section.end)
}

test "a piece that's in the way is rejected, and changes nothing" {
  var section = step_up()
  expect section.place(decoration(1, 2, 7, 8)) fails :obstructs_run(0)
  expect section.place(decoration(22, 23, 19, 20)) fails :obstructs_jump(0)
  expect section.place(decoration(38, 39, 7, 8)) fails :obstructs_run(1)
  expect section.place(decoration(-1, 0, 99, 100)) fails :outside_section
  expect section.place(decoration(39, 40, 99, 100)) fails :outside_section
  expect section == step_up()
}

test "a piece can touch an arc from above or below" {
  var section = step_up()
  section.place(decoration(22, 23, 20, 21))
  section.place(decoration(22, 23, 5, 6))
  expect section.solids().size == 4
  expect section.replay(section.inputs()) == frog.pose_at(section.end)
}

test "a piece can have any size that an Int holds" {
  var section = step_up()
  sky = Rect { left: 0, right: 39, bottom: 20, top: Int.max_value() }
  section.place(Piece { kind: :ceiling, rect: sky })
  wall = Rect { ..sky, left: 22, right: 23, bottom: Int.min_value() }
  expect section.place(Piece { kind: :platform, rect: wall }) fails :obstructs_jump(0)
}

test "pieces may overlap a platform or one another, and are listed as they were placed" {
  var section = built(short_rhythm)
  expect spans(section) == [(0, 14), (30, 42)]

  pieces = [decoration(20, 22, 20, 24), decoration(2, 6, -3, 0), decoration(20, 22, 20, 24)]
  for piece in pieces { section.place(piece) }
  expect section.pieces == pieces
  expect section.replay(section.inputs()) == frog.pose_at(section.end)
}

test "a rejection names the section's ends first, then the earliest run, and then a jump" {
  (left, right, message) = each(
    (20, 34, "the piece obstructs jump 0"),
    (20, 42, "the piece obstructs the run on platform 1"),
    (0, 42, "the piece obstructs the run on platform 0"),
    (0, 43, "the piece reaches outside the section"),
  )

  var section = built(short_rhythm)
  section.place(decoration(left, right, 0, 1)) catch rejection { expect "{rejection}" == message }
  expect section.pieces.is_empty()
}

test "a piece can lie across a seam only once the sections are joined" {
  var course = steady_course()
  var first = course.build(short_rhythm), second = course.build([Action.run(4)])
  overhead = decoration(40, 44, 8, 9)
  expect first.place(overhead) fails :outside_section
  expect second.place(overhead) fails :outside_section

  first.append(second)
  expect first.place(decoration(40, 44, 7, 9)) fails :obstructs_run(1)
  expect first.place(overhead) succeeds
}

// Whether adding rect would change any tick of any well-timed replay.
fn Section.is_disturbed_by(self, rect: Rect) -> Bool {
  (solids, start) = (@solids(), @hero.pose_at(@start))
  for delay in 0..(@jumps.map(jump => jump.window()).max() else 1) {
    inputs = pressing(self, @jumps.map(jump => min(jump.earliest() + delay, jump.latest)))
    poses = poses_through(self, solids, start, inputs) else panic("crashed")
    if poses_through(self, solids + [rect], start, inputs) != poses { return true }
  }

  false
}

test "a piece is rejected exactly when it would change a replay" (
  small: SmallHero,
  wishes: [Wish; 3],
  y: Rise,
  width: Small,
  height: Small,
) {
  var section = section_of(small.hero(), origin(small.hero()), wishes, 12)
  left = Sim.below(section.right() - width + 1)
  rect = Rect { left, right: left + width, bottom: y, top: y + height }
  is_in_the_way = section.is_disturbed_by(rect)
  section.place(Piece { kind: :platform, rect }) catch _ {}
  expect section.pieces.is_empty() == is_in_the_way
}

// The next section of a course, which starts with a rest so that it may change the speed at once.
fn next_section(edit course: Course, sketches: Sketches) -> Section {
  var section = course.build([Action.rest(1)])
  section.append(course.build(tightest_rhythm(course, sketches, _ => {})))
  section
}

test "a piece among changes of speed is rejected exactly when it would change a replay" (
  small: SmallCourse,
  rhythms: [Sketches; 2],
  y: Rise,
  height: Small,
) {
  var course = small.course()
  var section = next_section(edit course, rhythms[0])
  section.append(next_section(edit course, rhythms[1]))
  left = Sim.below(section.right())
  right = min(left + 1 + Sim.below(12), section.right())
  rect = Rect { left, right, bottom: y, top: y + height }
  is_in_the_way = section.is_disturbed_by(rect)
  is_rejected = {
    section.place(Piece { kind: :platform, rect })
    false
  } catch _ {
    true
  }

  expect is_rejected == is_in_the_way
}

test "only the section that comes next can be joined on" {
  var section = step_up()
  expect section.append(step_up()) fails NotConsecutive {}
  expect section.append(
    section_of(Hero { ..frog, width: 5 }, section.end, [], 4)
  ) fails NotConsecutive {}
  section.append(section_of(frog, section.end, [], 4))
  expect section.platforms().last() == Rect { left: 24, right: 51, bottom: 3, top: 7 }
}

// Puts the smallest decoration wherever one is accepted near either end.
fn Section.clutter_ends(edit self) {
  for offset in -12..12 {
    for y in -2..26 {
      for end in [@start, @end] {
        (left, bottom) = (end.x + offset, end.y + y)
        @place(decoration(left, left + 1, bottom, bottom + 1)) catch _ {}
      }
    }
  }
}

// Fills both sections with pieces near their ends, and plays them apart and then joined.
fn expect_cluttered_seam_is_crossed(
  take first: Section,
  take second: Section,
  inputs: (List<Input>, List<Input>),
) {
  first.clutter_ends()
  second.clutter_ends()
  solids = first.solids() + second.solids()
  seam = stepped(first, solids, first.hero.pose_at(first.start), inputs.0)
  end = stepped(second, solids, seam, inputs.1)
  expect end == second.hero.pose_at(second.end)

  first.append(second)
  expect first.replay(inputs.0 + inputs.1) == end
}

test "pieces in one section don't obstruct its neighbor" (small: SmallHero, wishes: [Wish; 2]) {
  hero = small.hero()
  first = section_of(hero, origin(hero), wishes[..1], 0)
  second = section_of(hero, first.end, wishes[1..], 0)
  expect second.end.x == second.end.tick * hero.run_speed

  inputs = (pressing(first, latest_presses(first)), pressing(second, earliest_presses(second)))
  expect_cluttered_seam_is_crossed(first, second, inputs)
}

test "pieces in one section don't obstruct its neighbor when the speed changes at the seam" (
  small: SmallCourse,
  rhythms: [Sketches; 2],
) {
  var course = small.course()
  first = next_section(edit course, rhythms[0])
  second = next_section(edit course, rhythms[1])
  inputs = (pressing(first, random_presses(first)), pressing(second, random_presses(second)))
  expect_cluttered_seam_is_crossed(first, second, inputs)
}
