import ./helpers { poses_through }
import ./movement { Pose }
import ./rhythm { Action }
import ./samples { Sketches, SmallCourse, built, frog, tightest_rhythm }

test "a run's ceiling stops where the hero might take off" {
  section =
    built([Action.run(10, has_ceiling: true), Action.jump(10), Action.run(5, has_ceiling: true)])
  expect section.pieces.map(piece => piece.rect) == [
    Rect { left: 0, right: 23, bottom: 10, top: 14 },
    Rect { left: 60, right: 75, bottom: 10, top: 14 },
  ]
}

test "a run that's all run-up gets no ceiling" {
  expect built([Action.rest(9), Action.run(2, has_ceiling: true), Action.jump(10)]).pieces
    .is_empty()
}

test "a hop's ceiling is too low for a full jump" {
  section = built([Action.run(4), Action.jump(12, strength: :hop, has_ceiling: true)])
  expect section.pieces
    == [Piece { kind: :ceiling, rect: Rect { left: 12, right: 33, bottom: 16, top: 20 } }]

  var inputs = section.inputs()
  expect section.replay(inputs) == frog.pose_at(section.end)
  inputs[4] = :jump(:full)
  expect section.replay(inputs) is none
}

// The ceilings that NOTES.md describes, found from where the hero goes when it's played.
fn expected_ceilings(section: Section) -> List<Rect> {
  hero = section.hero
  poses = poses_through(section, section.platforms(), hero.pose_at(section.start), section.inputs())
    else panic("crashed")
  start = section.start.tick
  var ceilings = List<Rect>()
  for cue in section.cues.filter(cue => cue.action.has_ceiling) {
    passed = poses[cue.start.tick - start..][..cue.action.ticks + 1]
    bottom = (passed.map(each => each.y).max() else panic("no poses")) + hero.height * 5 / 4
    var right = passed[cue.action.ticks].x
    for jump in section.jumps {
      if jump.tick == cue.start.tick { right = poses[jump.latest + jump.arc.ticks() - start].x }
      if jump.tick > cue.start.tick {
        right = min(right, poses[jump.earliest() - start].x - hero.width)
      }
    }

    left = passed[0].x
    if left < right {
      ceilings.push(Rect { left, right, bottom, top: bottom + (hero.height + 1) / 2 })
    }
  }

  ceilings
}

test "a caller's own rhythm gets the ceilings that it asks for, and can still be crossed" (
  small: SmallCourse,
  rhythms: [Sketches; 2],
) {
  var course = small.course()
  for sketches in rhythms {
    section = course.build(tightest_rhythm(course, sketches, _ => {}))
    expect section.pieces.map(piece => piece.rect) == expected_ceilings(section)
    expect section.pieces.all(piece => piece.kind == :ceiling)
    expect section.replay(section.inputs()) == section.hero.pose_at(section.end)
  }
}
