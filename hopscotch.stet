// Turns a rhythm of runs, jumps and rests into ground that an endless runner's hero can cross,
// together with the inputs that cross it.
//
// Start with a Course, which takes a Hero and a Curve and returns Sections. README.md has an
// example.

pub module

import ./core/arc
import ./core/course
import ./core/difficulty
import ./core/jump
import ./core/layout
import ./core/movement
import ./core/phrase
import ./core/rhythm
import ./core/section
import ./core/speeds

pub type Action = rhythm.Action
pub type Arc = arc.Arc
pub type BadCurve = difficulty.BadCurve
pub type BadRhythm = course.BadRhythm
pub type Course = course.Course
pub type Cue = rhythm.Cue
pub type Curve = difficulty.Curve
pub type CurvePoint = difficulty.CurvePoint
pub type Difficulty = difficulty.Difficulty
pub type EndOfWorld = phrase.EndOfWorld
pub type Footing = movement.Footing
pub type Height = movement.Height
pub type Hero = movement.Hero
pub type Input = movement.Input
pub type Jump = jump.Jump
pub type Leap = rhythm.Leap
pub type Length = movement.Length
pub type Misfit = layout.Misfit
pub type Move = rhythm.Move
pub type NoArc = arc.NoArc
pub type NotConsecutive = section.NotConsecutive
pub type Pace = difficulty.Pace
pub type Percent = difficulty.Percent
pub type Piece = section.Piece
pub type PieceKind = section.PieceKind
pub type Pose = movement.Pose
pub type Rect = movement.Rect
pub type Rejection = section.Rejection
pub type Relief = difficulty.Relief
pub type Section = section.Section
pub type SpeedChange = speeds.SpeedChange
pub type Strength = movement.Strength
pub type Tick = movement.Tick
pub type Ticks = difficulty.Ticks
pub type Unplayable = course.Unplayable
