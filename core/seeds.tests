// Games rely on their seeds, so these tests pin the courses that seeds give.
import ./course { Course }
import ./difficulty { Curve }
import ./helpers { digest, grown, grown_from_seeds }
import ./samples { busy, ending_at, frog, runner }

fn digest_of_seeds(curve: Curve) -> Text {
  digest(grown_from_seeds(Course(runner, curve), 30).flat_map(sections => sections))
}

// The first digest is of the courses from before a difficulty had a pace, and the second from
// before a course had a gap limit.
test "each seed still gives the course that it always has" {
  expect digest_of_seeds(ending_at(100))
    == "3f170aad0683070a66027255ece281e167375a9cd93eb17f67a0f91643e651b7"
  expect digest_of_seeds(ending_at(300))
    == "e3627766413764132448b05fde727d77ad44d2713e168bd7de77876de512f971"
}

test "a seed always gives the same course, and another seed a different one" {
  curve = Curve.steady(busy)
  expect grown(Course(frog, curve), 1, 5) == grown(Course(frog, curve), 1, 5)
  expect grown(Course(frog, curve), 1, 5) != grown(Course(frog, curve), 2, 5)
}
