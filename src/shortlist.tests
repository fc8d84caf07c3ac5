import ./checklist { compile }
import ./model { grades_of, places_of, sitting_of }
import ./requirement { Requirement }
import ./sittings { Limit }

// Each applicant's sittings are separated by spaces. The course has a test for the first subject,
// and then one for two of the other three.
fn rejections_of(limit: Limit?, intake: [Str]) -> List<Rejection> {
  requirement = Requirement { subject_count: 4, places: places_of(["6---", "-666", "-666"]) }
  applicants = intake.map(slips => Applicant {
    name: slips,
    sittings: slips.words().map(slip => sitting_of(grades_of(slip))),
  })

  rejections(
    Course { name: "X", requirement, sources: [], limit },
    compile(requirement),
    applicants,
  )
}

const no_first = Shortfall { number: 1, need: 1, count: 0 }
const one_other = Shortfall { number: 2, need: 2, count: 1 }

test "the rejected are in the file's order, each with the first test that they fail" {
  expect rejections_of(each(none, 1, 3), ["617-", "666-", "7---"]) == [
    Rejection { applicant: 0, reason: :short(one_other) },
    Rejection { applicant: 2, reason: :short(no_first) },
  ]
}

test "someone who fails even with all their sittings is counted on all of them, each subject once" {
  expect rejections_of(each(none, 1, 2, 3), ["9--- -6-- 61--"])
    == [Rejection { applicant: 0, reason: :short(one_other) }]
}

test "someone who fails only because of the limit is counted on the first choice" {
  intake = ["-6-- 6--- --6-"]
  expect rejections_of(1, intake)
    == [Rejection { applicant: 0, reason: :over_limit(no_first, [0]) }]
  expect rejections_of(2, intake)
    == [Rejection { applicant: 0, reason: :over_limit(one_other, [0, 1]) }]
  expect rejections_of(each(none, 3), intake).is_empty()
}

test "someone who fails on the first choice, but passes on a later one, isn't rejected" {
  expect rejections_of(2, ["9999 66-- --6-"]).is_empty()
}
