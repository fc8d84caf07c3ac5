// Picks out the applicants who pass a course, in the order that a school favours them.
import ./applicants { Applicant }
import ./checklist
import ./courses { Course }
import ./sittings { all_results, fewest, is_admitted }

// `applicant` is a position in the file. `sitting_count` is none if the course has no limit.
pub data Pass { applicant: Size, sitting_count: Size? }

pub fn passes(course: Course, applicants: [Applicant]) -> List<Pass> {
  // It has exactly those who pass, by the same rule as an explanation, and each of them once.
  claim every pass in result {
    pass.applicant < applicants.size and is_pass_of(pass, course, applicants[pass.applicant])
  }

  claim every at, applicant in applicants {
    if is_admitted(course.requirement.places, applicant.sittings, course.limit) {
      any pass in result { pass.applicant == at }
    }
  }

  claim result.all_distinct(pass => pass.applicant)

  // Those with fewer sittings come first, and the file's order settles the rest.
  claim every i in 1..result.size {
    (a, b) = (result[i - 1], result[i])
    (a.sitting_count else 0) < (b.sitting_count else 0)
      or (a.sitting_count == b.sitting_count and a.applicant < b.applicant)
  }

  var passes = List<Pass>()
  for at, applicant in applicants {
    if course.limit is some(limit) {
      choice = fewest(course.requirement, applicant.sittings, limit) else continue
      passes.push(Pass { applicant: at, sitting_count: choice.size })
    } else if checklist.admits(course.requirement, all_results(applicant.sittings)) {
      passes.push(Pass { applicant: at, sitting_count: none })
    }
  }

  passes.sort_by(pass => (pass.sitting_count else 0, pass.applicant))
  passes
}

// The applicant passes, and the count is of the sittings that their explanation names.
spec fn is_pass_of(pass: Pass, course: Course, applicant: Applicant) -> Bool {
  is_admitted(course.requirement.places, applicant.sittings, course.limit) and match course.limit {
    some(limit) => fewest(course.requirement, applicant.sittings, limit) is some(choice)
      and pass.sitting_count == choice.size
    none => pass.sitting_count is none
  }
}
