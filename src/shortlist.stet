// Picks out the applicants who pass a course, in the order that a school favours them, and gives
// a reason for each of the others.
import ./applicants { Applicant }
import ./checklist { Checklist, Shortfall, admits, is_first_shortfall }
import ./courses { Course }
import ./grades { best_grades }
import ./outcome { outcome_given, outcome_of }
import ./sittings { Choice, Sitting, all_results, chosen_results, fewest, is_admitted }

// `applicant` is a position in the file. `sitting_count` is none if the course has no limit.
pub data Pass { applicant: Size, sitting_count: Size? }

pub data Rejection { applicant: Size, reason: Reason }

pub type Reason =
  | short(Shortfall)               // even with all their sittings
  | over_limit(Shortfall, Choice)  // on the first choice of as many sittings as are allowed

pub fn those_who_pass(course: Course, applicants: [Applicant]) -> List<Pass> {
  // It has exactly those who pass, by the same rule as an explanation, and each of them once.
  claim every pass in result {
    pass.applicant < applicants.size and is_pass_of(pass, course, applicants[pass.applicant])
  }

  claim every at, applicant in applicants {
    if is_admitted(course.requirement.places, applicant.sittings, course.limit) {
      any pass in result { pass.applicant == at }
    }
  }

  claim result.all_distinct(pass => pass.applicant)

  // Those with fewer sittings come first, and the file's order settles the rest.
  claim every i in 1..result.size {
    (a, b) = (result[i - 1], result[i])
    (a.sitting_count else 0) < (b.sitting_count else 0)
      or (a.sitting_count == b.sitting_count and a.applicant < b.applicant)
  }

  var passed = List<Pass>()
  for at, applicant in applicants {
    invariant passed.all_distinct(pass => pass.applicant)
    invariant every pass in passed { pass.applicant < at }

    :passed(choice) = outcome_of(course, applicant.sittings) else continue
    passed.push(Pass { applicant: at, sitting_count: choice?.size })
  }

  passed.sort_by(pass => (pass.sitting_count else 0, pass.applicant))
  passed
}

// The applicant passes, and the count is of the sittings that their explanation names.
spec fn is_pass_of(pass: Pass, course: Course, applicant: Applicant) -> Bool {
  is_admitted(course.requirement.places, applicant.sittings, course.limit) and match course.limit {
    some(limit) => fewest(course.requirement, applicant.sittings, limit) is some(choice)
      and pass.sitting_count == choice.size
    none => pass.sitting_count is none
  }
}

pub fn rejections(
  course: Course,
  checklist: Checklist,
  applicants: [Applicant],
) -> List<Rejection> {
  proved require checklist.requirement == course.requirement

  // It has exactly those who don't pass, each with a reason that's true of their own results.
  claim every each in result {
    each.applicant < applicants.size
      and is_reason_for(each.reason, course, checklist, applicants[each.applicant].sittings)
  }

  claim every at, applicant in applicants {
    if not is_admitted(course.requirement.places, applicant.sittings, course.limit) {
      any each in result { each.applicant == at }
    }
  }

  // They're in the file's order, once each.
  claim every j in 0..result.size {
    every i in 0..j { result[i].applicant < result[j].applicant }
  }

  var rejections = List<Rejection>()
  for at, applicant in applicants {
    reason = reason_for(course, checklist, applicant.sittings) else continue
    rejections.push(Rejection { applicant: at, reason })
  }

  rejections
}

// Returns none for someone who passes.
fn reason_for(course: Course, checklist: Checklist, sittings: [Sitting]) -> Reason? {
  proved require checklist.requirement == course.requirement
  claim match result {
    some(reason) => is_reason_for(reason, course, checklist, sittings)
    none => is_admitted(course.requirement.places, sittings, course.limit)
  }

  results = all_results(sittings)
  match outcome_given(course, sittings, would_all_do: admits(course.requirement, results)) {
    :passed(_) => none
    :short => {
      shortfall = checklist.first_shortfall(results) else panic("these don't fill the places")
      :short(shortfall)
    }
    :over_limit(limit) => {
      // All the sittings together fail no test, so the one to name has to come from a choice.
      choice: Choice = List.filled_by(limit, at => at)
      shortfall = checklist.first_shortfall(chosen_results(sittings, choice))
        else panic("no allowed choice fills the places")
      :over_limit(shortfall, choice)
    }
  }
}

// The applicant is rejected, and the limit is blamed just when all their sittings would do.
spec fn is_reason_for(
  reason: Reason,
  course: Course,
  checklist: Checklist,
  sittings: [Sitting],
) -> Bool {
  (places, count) = (course.requirement.places, course.requirement.subject_count)
  not is_admitted(places, sittings, course.limit) and match reason {
    :short(shortfall) => not is_admitted(places, sittings, none)
      and is_first_shortfall(shortfall, checklist.tests, best_grades(all_results(sittings), count))
    :over_limit(shortfall, choice) => is_admitted(places, sittings, none)
      and course.limit == choice.size
      and choice.size < sittings.size
      and choice == range_list(0, choice.size)
      and is_first_shortfall(
        shortfall,
        checklist.tests,
        best_grades(chosen_results(sittings, choice), count),
      )
  }
}

// Nobody is left out of both lists, and nobody is told that they both passed and were rejected.
pub proof fn everyone_is_on_one_list(
  course: Course,
  checklist: Checklist,
  applicants: [Applicant],
) {
  require checklist.requirement == course.requirement
  claim if those_who_pass(course, applicants) returns passed
      and rejections(course, checklist, applicants) returns rejected {
    every at in 0..applicants.size {
      passed.any(each => each.applicant == at) != rejected.any(each => each.applicant == at)
    }
  }
}
