// Decides how an applicant fares on a course. Explanations, shortlists and reasons all ask here.
import ./checklist { admits }
import ./courses { Course }
import ./sittings {
  Choice, Limit, Sitting, all_results, fewest, is_admitted, limit_spares_few_sittings,
}

pub type Outcome =
  | passed(Choice?)    // on the fewest sittings that will do, or none if the course has no limit
  | short              // even with all their sittings
  | over_limit(Limit)  // all their sittings would do, but no choice of this many will

pub fn outcome_of(course: Course, sittings: [Sitting]) -> Outcome {
  outcome_given(course, sittings, would_all_do: admits(course.requirement, all_results(sittings)))
}

// For a caller that goes on to use all the results together, or their verdict, and so has them.
pub fn outcome_given(course: Course, sittings: [Sitting], would_all_do: Bool) -> Outcome {
  spec places = course.requirement.places
  proved require would_all_do == is_admitted(places, sittings, none)

  // Someone passes exactly when sittings that the course allows can fill its places.
  claim (result is :passed(_)) == is_admitted(places, sittings, course.limit)
  claim if result is :passed(choice) {
    match course.limit {
      some(limit) => choice is not none and choice == fewest(course.requirement, sittings, limit)
      none => choice is none
    }
  }

  // The limit is blamed only if they would pass without it, and have more sittings than it allows.
  // A file has nobody with no sittings.
  claim (result is :short) == not is_admitted(places, sittings, none)
  claim if result is :over_limit(limit) {
    course.limit == limit and (sittings.size > limit or sittings.is_empty())
  }

  if not would_all_do { return :short }
  limit = course.limit else return :passed(none)
  if fewest(course.requirement, sittings, limit) is some(choice) { return :passed(choice) }

  proof limit_spares_few_sittings(places, sittings, limit)
  :over_limit(limit)
}
