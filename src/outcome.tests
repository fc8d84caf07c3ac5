import ./model { Rows, model_admits, model_choice, model_grades, requirement_of, sitting_of }

test "the outcome is the model's" (rows: Rows, slips: Rows, limit: Limit?) {
  requirement = requirement_of(rows)
  sittings = slips.map(slip => sitting_of(slip.grades()))
  would_all_do = model_admits(requirement.places, model_grades(sittings, model.subject_count))
  choice = limit.map(most => model_choice(requirement.places, sittings, most)) else none
  match outcome_of(Course { name: "X", requirement, sources: [], limit }, sittings) {
    :passed(chosen) =>
      expect would_all_do and chosen == choice and (chosen is none) == (limit is none)
    :short => expect not would_all_do
    :over_limit(most) => expect would_all_do and limit == most and choice is none
  }
}
